# Notes

## Open questions
- **May a final record still improve?** The spec doesn't say what happens when a sender comes back after the receiver gave up on it, as a car does that leaves a tunnel. Throwing away the rest of its run seemed worse, so late samples are accepted and the record is written again. A sample never leaves a record.
- **Is a hole in the sender's own file measured track?** Taken as no, since an engineer could mistake it for sound track too. Two neighboring samples that are more than `--max-spacing` apart have an uninspected stretch between them.
- **Who may send?** The spec has no sign-in, so anyone who can reach the port may send a run. Keep the port on a trusted network.

## Rules that must always hold
1. Every stretch of a run, from its first chainage to its last, is shown as either measured or uninspected, even if the very end was lost.
2. Track is never shown as measured where a sample is missing.
3. The receiver gives up on a gap only when the sender's buffer has moved past it, or the sender has been silent for too long.
4. A repeated or reordered packet never duplicates or misplaces a sample.
5. The sender never pauses for the receiver, and keeps only a limited buffer.
6. Once the sender is told that its run is recorded, the record is on disk.
