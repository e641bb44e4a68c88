# Notes

## Rules that must always hold
1. Every stretch of a run, from its first row's chainage to its last row's, is shown as either measured or uninspected, even if the very end was lost, and however a fill ends.
2. Track is never shown as measured where a sample is missing, or a row had no reading, however a fill ends.
3. The receiver gives up on a gap only when the sender's buffer has moved past it, or the sender has been silent for too long.
4. A repeated or reordered packet never duplicates or misplaces a sample.
5. An ordinary run's sender never pauses for the receiver, and keeps only a limited buffer. A fill may wait, but never holds the whole file in memory.
6. The receiver confirms a run only once its record is on disk, and a sender that was given a run exits with 0 only after that. If it's a fill, the record is then the very one, byte for byte, that the run would have had with no loss, whatever had become of it before the fill began.
7. Every sample in a record is the one that the file had when the run's first sender checked it at the start. So a fill never adds another survey's samples.
8. A sample in a record is never changed or removed, by a fill or by whatever has happened to the data folder. Only a record with all of its run's samples may replace one without being compared with it.
9. No row is hidden, and no reading is made up. A row with both readings is never skipped. Each row is one line, so a file with a line break inside any cell, even a CR alone, is refused.
10. A fill that's refused changes no record and no run.
11. A fill doesn't try for ever. It exits with 1 if the run still lacks samples, and has gained none while the fill sent 20 packets or more over `--linger` or longer.
12. Trouble reading one run's data never ends the receiver, or stops another car's run or fill. The limit is that a damaged file that's left in the data folder may in the end stop all saving, since the store can't merge it.
13. On a link that can carry the run, an outage costs at most as many samples as were sent during it. The link then clears, and the run is confirmed.

## Other rules

### The sender
- If the file can't be read as it's sent, the sender exits with 1, and the rest is uninspected. One that's cut short during the check at the start is said to have changed, and exits with 2.
- The sender suggests `--fill` even for a run whose file changed, though the fill needs a copy of the first survey.
- The sender reads a little ahead. A sample that changes once it has been read is sent as it was, and doesn't stop the run. But if the file has to be read again from its top, a bad row among those already sent counts as a change. Repairs are made between such readings.
- Time that's spent waiting for the file, reading it again or reading past 50 skipped rows or more puts off the rest of the run, which goes on at `--rate`.

### Records
- A record appears only when its run or a fill of it has ended, and is replaced whole. If it can't be written, the receiver logs that and tries again every 5 s, and writes other runs' records meanwhile. A missing records folder is made again.
- Skipped rows beside or among lost samples are part of that one lost stretch.
- A gap that ended in silence has that as its reason, even if part of it had already left the buffer. What a fill leaves lost has its reason as the first sender's buffer stood.
- A record that's left as it is, by rule 8, is compared again and warned of when its run changes, and after a restart. An edited sample counts as one that the new record lacks, a row that's cut short only has to match as far as it goes, and a record that can't be read counts as one that can't be written.

### The receiver
- Silence is only counted while the receiver is listening. A stall of its own counts as 250 ms at most, since what was sent meanwhile may have been dropped. If 64 datagrams or more were waiting, the socket may have been full, and the time since it was last read counts as 10 ms at most. So an overloaded receiver takes longer than `--silence` to give up.
- A run's fills are timed apart from its first sender, so neither keeps the other's wait going. Any packet ends its first sender's silence, and any of a fill's datagrams that isn't refused ends the fills', even if it can't be saved.
- If a sender comes back after the receiver gave up on it, its late samples are accepted and the record is written again.
- A restarted receiver carries on with its open runs and fills, and gives each sender the whole of `--silence` again.
- The receiver drops a packet that contradicts its run, or would open a run when 1,000 are open, and logs that at most every 5 s. Fills don't count among those. Of two packets with the same number, the first is kept.
- When a run's data can't be read, the receiver drops that run's datagrams for a second without answering. A read that's slow holds up every run until it ends, like any other stall.
- The receiver never deletes a run's samples from its data folder.

### Fills
- Once a fill has checked its file, a change to a packet that the run already has doesn't stop it.
- A fill only says that it's getting nowhere on the receiver's word. If nothing answers, it says that the receiver didn't answer. Samples that the run gains from any sender count, and sending ones that it already has is no gain.
- Several fills of one run may go on at once.
- `still being sent` is only said as a fill begins. If the first sender comes back later, both go on, and the record is written once the run is complete or that sender has ended. Its confirmation may have to wait for the fill.
- A fill with nothing lacking exits with 1 if the record can't be written again, even if it's intact.
