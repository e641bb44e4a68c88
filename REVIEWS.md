# Reviews

## 2027-01-06, of 632c5c5

One bug, which takes a restored or damaged data folder. With honest senders, no record that was checked hid a lost sample or a skipped row, or repeated or misplaced a sample.

### Bug: restoring the data folder overwrites a finished record with a shorter one

**Input**, with the usual options:
1. Send a file of 30,000 good rows, every 0.25 m from 0 m.
2. After 10 s, stop the receiver with SIGTERM, copy `--data` as a backup, and start it again.
3. The sender prints `30000 of 30000 samples were recorded` and exits with 0. The record is measured from 0.000 to 7499.750.
4. Stop the receiver, put the backup in place of `--data`, and start it with the same `--records`.

**Right answer:** the record keeps its 30,000 samples. NOTES.md says "A sample never leaves a record". The car was told that they were recorded, so the record may be the only copy. The receiver's own log asks for backups, and says to restore one when its data is damaged.

**What it did:** within 12 s it replaced the record with one of 10,000 samples, in which 2499.750 to 7499.750 is `lost: the sender went silent`. It kept no copy, and gave no warning, only its usual `recorded 10000 of 30000 samples` line. A fill mends it, if someone notices and the file still exists.

It also happened with no backup. After `kill -9`, cutting the larger of `state.0` and `state.1` in `--data` to a third took a confirmed record from 27,450 samples to 11,750. After a clean stop, the same cut is refused with exit code 4.

### For the owner to decide

Each of these was seen. None is counted as a bug, but each could hurt a user.

1. **A file that was cut inside its last number is accepted.** A last row of `0.5,1435,120.5`, cut to `0.5,1435,1` before the sender starts, is recorded as measured with a cant of 1.000. The run ends there, and exits with 0. The only sign is the missing line ending, which a good file may lack too.
2. **Anyone who reaches the port and knows a run's name can forge its samples**, as README.md says. One datagram, even with the wrong fingerprint, put 50 gauges of 1400.000 in a record. The sender and a later fill from the true file both said `30000 of 30000`, and exited with 0.
3. **A fill confirms a record that has been deleted.** It says `30000 of 30000 samples were recorded` and exits with 0, and there's still no record. NOTES.md allows this.
4. **A row that was deleted by hand shows as measured.** With one row deleted at 0.25 m spacing, the hole is within `--max-spacing`. Operators had to delete rows until now, so older records may have such holes. Such a run also can't be filled from the car's unedited file, which is `not the survey that this run was sent from`.
5. **The previous receiver drops a whole run whose last row has no reading**, as README.md says. The sender exits with 1 and says `try --fill`, but after the update that gets `no such run`.
6. **A fill can give the wrong idea of why it stopped.** Running it again worked in both of these cases.
   - If a faster fill gets far ahead and is killed, a slower one on a good link says `the fill is getting nowhere`. That follows the ticket's rule.
   - While its writes fail (tried with a limit on file size), the receiver answers only about every 2.7 s. So a fill with `--linger 2s` says `the receiver didn't answer`, though the simulated test of a full disk gets `the fill is getting nowhere`. With 3s or more, the real one does too.

### What else was tried

All of it used the built programs on real sockets.
- 200 random surveys, 16 at once, against a separate model of the record. They rose or fell, with skipped rows at the ends and at packets' edges, up to 40% loss, repeats, reordering, killed senders, and a receiver that was stopped or killed every 7 s. Of these, 198 were then filled by two senders at once. In the other two, the sender was told of 50 lost samples that the record went on to gain, which is harmless.
- About 55 odd files and 18 odd options, including the ticket's refusals, spellings of `NaN`, quoted line breaks, the limits of each number, and a record sent as a survey. Also 400 extra columns.
- Eight ways of changing the file during a run.
- Slow and distant links with outages of up to 11 s, which lost nothing, and a link that drops long datagrams.
- The previous build's sender and data folder, with an update in mid-run, and a fill of its run of 5 million samples with the receiver killed as it wrote the record.
- 10 million samples among 10 million skipped rows, which took 44 s and 1.2 GB. Another car lost nothing meanwhile.
- 1,010 runs opened at once, a records folder that can't be written or is a link, and a second receiver on the same port or data.
