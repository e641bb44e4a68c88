# Reviews

## 2027-01-06, of 632c5c5

One bug, which takes a restored or damaged data folder. With honest senders, no record that was checked hid a lost sample or a skipped row, or repeated or misplaced a sample.

### Bug: restoring the data folder overwrites a finished record with a shorter one

**Input**, with the usual options:
1. Send a file of 30,000 good rows, every 0.25 m from 0 m.
2. After 10 s, stop the receiver with SIGTERM, copy `--data` as a backup, and start it again.
3. The sender prints `30000 of 30000 samples were recorded` and exits with 0. The record is measured from 0.000 to 7499.750.
4. Stop the receiver, put the backup in place of `--data`, and start it with the same `--records`.

**Right answer:** the record keeps its 30,000 samples. NOTES.md says "A sample never leaves a record". The car was told that they were recorded, so the record may be the only copy. The receiver's own log asks for backups, and says to restore one when its data is damaged.

**What it did:** within 12 s it replaced the record with one of 10,000 samples, in which 2499.750 to 7499.750 is `lost: the sender went silent`. It kept no copy, and gave no warning, only its usual `recorded 10000 of 30000 samples` line. A fill mends it, if someone notices and the file still exists.

It also happened with no backup. After `kill -9`, cutting the larger of `state.0` and `state.1` in `--data` to a third took a confirmed record from 27,450 samples to 11,750. After a clean stop, the same cut is refused with exit code 4.

### For the owner to decide

Each of these was seen. None is counted as a bug, but each could hurt a user.

1. **A file that was cut inside its last number is accepted.** A last row of `0.5,1435,120.5`, cut to `0.5,1435,1` before the sender starts, is recorded as measured with a cant of 1.000. The run ends there, and exits with 0. The only sign is the missing line ending, which a good file may lack too.
2. **Anyone who reaches the port and knows a run's name can forge its samples**, as README.md says. One datagram, even with the wrong fingerprint, put 50 gauges of 1400.000 in a record. The sender and a later fill from the true file both said `30000 of 30000`, and exited with 0.
3. **A fill confirms a record that has been deleted.** It says `30000 of 30000 samples were recorded` and exits with 0, and there's still no record. NOTES.md allows this.
4. **A row that was deleted by hand shows as measured.** With one row deleted at 0.25 m spacing, the hole is within `--max-spacing`. Operators had to delete rows until now, so older records may have such holes. Such a run also can't be filled from the car's unedited file, which is `not the survey that this run was sent from`.
5. **The previous receiver drops a whole run whose last row has no reading**, as README.md says. The sender exits with 1 and says `try --fill`, but after the update that gets `no such run`.
6. **A fill can give the wrong idea of why it stopped.** Running it again worked in both of these cases.
   - If a faster fill gets far ahead and is killed, a slower one on a good link says `the fill is getting nowhere`. That follows the ticket's rule.
   - While its writes fail (tried with a limit on file size), the receiver answers only about every 2.7 s. So a fill with `--linger 2s` says `the receiver didn't answer`, though the simulated test of a full disk gets `the fill is getting nowhere`. With 3s or more, the real one does too.

### What else was tried

All of it used the built programs on real sockets.
- 200 random surveys, 16 at once, against a separate model of the record. They rose or fell, with skipped rows at the ends and at packets' edges, up to 40% loss, repeats, reordering, killed senders, and a receiver that was stopped or killed every 7 s. Of these, 198 were then filled by two senders at once. In the other two, the sender was told of 50 lost samples that the record went on to gain, which is harmless.
- About 55 odd files and 18 odd options, including the ticket's refusals, spellings of `NaN`, quoted line breaks, the limits of each number, and a record sent as a survey. Also 400 extra columns.
- Eight ways of changing the file during a run.
- Slow and distant links with outages of up to 11 s, which lost nothing, and a link that drops long datagrams.
- The previous build's sender and data folder, with an update in mid-run, and a fill of its run of 5 million samples with the receiver killed as it wrote the record.
- 10 million samples among 10 million skipped rows, which took 44 s and 1.2 GB. Another car lost nothing meanwhile.
- 1,010 runs opened at once, a records folder that can't be written or is a link, and a second receiver on the same port or data.

## 2027-01-06, of d4789d8

Two bugs, in places that the review above didn't try. Both lose samples, but the records show the losses. The code hasn't changed since that review, and its findings weren't tried again.

### Bug 1: on a narrow link, one short outage starts repairs that crowd out the rest of the run

**Input**, with the usual options:
1. Put a relay between the programs that carries 160 kbit/s toward the receiver, counting 28 bytes of headers for each datagram. The run needs about 145. The relay queues up to 100 datagrams and drops any more, and adds 300 ms each way.
2. Send a file of 360,000 good rows, every 0.25 m from 0 m, which takes 6 minutes.
3. From 5 s to 7 s into the run, drop everything in both directions. After that, the link has no other fault.

**Right answer:** at worst, the outage's own 2,000 samples are lost, and the run is confirmed. SPEC.md has requests so that losses are repaired, and no owner would want them to lose more than they save. With every negative acknowledgement dropped, this link and outage give 358,000 samples, one gap and exit code 0. With no outage, it gives all 360,000.

**What it did:** it lost 17,200 samples in 340 stretches, from 9 km to the run's end at 90 km, though the outage was over before 1.8 km. It sent 126,180 packets of samples for a run of 7,200, and the link never cleared. The sender said `the receiver didn't confirm the run's record`, and exited with 1.

| kbit/s | Queue | Delay each way | Outage | Samples lost | Packets sent |
|-|-|-|-|-|-|
| 160, with each datagram's time varied at random by up to half | 100 | 300 ms | 2 s | 4,900 to 5,200, in three runs | 48,000 |
| 160 | 100 | 300 ms | 5 s | 19,000 to 19,750, in three runs | 129,000 |
| 160 | 100 | 30 ms | 5 s | 8,150 | 53,000 |
| 192 | 100 | 300 ms | 5 s | none, and the link cleared | 8,400 |
| 256 | 250 | 30 ms | 8 s | none, but the link never cleared | 27,000 |

So the worst of it takes a link with little to spare, and a run of several minutes.

### Bug 2: one slow or damaged read for a fill makes the receiver panic, and stops every car's run

**Input**, with the usual options unless they're given:
1. Send a file of 3 million good rows at `--rate 100000`. Packets 100 to 150 never arrive.
2. Stop the receiver with SIGTERM, flip one bit in the middle of the largest `store/*.table` in `--data`, and start it again. It doesn't mention any damage.
3. Have another car send 30,000 good rows. After 5 s, fill the first run.

**Right answer:** that fill may fail, but the other car's run is recorded. The receiver does record new runs in such a folder if nobody fills, and it carries on when it meets such damage while writing a record. If it has to stop, src/main.stet gives exit code 4 for damaged data.

**What it did:** it exited with 101 and `Panic at std/runtime.stet:200 "the task gave up"`, without saying that anything was damaged. Both senders exited with 1. After a restart, the other car's record had 1412.250 to 7499.750 as `lost: the sender went silent`. Trying the fill again ended the receiver again.

**It also happens with no damage.** Restart the receiver with its tables out of the system's cache, and begin a fill of such a run. While the fill is asking which packets are stored, pause the receiver with SIGSTOP, to stand in for a stalled machine, and send SIGCONT 65 s later. It panicked in the same way in 3 of 18 tries. NOTES.md has it outlast a stall of its own, as it did in all 71 pauses of 12 s or 35 s.

### For the owner to decide

Each of these was seen. None is counted as a bug, but each could hurt a user.

1. **Ditto marks in a notes column hide a row.** The lines `0.25,1435,2,"` and `0.5,1470,2,"` are one valid CSV row, with a line break in its note. Between rows at 0 and 0.75 m, the record is one measured stretch without the gauge of 1470, and the sender exits with 0.
2. **A run that's too large for the receiver's memory gets no record.** With `STET_MEMORY=100M`, 3 million samples were accepted, but the record couldn't be written, and the sender exited with 1. The receiver logged why, and still recorded a small run.
3. **A fill over a very slow link can exit with 1 though it has completed the record.** At 32 kbit/s with a queue of 1,000 datagrams, it said `the receiver didn't confirm the run's record`.

### What else was tried

All of it used the built programs on real sockets, and found nothing more.
- Four runs of 10 million samples into one data folder, beside a car at the usual rate, and then a restart. Also 200 cars at once. Nothing was lost.
- 13 other fills over links that were slower than `--rate`, a link that carries no replies, and a sender that was paused for 15 s or 2 minutes.
- 60,000 datagrams with good checksums, whose fields were at their limits or changed at random.
- 36 odd files, with a byte-order mark, bare CRs, UTF-16, repeated or unnamed columns, decimal commas, stray quotes, blank lines and the same survey twice.
- `--data` and `--records` as one folder or one inside the other, the records moved or removed while the receiver ran, and IPv6. With the data folder removed, no run is confirmed.
- `kill -9` as a record was being written, which left no partial file once the receiver had restarted.
