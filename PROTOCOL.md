# The protocol

## A run

Every packet from the sender has the run's whole extent, so any one of them is enough to show a loss at the very end. It also says what the sender's buffer holds, which shows the receiver its gaps, and which of them it's too late to ask for. A sender with nothing to send sends a heartbeat every 100 ms. The receiver only speaks in reply: it asks for a new gap at once, and again every 200 ms.

The sender makes its repairs just after a new packet, so that a full queue has time to make room for the next. With none to send, it makes them as often as if there were, and at least every 100 ms. But a packet that's about to leave the buffer gets its first repair at once. A packet is only repaired again if the request's *stamp* (see below) shows that something sent after the last repair has arrived, and only two such repairs are made at a time.

## A fill

A fill says `begin`, asks which packets are stored, sends the others, and asks again until none is lacking. Then it waits for `recorded`. It repeats a question, or sends a heartbeat, every 100 ms, and while its samples go unanswered it sends a heartbeat among them every 125 ms. The receiver answers each of its datagrams.

## Datagrams

A datagram is `RDG1`, a kind (u8), the size of the run's name (u8), the name, a body, and the CRC-32 of all that (u32). Numbers are big-endian. Chainage and spacing are in millimeters, and gauge and cant in micrometers.

| Kind | From | Body |
|-|-|-|
| 1, samples | sender | The run's first and last chainage (i64 each), sample count and maximum spacing (u32 each). The oldest packet in the buffer, and how many have been sent (u32 each). This packet's number (u32) and sample count (u8). Each sample's chainage (i64), gauge and cant (i32 each) |
| 2, heartbeat | sender | The same, up to but not including the packet's number |
| 3, negative acknowledgement | receiver | A count of at most 64 (u8), and that many packet numbers (u32 each) |
| 4, recorded | receiver | How many samples are in the record (u32) |
| 5, begin | fill | The fingerprint (u64) |
| 6, question | fill | The fingerprint, and a packet's number (u32) |
| 7, samples | fill | The fingerprint, and then a packet's number, sample count and samples, as in kind 1 |
| 8, heartbeat | fill | The fingerprint |
| 9, accepted | receiver | How many samples are stored for the run (u32) |
| 10, page | receiver | The question's number (u32), and a bit for each of the 2,048 packets from that one on, highest bit first. It's 1 if the packet is stored |
| 11, refused | receiver | 1 for no such run, 2 for too old, 3 for another survey or 4 for still being sent (u8) |

Skipped rows aren't sent, but their places are marked. The run's sample count has 2^31 added if its first row was skipped, and 2^30 if its last was. A packet's count has 128 added if a row was skipped between any of its samples and the run's sample before. Its samples are then followed by a bit for each, highest bit first and padded to a whole byte, which is 1 for those samples.

Packet n has the run's samples from 50n on. A sender pads its body with zeros so that the datagram has at least 340 bytes, which is more than any reply.

## Added fields

These follow the body in this order, before any padding. A program from before a field leaves it out, which in a sender's datagram may leave zeros there, and ignores it in what it reads.

| In | Field | Left out by a program from before |
|-|-|-|
| Kinds 1 and 2 | A 1 (u8), and the survey's fingerprint (u64) | fills |
| Kind 2 | The heartbeat's own number (u32), counting from 1 | stamps |
| Kind 3 | The stamp of the packet that it answers (two u32) | stamps |
| Kinds 5 to 8 | The fill's id (u32), which is random and never 0 | fill ids |
| The answer to one of those | The same id, if the fill gave one | fill ids |

A survey's *fingerprint* is the XXH64 of its packets' checksums in order. A packet's checksum is the XXH64 of each sample's chainage, gauge and cant, with 2^63 before a sample whose bit is 1. Both have a seed of 0, and take each number as 8 little-endian bytes.

A packet's *stamp* is how many packets have been sent, and then the heartbeat's number, or 0 if it has none.

A fill ignores an answer that ends with any id but its own.
