// The sender's most recent packets, and which of them have been asked for again.
import /share/track { PacketNumber }
import /share/wire { Batch, Stamp, Window }

pub type Capacity = Int where 1 <= it <= wire.max_buffer_size

// A repair that was lost may have been dropped by a full link, so only this many are released at a
// time. That's still enough for a link that loses half of its datagrams.
const retries_per_release = 2

// A packet that's asked for waits to be released, and is then `due`. One that has been repaired
// before waits in `retries`, and `repaired_at` has how far the sender had got at its last repair.
pub type Buffer {
  capacity: Capacity,
  oldest: PacketNumber = 0,
  batches: Deque<Batch> = Deque(),
  requested: List<PacketNumber> = [],
  retries: List<PacketNumber> = [],
  due: List<PacketNumber> = [],
  repaired_at: Map<PacketNumber, Stamp> = Map(),
}
  claim @batches.size <= @capacity and @oldest + @batches.size <= track.max_packets
  claim every i in 0..@batches.size { @batches[i].number == @oldest + i }
  claim every number in @requested { @oldest <= number < @oldest + @batches.size }
  claim every number in @retries { @oldest <= number < @oldest + @batches.size }
  claim every number in @due { @oldest <= number < @oldest + @batches.size }

pub fn Buffer.new(capacity: Capacity) -> Buffer {
  claim result.capacity == capacity

  Buffer { capacity }
}

// What the receiver is told about the buffer.
pub fn Buffer.window(self) -> Window { Window { oldest: @oldest, sent: @oldest + @batches.size } }

// The batch that the buffer has under this number, samples and all.
pub spec fn Buffer.held(self, number: Int) -> Batch? { @batches.items().get(number - @oldest) }

// Whether the packet has been asked for, and is still to be sent.
pub fn Buffer.owes(self, number: PacketNumber) -> Bool {
  @requested.has(number) or @retries.has(number) or @due.has(number)
}

// Adds the run's next batch. If the buffer is full its oldest is dropped, even if that's been asked
// for.
pub fn Buffer.push(edit self, take batch: Batch) {
  require batch.number == @oldest + @batches.size and batch.number < track.max_packets
  claim @window().sent == old batch.number + 1
  claim @batches.size == min(old @batches.size + 1, @capacity)
  claim @capacity == old @capacity

  // A batch stays as it was pushed, for as long as it's in the window.
  claim @held(old batch.number) == old batch
  claim every number in @window().oldest..old batch.number {
    @held(number) == (old self).held(number)
  }

  // A request is only forgotten when its batch is dropped.
  claim every number: PacketNumber {
    @owes(number) == ((old self).owes(number) and number >= @window().oldest)
  }

  if @batches.size == @capacity {
    spec before = @batches
    _ = @batches.pop_front()
    prove identical(@batches.items(), before.items()[1..])
    prove every i in 0..@batches.size { @batches[i].number == before[i + 1].number }
    _ = @repaired_at.swap_remove(@oldest)
    @oldest += 1
    oldest = @oldest
    @requested.retain(number => number >= oldest)
    @retries.retain(number => number >= oldest)
    @due.retain(number => number >= oldest)
  }

  @batches.push_back(batch)
}

// A request for a packet that has been dropped comes too late, and is ignored. The window in the
// next packet tells the receiver so. So is one that was made before anything that followed the
// packet's last repair had arrived, since that repair may only be waiting in the link's queue.
pub fn Buffer.request(edit self, number: PacketNumber, as_of: Stamp?) {
  claim @owes(number)
    == ((old self).owes(number)
      or (@window().oldest <= number < @window().sent and not @may_be_on_its_way(number, as_of)))
  claim every other: PacketNumber {
    if other != number { @owes(other) == (old self).owes(other) }
  }

  claim if (old self).owes(number) { identical(self, old self) }
  claim identical(self, Buffer { ..old self, requested: @requested, retries: @retries, due: @due })

  if not @oldest <= number < @oldest + @batches.size or @owes(number) { return }
  if @repaired_at.get(number) is some(repaired) {
    if as_of is some(heard) and heard <= repaired { return }
    @retries.push(number)
  } else if number == @oldest and @batches.size == @capacity {
    // The next packet would drop it.
    @due.push(number)
  } else {
    @requested.push(number)
  }
}

// Makes every first repair that's waiting due, and the few retries that have waited longest.
pub fn Buffer.release(edit self) {
  claim @due == old @due + old @requested + (old @retries).first_items(2)
  claim every number: PacketNumber { @owes(number) == (old self).owes(number) }
  claim identical(self, Buffer { ..old self, requested: [], retries: @retries, due: @due })

  later = @retries.split_off(min(@retries.size, retries_per_release))
  @due.append(replace(edit @requested, []))
  @due.append(replace(edit @retries, later))
}

pub fn Buffer.has_waiting(self) -> Bool { not @requested.is_empty() or not @retries.is_empty() }

pub fn Buffer.has_due(self) -> Bool { not @due.is_empty() }

// Returns the batch that has been due longest. `now` is how far the sender has got.
pub fn Buffer.next_repair(edit self, now: Stamp) -> Batch? {
  claim result?.number == (old @due).first()
  claim if result is some(batch) {
    batch == (old self).held(batch.number)
      and @due == (old @due)[1..]
      and @repaired_at.get(batch.number) == now
  }

  claim identical(self, Buffer { ..old self, due: @due, repaired_at: @repaired_at })

  if @due.is_empty() { return none }
  number = @due.remove(0)
  @repaired_at[number] = now
  @batches[number - @oldest]
}

// ## Terms for the claims

// The receiver has had no new packet and no heartbeat that was sent after the last repair.
pub spec fn Buffer.may_be_on_its_way(self, number: PacketNumber, as_of: Stamp?) -> Bool {
  @repaired_at.get(number) is some(repaired)
    and as_of is some(heard)
    and (heard.sent < repaired.sent
      or (heard.sent == repaired.sent and heard.beat <= repaired.beat))
}
