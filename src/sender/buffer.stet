// The sender's most recent packets, and which of them have been asked for again.
import /share/track { PacketNumber }
import /share/wire { Batch, Window }

pub type Capacity = Int where 1 <= it <= wire.max_buffer_size

pub type Buffer {
  capacity: Capacity,
  oldest: PacketNumber = 0,
  batches: Deque<Batch> = Deque(),
  requested: List<PacketNumber> = [],
}
  claim @batches.size <= @capacity and @oldest + @batches.size <= track.max_packets
  claim every i in 0..@batches.size { @batches[i].number == @oldest + i }
  claim every number in @requested { @oldest <= number < @oldest + @batches.size }

pub fn Buffer.new(capacity: Capacity) -> Buffer {
  claim result.capacity == capacity

  Buffer { capacity }
}

// What the receiver is told about the buffer.
pub fn Buffer.window(self) -> Window { Window { oldest: @oldest, sent: @oldest + @batches.size } }

// The batch that the buffer has under this number, samples and all.
pub spec fn Buffer.held(self, number: Int) -> Batch? { @batches.items().get(number - @oldest) }

// Adds the run's next batch. If the buffer is full its oldest is dropped, even if that's been asked
// for.
pub fn Buffer.push(edit self, take batch: Batch) {
  require batch.number == @oldest + @batches.size and batch.number < track.max_packets
  claim @window().sent == old batch.number + 1
  claim @batches.size == min(old @batches.size + 1, @capacity)
  claim @capacity == old @capacity

  // A batch stays as it was pushed, for as long as it's in the window.
  claim @held(old batch.number) == old batch
  claim every number in @window().oldest..old batch.number {
    @held(number) == (old self).held(number)
  }

  // A request is only forgotten when its batch is dropped.
  claim @requested == (old @requested).filter(number => number >= @window().oldest)

  if @batches.size == @capacity {
    spec before = @batches
    _ = @batches.pop_front()
    prove identical(@batches.items(), before.items()[1..])
    prove every i in 0..@batches.size { @batches[i].number == before[i + 1].number }
    @oldest += 1
    oldest = @oldest
    @requested.retain(number => number >= oldest)
  }

  @batches.push_back(batch)
}

// A request for a packet that has been dropped comes too late, and is ignored. The window in the
// next packet tells the receiver so.
pub fn Buffer.request(edit self, number: PacketNumber) {
  claim @requested.has(number) == (@window().oldest <= number < @window().sent)
  claim (old @requested).is_prefix_of(@requested)
  claim identical(self, Buffer { ..old self, requested: @requested })

  if @oldest <= number < @oldest + @batches.size { @requested.push_unique(number) }
}

pub fn Buffer.has_requests(self) -> Bool { not @requested.is_empty() }

// Returns the batch that has been asked for longest.
pub fn Buffer.next_repair(edit self) -> Batch? {
  claim result?.number == (old @requested).first()
  claim if result is some(batch) {
    batch == (old self).held(batch.number) and @requested == (old @requested)[1..]
  }

  claim identical(self, Buffer { ..old self, requested: @requested })

  if @requested.is_empty() { return none }
  @batches[@requested.remove(0) - @oldest]
}
