// Sends a run's packets on time, and uses the time between them for repairs and heartbeats.
//
// Repairs are released just after a new packet. Even if they fill a narrow link's queue, that then
// has until the next one to make room for it.
import net
import /share/track { Fingerprint, PacketNumber, Plan, RunName }
import /share/wire { Batch, Beat, Packet, Reply, Stamp }
import ./buffer { Buffer }
import ./channel { Rate, heartbeat_interval, receive_within }

pub type Link {
  socket: net.Socket,
  run: RunName,
  plan: Plan,
  fingerprint: Fingerprint,
  rate: Rate,
  buffer: Buffer,
  started_at: MonotonicTime,
  sent_at: MonotonicTime,
  released_at: MonotonicTime,
  heartbeats_sent: u32 = 0,
}

pub fn Link.new(
  take socket: net.Socket,
  run: RunName,
  plan: Plan,
  fingerprint: Fingerprint,
  rate: Rate,
  take buffer: Buffer,
) -> Link {
  now = Clock.monotonic()
  Link {
    socket,
    run,
    plan,
    fingerprint,
    rate,
    buffer,
    started_at: now,
    sent_at: now,
    released_at: now,
  }
}

// Sends the run's next batch when it's due. The receiver has no say in that, as the car never
// waits for it.
pub fn Link.stream(edit self, batch: Batch) {
  // What's kept for repairs is what was sent.
  claim last Link.send(_, sent) returned _ and sent == batch
  claim @buffer.held(batch.number) == batch

  // Whatever the receiver asks for, no further turn begins once the batch is due.
  claim Link.take_turn called
  claim before Link.take_turn(_, deadline) {
    deadline == (old self).due_at(batch.number)
      and (not Link.take_turn called or (last Clock.monotonic returned now and now < deadline))
  }

  due = @due_at(batch.number)

  // A sender that's behind still takes one turn, or it would never make a repair.
  loop {
    _ = @take_turn(due)
    if Clock.monotonic() >= due { break }
  }

  @buffer.push(batch)
  @send(batch)
  @release_repairs()
}

fn Link.release_repairs(edit self) {
  @buffer.release()
  @released_at = Clock.monotonic()
}

// With no new packet to follow, repairs are released as often as if there were one, or a heartbeat.
fn Link.release_due(self) -> MonotonicTime {
  @released_at + min(1s * track.samples_per_packet / @rate, heartbeat_interval)
}

fn Link.due_at(self, number: PacketNumber) -> MonotonicTime {
  @started_at + 1s * (number * track.samples_per_packet) / @rate
}

fn Link.batches_sent(self) -> PacketNumber { @buffer.window().sent }

// It's none once they've all been sent.
pub fn Link.next_batch(self) -> PacketNumber? {
  if @batches_sent() < @plan.packet_count() { @batches_sent() } else { none }
}

// Sends only repairs and heartbeats for this long.
pub fn Link.idle(edit self, time: Duration) {
  deadline = Clock.monotonic() + time
  while Clock.monotonic() < deadline { _ = @take_turn(deadline) }
}

// Puts off the rest of the run by as long as its next batch is overdue.
pub fn Link.reschedule(edit self) {
  @started_at += max(Clock.monotonic() - @due_at(@batches_sent()), 0s)
}

// Sends a repair or a heartbeat if one is due, while the next batch is still being looked for.
pub fn Link.keep_alive(edit self) {
  _ = @take_turn(Clock.monotonic())
  @reschedule()
}

// After the last batch, goes on making repairs until the receiver confirms its record. Returns how
// many samples that has, or none if `limit` passes first.
pub fn Link.linger(edit self, limit: Duration) -> u32? {
  claim if result is some(count) {
    any wire.decode_reply(run, _) returned some(:recorded(confirmed)) {
      run == old @run and confirmed == count
    }
  }

  deadline = Clock.monotonic() + limit
  while Clock.monotonic() < deadline {
    if @take_turn(deadline) is some(:recorded(sample_count)) { return sample_count }
  }

  none
}

// Sends at most one packet, and takes in at most one reply, which it returns. It waits no later
// than `deadline`.
fn Link.take_turn(edit self, deadline: MonotonicTime) -> Reply? {
  claim before Link.send(_, sent) {
    if sent is some(batch) { batch == (old @buffer).held(batch.number) }
  }

  claim Link.send.calls.size <= 1 and Link.receive.calls.size <= 1
  claim before Link.receive(_, limit) {
    limit <= 0s or (last Clock.monotonic returned now and limit <= deadline - now)
  }

  if Clock.monotonic() >= @release_due() { @release_repairs() }
  repair = @buffer.next_repair(Stamp { sent: @batches_sent(), beat: @heartbeats_sent })
  if repair is not none or Clock.monotonic() - @sent_at >= heartbeat_interval { @send(repair) }

  var until = min(deadline, @sent_at + heartbeat_interval)
  if @buffer.has_waiting() { until = min(until, @release_due()) }
  reply = @receive(if @buffer.has_due() { 0s } else { until - Clock.monotonic() })
  if reply is some(:nack(wanted, as_of)) {
    for number in wanted { @buffer.request(number, as_of) }
  }

  reply
}

// With no batch, this is a heartbeat. A packet that can't be sent is just one more that's lost,
// since the receiver or the network may be back soon.
fn Link.send(edit self, batch: Batch?) {
  // The receiver gives up on what's before the window, so it has to be the buffer's own.
  claim before Udp.write(_, datagram) {
    last wire.encode_packet(sent) returned encoded
      and datagram == encoded
      and sent.batch == batch
      and sent.window == (old @buffer).window()
  }

  if batch is none { @heartbeats_sent += 1 }

  // allow(slow-guard): it checks only the 50 samples that are about to be encoded.
  packet = Packet {
    run: @run,
    plan: @plan,
    window: @buffer.window(),
    batch,
    fingerprint: @fingerprint,
    beat: if batch is none { Beat(@heartbeats_sent) } else { none },
  }

  _ = Udp.write(@socket, wire.encode_packet(packet))
  @sent_at = Clock.monotonic()
}

fn Link.receive(self, limit: Duration) -> Reply? {
  wire.decode_reply(@run, try receive_within(@socket, limit))
}
