// The timers for one sender. They aren't saved, so they start afresh when the receiver does.
import /share/track { PacketNumber }
import /share/wire

const nack_repeat_interval = 200ms

// Every missing packet before `asked_before` has been asked for since `round_began`.
pub type Contact { heard_at: MonotonicTime, round_began: MonotonicTime, asked_before: Int = 0 }

pub fn Contact.new(now: MonotonicTime) -> Contact { Contact { heard_at: now, round_began: now } }

pub fn Contact.hear(edit self, now: MonotonicTime) { @heard_at = now }

pub fn Contact.is_silent(self, now: MonotonicTime, limit: Duration) -> Bool {
  now - @heard_at >= limit
}

// Returns the packets to ask for now. A new gap is asked for at once, and again in each later
// round. The oldest come first, since they're the next to leave the sender's buffer.
pub fn Contact.ask(edit self, missing: [PacketNumber], now: MonotonicTime) -> List<PacketNumber> {
  if now - @round_began >= nack_repeat_interval {
    @round_began = now
    @asked_before = 0
  }

  var wanted = missing.filter(number => number >= @asked_before)
  wanted.truncate(wire.max_nack_size)
  if wanted.last() is some(last) { @asked_before = last + 1 }
  wanted
}
