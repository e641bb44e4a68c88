// The timers for each sender. They aren't saved, so they start afresh when the receiver does.
import /share/track { PacketNumber, RunName }
import /share/wire

const nack_repeat_interval = 200ms

// The receiver waits this long for a datagram. If it takes longer to come back to its socket, it
// was stalled, and the socket may have overflowed. So the rest of that time isn't anyone's silence.
pub const max_wait = 250ms

// Even a small socket holds this many packets. If that many were waiting, it may have filled up at
// any time since it was last read, and dropped the rest. So only about as long as the busiest cars
// take to fill it is anyone's silence.
const backlog_size = 64
const time_to_fill = 10ms

// `listened` is how long the receiver had spent listening by `read_at`, when it last read its
// socket.
pub type Contacts {
  pub readonly read_at: MonotonicTime,
  listened: Duration = 0s,
  by_run: Map<RunName, Contact> = Map(),
}
  claim @listened >= 0s
  claim every _, contact in @by_run { 0s <= contact.heard_after <= @listened }

  // Only the passing of time adds to a sender's silence.
  claim every method except [pass_time] {
    every name: RunName { @silence(name) <= (old self).silence(name) }
  }

// The sender was last heard when the receiver had listened for `heard_after`. Every missing packet
// before `asked_before` has been asked for since `round_began`.
type Contact { heard_after: Duration, round_began: MonotonicTime, asked_before: Int = 0 }

// How long the run's sender has been silent. It's 0 for one that isn't being timed.
pub spec fn Contacts.silence(self, name: RunName) -> Duration {
  if @by_run.get(name) is some(contact) { @listened - contact.heard_after } else { 0s }
}

// The run's missing packets before this one have been asked for in the last 200 ms.
pub spec fn Contacts.asked_before(self, name: RunName, now: MonotonicTime) -> Int {
  contact = @by_run.get(name) else return 0
  if now - contact.round_began < 200ms { contact.asked_before } else { 0 }
}

pub fn Contacts.new(now: MonotonicTime) -> Contacts {
  claim every name: RunName { result.silence(name) == 0s }

  Contacts { read_at: now }
}

// Call this each time that the socket has been read, before hearing the datagrams that it held.
pub fn Contacts.pass_time(edit self, now: MonotonicTime, datagram_count: Size) {
  require now >= @read_at

  // Silence grows no faster than time passes, and a stall or a backlog adds hardly any.
  claim every name: RunName {
    growth = @silence(name) - (old self).silence(name)
    0s <= growth <= now - old @read_at and growth <= if datagram_count < 64 { 250ms } else { 10ms }
  }

  claim @read_at == now

  @listened += min(
    now - @read_at,
    if datagram_count < backlog_size { max_wait } else { time_to_fill },
  )
  @read_at = now
}

pub fn Contacts.hear(edit self, name: RunName) {
  claim every other: RunName {
    @silence(other) == if other == name { 0s } else { (old self).silence(other) }
  }

  if edit @by_run.get(name) is some(contact) { contact.heard_after = @listened }
}

// Returns the open runs whose senders have been silent for `limit`. It starts timing any that are
// new to it, and forgets the runs that aren't open.
pub fn Contacts.find_silent(edit self, open: Set<RunName>, limit: Duration) -> List<RunName> {
  claim every name: RunName {
    result.has(name) == (open.has(name) and (old self).silence(name) >= limit)
  }

  claim every name: RunName {
    @silence(name) == if open.has(name) { (old self).silence(name) } else { 0s }
  }

  @by_run.retain((name, _) => open.has(name))
  var silent = List<RunName>()
  for name in open {
    invariant @listened == old @listened
    invariant every other: RunName {
      @silence(other) == if open.has(other) { (old self).silence(other) } else { 0s }
    }

    invariant every other: RunName {
      silent.has(other)
        == (open.has(other) and not _rest.has(other) and (old self).silence(other) >= limit)
    }

    fresh = @fresh_contact()
    if @listened - @by_run.get_or_insert(name, fresh).heard_after >= limit { silent.push(name) }
  }

  silent
}

// Returns the packets to ask for now. A new gap is asked for at once, and again in each later
// round. The oldest come first, since they're the next to leave the sender's buffer.
pub fn Contacts.ask(
  edit self,
  name: RunName,
  missing: [PacketNumber],
  now: MonotonicTime,
) -> List<PacketNumber> {
  claim every other: RunName { @silence(other) == (old self).silence(other) }

  // It asks for the oldest 64 that are missing, leaving out only what it has asked for lately.
  claim result
    == missing.filter(number => number >= (old self).asked_before(name, now)).first_items(64)
  claim @asked_before(name, now)
    == if result.last() is some(last) { last + 1 } else { (old self).asked_before(name, now) }

  // A round that's still going isn't made any longer.
  claim if (old @by_run).get(name) is some(was) and now - was.round_began < 200ms {
    @by_run.get(name)?.round_began == was.round_began
  }

  fresh = @fresh_contact()
  edit contact = @by_run.get_or_insert(name, fresh)
  if now - contact.round_began >= nack_repeat_interval {
    contact.round_began = now
    contact.asked_before = 0
  }

  var wanted = missing.filter(number => number >= contact.asked_before)
  wanted.truncate(wire.max_nack_size)
  if wanted.last() is some(last) { contact.asked_before = last + 1 }
  wanted
}

fn Contacts.fresh_contact(self) -> Contact {
  Contact { heard_after: @listened, round_began: @read_at }
}
