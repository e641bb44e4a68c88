// Times each sender's silence. The timers aren't saved, so they start afresh when the receiver
// does.
import /share/track { RunName }

// The receiver waits this long for a datagram. If it takes longer to come back to its socket, it
// was stalled, and the socket may have overflowed. So the rest of that time isn't anyone's silence.
pub const max_wait = 250ms

// Even a small socket holds this many packets. If that many were waiting, it may have filled up at
// any time since it was last read, and dropped the rest. So only about as long as the busiest cars
// take to fill it is anyone's silence.
const backlog_size = 64
const time_to_fill = 10ms

// A run's fills are timed together, and apart from its first sender. So neither makes the receiver
// wait longer for the other.
pub type Sender = run | fill

// `listened` is how long the receiver had spent listening by `read_at`, when it last read its
// socket. `heard_after` has how long that was when each sender was last heard.
pub type Timers {
  pub readonly read_at: MonotonicTime,
  listened: Duration = 0s,
  heard_after: Map<(Sender, RunName), Duration> = Map(),
}
  claim @listened >= 0s
  claim every _, heard in @heard_after { 0s <= heard <= @listened }

  // Only the passing of time adds to a sender's silence.
  claim every method except [pass_time] {
    every sender: Sender {
      every name: RunName { @silence(sender, name) <= (old self).silence(sender, name) }
    }
  }

// How long the sender has been silent. It's 0 for one that isn't being timed.
pub spec fn Timers.silence(self, sender: Sender, name: RunName) -> Duration {
  if @heard_after.get((sender, name)) is some(heard) { @listened - heard } else { 0s }
}

pub fn Timers.new(now: MonotonicTime) -> Timers {
  claim every sender: Sender {
    every name: RunName { result.silence(sender, name) == 0s }
  }

  Timers { read_at: now }
}

// Call this each time that the socket has been read, before hearing the datagrams that it held.
pub fn Timers.pass_time(edit self, now: MonotonicTime, datagram_count: Size) {
  require now >= @read_at

  // Silence grows no faster than time passes, and a stall or a backlog adds hardly any.
  claim every sender: Sender {
    every name: RunName {
      growth = @silence(sender, name) - (old self).silence(sender, name)
      0s <= growth <= now - old @read_at
        and growth <= if datagram_count < 64 { 250ms } else { 10ms }
    }
  }

  claim @read_at == now

  @listened += min(
    now - @read_at,
    if datagram_count < backlog_size { max_wait } else { time_to_fill },
  )
  @read_at = now
}

// Starts timing a sender, unless that's already being done.
pub fn Timers.start(edit self, sender: Sender, name: RunName) {
  claim every who: Sender {
    every run: RunName { @silence(who, run) == (old self).silence(who, run) }
  }

  _ = @heard_after.get_or_insert((sender, name), @listened)
}

// Anyone can send a datagram with any name, so this starts no timer.
pub fn Timers.hear(edit self, sender: Sender, name: RunName) {
  claim every who: Sender {
    every run: RunName {
      @silence(who, run)
        == if who == sender and run == name { 0s } else { (old self).silence(who, run) }
    }
  }

  if edit @heard_after.get((sender, name)) is some(heard) { heard = @listened }
}

// `open` has the runs that are waiting for this kind of sender. Returns those whose senders have
// been silent for `limit`. It starts timing any that are new to it, and forgets the other runs'.
pub fn Timers.find_silent(
  edit self,
  sender: Sender,
  open: Set<RunName>,
  limit: Duration,
) -> List<RunName> {
  claim every name: RunName {
    result.has(name) == (open.has(name) and (old self).silence(sender, name) >= limit)
  }

  claim @has_only_forgotten_since(old self, sender, open)

  @heard_after.retain(((who, name), _) => who != sender or open.has(name))
  var silent = List<RunName>()
  for name in open {
    invariant @listened == old @listened
    invariant @has_only_forgotten_since(old self, sender, open)
    invariant every other: RunName {
      silent.has(other)
        == (open.has(other) and not _rest.has(other) and (old self).silence(sender, other) >= limit)
    }

    if @listened - @heard_after.get_or_insert((sender, name), @listened) >= limit {
      silent.push(name)
    }
  }

  silent
}

// ## Terms for the claims

// Each silence is as it was, except that this kind of sender's is 0 for a run that isn't open.
pub spec fn Timers.has_only_forgotten_since(
  self,
  before: Timers,
  sender: Sender,
  open: Set<RunName>,
) -> Bool {
  every who: Sender {
    every run: RunName {
      @silence(who, run)
        == if who != sender or open.has(run) { before.silence(who, run) } else { 0s }
    }
  }
}
