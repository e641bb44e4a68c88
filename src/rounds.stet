// Paces the requests for each run's missing packets. This isn't saved, so it starts afresh when the
// receiver does.
import /share/track { PacketNumber, RunName }
import /share/wire

const round_length = 200ms

pub type Rounds { by_run: Map<RunName, Round> = Map() }

// Every missing packet before `asked_before` has been asked for since the round began.
type Round { began: MonotonicTime, asked_before: Int = 0 }

pub fn Rounds.new() -> Rounds { Rounds {} }

// The run's missing packets before this one have been asked for in the last 200 ms.
pub spec fn Rounds.asked_before(self, name: RunName, now: MonotonicTime) -> Int {
  round = @by_run.get(name) else return 0
  if now - round.began < 200ms { round.asked_before } else { 0 }
}

// Returns the packets to ask for now. A new gap is asked for at once, and again in each later
// round. The oldest come first, since they're the next to leave the sender's buffer.
pub fn Rounds.ask(
  edit self,
  name: RunName,
  missing: [PacketNumber],
  now: MonotonicTime,
) -> List<PacketNumber> {
  // It asks for the oldest 64 that are missing, leaving out only what it has asked for lately.
  claim result
    == missing.filter(number => number >= (old self).asked_before(name, now)).first_items(64)
  claim @asked_before(name, now)
    == if result.last() is some(last) { last + 1 } else { (old self).asked_before(name, now) }

  // A round that's still going isn't made any longer.
  claim if (old @by_run).get(name) is some(was) and now - was.began < 200ms {
    @by_run.get(name)?.began == was.began
  }

  edit round = @by_run.get_or_insert(name, Round { began: now })
  if now - round.began >= round_length { round = Round { began: now } }

  var wanted = missing.filter(number => number >= round.asked_before)
  wanted.truncate(wire.max_nack_size)
  if wanted.last() is some(last) { round.asked_before = last + 1 }
  wanted
}

// This only frees memory, since the next request would begin a new round anyway.
pub fn Rounds.forget_finished(edit self, now: MonotonicTime) {
  @by_run.retain((_, round) => now - round.began < round_length)
}
