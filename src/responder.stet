// Saves what senders send, and replies to them.
part responder_fill

import error
import net
import server/saved_state
import /share/track { RunName }
import /share/wire { Answer, Fill, FillId, FillRefusal, Packet, Reply, Stamp }
import ./changes
import ./rounds { Rounds }
import ./run { Run }
import ./state { Refusal, State }

// Anyone can send a datagram, so what's wrong with them is logged no more often than this.
const complaint_interval = 5s

pub data Arrival { from: net.Peer, packet: Packet }

// What became of some arrivals. `runs` has those that any were accepted for, as they now are, each
// with the stamp and the address of its latest packet, since a car's can change on the way.
data Saved {
  runs: Map<RunName, (Run, Stamp, net.Peer)> = Map(),
  last_refusal: (RunName, Refusal)? = none,
}

pub type Responder {
  socket: read net.Socket,
  pub rounds: Rounds = Rounds.new(),
  complained_at: MonotonicTime? = none,
}

pub fn Responder.new(socket: net.Socket) -> Responder { Responder { socket } }

// Returns the runs that any were accepted for. If they can't be saved, they're as good as lost, and
// later packets will show the gap.
pub fn Responder.save_and_reply(edit self, arrivals: [Arrival]) -> List<RunName> {
  // A run is only confirmed if the change that was just synced left it recorded, with that count.
  claim before wire.encode_reply(name, reply) {
    if reply is :recorded(count) {
      any saved_state.Database<State>.change<Saved>(_, _) returned saved {
        (any save(_, _) returned made { identical(made, saved) })
          and saved.runs.get(name) is some((run, _, _))
          and run.phase is :recorded
          and count == run.samples_received
      }
    }
  }

  claim before Udp.reply(_, _, datagram) {
    last wire.encode_reply returned encoded and datagram == encoded
  }

  saved = changes.make((state, _) => save(edit state, arrivals)) catch error.Error(e) {
    @complain("couldn't save what arrived: {e}")
    return []
  }

  if saved.last_refusal is some((name, refusal)) {
    @complain("{name}: refused a packet, because {refusal.message}")
  }

  for name, (run, stamp, address) in saved.runs {
    reply = @reply_to(name, run, stamp) else continue

    // If this is lost, the sender's next packet brings another.
    _ = Udp.reply(@socket, address, wire.encode_reply(name, reply))
  }

  saved.runs.keys()
}

fn save(edit state: State, arrivals: [Arrival]) -> Saved {
  claim state.has_only_heard_since(old state)
  claim if (old state).is_valid() { state.is_valid() }

  // Replies are made from the runs as this change leaves them.
  claim every name, (run, _, _) in result.runs { state.stored_run(name) == run }

  var saved = Saved {}
  for Arrival { from, packet } in arrivals {
    // What each packet keeps true, so do any number of them in one change.
    invariant state.has_only_heard_since(old state)
    invariant if (old state).is_valid() { state.is_valid() }
    invariant every name, (run, _, _) in saved.runs { state.stored_run(name) == run }

    match state.receive(packet) {
      some(refusal) => saved.last_refusal = (packet.run, refusal)
      none => {
        run = state.run(packet.run) else panic("an accepted packet's run is stored")
        saved.runs[packet.run] = (run, packet.stamp(), from)
      }
    }
  }

  saved
}

fn Responder.reply_to(edit self, name: RunName, run: Run, as_of: Stamp) -> Reply? {
  // Until a run is recorded, its own gaps are what's asked for.
  claim if run.phase is not :recorded {
    last Rounds.ask(_, asked, missing, _) returned wanted
      and asked == name
      and missing == run.progress.missing
      and if result is some(:nack(sent, _)) { sent == wanted } else { wanted.is_empty() }
  }

  if run.phase is :recorded { return :recorded(u32(run.samples_received)) }
  wanted = @rounds.ask(name, run.progress.missing, Clock.monotonic())
  if wanted.is_empty() { none } else { :nack(wanted, as_of) }
}

pub fn Responder.complain(edit self, line: LogLine) {
  now = Clock.monotonic()
  if @complained_at is some(then) and now - then < complaint_interval { return }
  @complained_at = now
  Log.line(line)
}
