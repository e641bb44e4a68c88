// The loop that reads the socket, saves what arrives and replies.
part receiver_fill

import error
import net
import tasks
import server/saved_state
import server/store
import /share/track { RunName }
import /share/wire { Answer, Fill, FillId, FillRefusal, Packet, Reply, Stamp }
import ./changes { Trouble }
import ./contact { Contacts }
import ./run { Run }
import ./state { Refusal, State, database }

// The datagrams that are waiting are saved in one change, so that they share one sync.
const max_datagrams_per_change = 2048

const silence_check_interval = 250ms

// Anyone can send a datagram, so what's wrong with them is logged no more often than this.
const complaint_interval = 5s

pub data SocketFailed {}

SocketFailed is Shown {
  fn text(self) -> LogLine { "the socket failed" }
}

data Arrival { from: net.Peer, packet: Packet }

// What one reading of the socket found. The count includes the datagrams that weren't packets.
data Intake {
  arrivals: List<Arrival> = [],
  fills: List<FillArrival> = [],
  datagram_count: Size = 0,
}

// What became of some arrivals. `runs` has those that any were accepted for, as they now are, each
// with the stamp and the address of its latest packet, since a car's can change on the way.
data Saved {
  runs: Map<RunName, (Run, Stamp, net.Peer)> = Map(),
  last_refusal: (RunName, Refusal)? = none,
}

type Receiver {
  socket: read net.Socket,
  contacts: Contacts,
  fill_contacts: Contacts,
  complained_at: MonotonicTime? = none,
}

// Returns when it's canceled.
pub fn serve(socket: net.Socket, silence_limit: Duration) {
  // Silence is judged by the whole limit, and only once what has just been read has been heard.
  claim before Receiver.end_silent_runs(_, limit, _) {
    limit == silence_limit
      and last Receiver.read_socket returned some(intake)
      and last Receiver.handle(_, handled, _) returned _
      and handled == intake.arrivals
  }

  claim before Receiver.end_silent_fills(_, limit, _) { limit == silence_limit }

  claim before Contacts.pass_time(_, now, datagram_count) {
    (any Clock.monotonic returned time { time == now })
      and last Receiver.read_socket returned some(intake)
      and datagram_count == intake.datagram_count
  }

  var checked_at = Clock.monotonic(), trouble = Trouble.new()
  var receiver = Receiver {
    socket,
    contacts: Contacts.new(checked_at),
    fill_contacts: Contacts.new(checked_at),
  }

  loop {
    intake = receiver.read_socket() else return
    now = Clock.monotonic()
    receiver.contacts.pass_time(now, intake.datagram_count)
    receiver.fill_contacts.pass_time(now, intake.datagram_count)
    receiver.handle(intake.arrivals, edit trouble)
    receiver.handle_fills(intake.fills, edit trouble)
    if now - checked_at < silence_check_interval { continue }
    checked_at = now
    receiver.end_silent_runs(silence_limit, edit trouble) catch e {
      receiver.complain("couldn't end the runs whose senders are silent: {e}")
    }

    receiver.end_silent_fills(silence_limit, edit trouble) catch e {
      receiver.complain("couldn't end the fills that are silent: {e}")
    }
  }
}

// Waits a short while for a datagram, and returns what has arrived by then. Returns none if it's
// canceled.
fn Receiver.read_socket(self) -> Intake? {
  var intake = Intake {}, datagram = List<u8>()
  first = tasks.limit_waits(
    contact.max_wait,
    () => Udp.receive(@socket, edit datagram, wire.max_datagram_size),
  )
  match first {
    :ok(_, from) => intake.add(from, datagram)
    :refused | :timed_out => {}
    :canceled => return none
    :closed | :malformed => fail SocketFailed {}
  }

  for _ in 1..max_datagrams_per_change {
    datagram.clear()
    :ok(_, from) = Udp.receive_now(@socket, edit datagram, wire.max_datagram_size) else break
    intake.add(from, datagram)
  }

  intake
}

fn Intake.add(edit self, from: net.Peer, datagram: [u8]) {
  @datagram_count += 1
  if wire.decode_packet(datagram) is some(packet) {
    @arrivals.push(Arrival { from, packet })
  } else if wire.decode_fill(datagram) is some(fill) {
    @fills.push(FillArrival { from, fill })
  }
}

// If they can't be saved, they're as good as lost, and later packets will show the gap.
fn Receiver.handle(edit self, arrivals: [Arrival], edit trouble: Trouble) {
  // Any packet ends its sender's silence, even if it's refused or can't be saved.
  claim every arrival in arrivals { @contacts.silence(arrival.packet.run) == 0s }

  trouble.save_readable(arrivals, arrival => arrival.packet.run, group => @save_and_reply(group))
  for arrival in arrivals { @contacts.hear(arrival.packet.run) }
}

fn Receiver.save_and_reply(edit self, arrivals: [Arrival]) {
  // A run is only confirmed if the change that was just synced left it recorded, with that count.
  claim before wire.encode_reply(name, reply) {
    if reply is :recorded(count) {
      any saved_state.Database<State>.change<Saved>(_, _) returned saved {
        (any save(_, _) returned made { identical(made, saved) })
          and saved.runs.get(name) is some((run, _, _))
          and run.phase is :recorded
          and count == run.samples_received
      }
    }
  }

  claim before Udp.reply(_, _, datagram) {
    last wire.encode_reply returned encoded and datagram == encoded
  }

  saved = changes.make((state, _) => save(edit state, arrivals)) catch error.Error(e) {
    return @complain("couldn't save what arrived: {e}")
  }

  if saved.last_refusal is some((name, refusal)) {
    @complain("{name}: refused a packet, because {refusal.message}")
  }

  for name, (run, stamp, address) in saved.runs {
    reply = @reply_to(name, run, stamp) else continue

    // If this is lost, the sender's next packet brings another.
    _ = Udp.reply(@socket, address, wire.encode_reply(name, reply))
  }
}

fn save(edit state: State, arrivals: [Arrival]) -> Saved {
  claim state.has_only_heard_since(old state)
  claim if (old state).is_valid() { state.is_valid() }

  // Replies are made from the runs as this change leaves them.
  claim every name, (run, _, _) in result.runs { state.stored_run(name) == run }

  var saved = Saved {}
  for Arrival { from, packet } in arrivals {
    // What each packet keeps true, so do any number of them in one change.
    invariant state.has_only_heard_since(old state)
    invariant if (old state).is_valid() { state.is_valid() }
    invariant every name, (run, _, _) in saved.runs { state.stored_run(name) == run }

    match state.receive(packet) {
      some(refusal) => saved.last_refusal = (packet.run, refusal)
      none => {
        run = state.run(packet.run) else panic("an accepted packet's run is stored")
        saved.runs[packet.run] = (run, packet.stamp(), from)
      }
    }
  }

  saved
}

fn Receiver.reply_to(edit self, name: RunName, run: Run, as_of: Stamp) -> Reply? {
  // Until a run is recorded, its own gaps are what's asked for.
  claim if run.phase is not :recorded {
    last Contacts.ask(_, asked, missing, _) returned wanted
      and asked == name
      and missing == run.progress.missing
      and if result is some(:nack(sent, _)) { sent == wanted } else { wanted.is_empty() }
  }

  if run.phase is :recorded { return :recorded(u32(run.samples_received)) }
  wanted = @contacts.ask(name, run.progress.missing, Clock.monotonic())
  if wanted.is_empty() { none } else { :nack(wanted, as_of) }
}

// The open runs come from the store, so those from before a restart are timed too.
fn Receiver.end_silent_runs(edit self, limit: Duration, edit trouble: Trouble) {
  claim before State.give_up(_, name) { (old @contacts).silence(name) >= limit }

  open = Set.of(store.read_state(database.state(), state => state.runs_in(:receiving)))
  silent = @contacts.find_silent(open, limit)
  trouble.save_readable(silent, name => name, names => give_up_on(names))
}

fn give_up_on(names: [RunName]) {
  claim before State.give_up(_, name) { names.has(name) }

  changes.make((state, _) => {
    spec before = state
    for name in names {
      invariant state.has_only_ended_runs_since(before)
      invariant if before.is_valid() { state.is_valid() }

      state.give_up(name)
    }
  })
}

fn Receiver.complain(edit self, line: LogLine) {
  now = Clock.monotonic()
  if @complained_at is some(then) and now - then < complaint_interval { return }
  @complained_at = now
  Log.line(line)
}
