// The loop that reads the socket, saves what arrives and replies.
part receiver_fill

import error
import net
import tasks
import server/saved_state
import server/store
import /share/track { RunName }
import /share/wire { Answer, Fill, FillId, FillRefusal, Packet, Reply, Stamp }
import ./changes { Trouble }
import ./rounds { Rounds }
import ./run { Phase, Run }
import ./state { Refusal, State, database }
import ./timers { Sender, Timers }

// The datagrams that are waiting are saved in one change, so that they share one sync.
const max_datagrams_per_change = 2048

const silence_check_interval = 250ms

// Anyone can send a datagram, so what's wrong with them is logged no more often than this.
const complaint_interval = 5s

pub data SocketFailed {}

SocketFailed is Shown {
  fn text(self) -> LogLine { "the socket failed" }
}

data Arrival { from: net.Peer, packet: Packet }

// What one reading of the socket found. The count includes the datagrams that weren't packets.
data Intake {
  arrivals: List<Arrival> = [],
  fills: List<FillArrival> = [],
  datagram_count: Size = 0,
}

// What became of some arrivals. `runs` has those that any were accepted for, as they now are, each
// with the stamp and the address of its latest packet, since a car's can change on the way.
data Saved {
  runs: Map<RunName, (Run, Stamp, net.Peer)> = Map(),
  last_refusal: (RunName, Refusal)? = none,
}

type Receiver {
  socket: read net.Socket,
  timers: Timers,
  rounds: Rounds = Rounds.new(),
  complained_at: MonotonicTime? = none,
}

// Returns when it's canceled.
pub fn serve(socket: net.Socket, silence_limit: Duration) {
  // Silence is judged by the whole limit, and only once what has just been read has been heard.
  claim before Receiver.end_silent(_, _, limit, _) {
    limit == silence_limit
      and last Receiver.read_socket returned some(intake)
      and last Receiver.handle(_, handled, _) returned _
      and handled == intake.arrivals
  }

  claim before Timers.pass_time(_, now, datagram_count) {
    (any Clock.monotonic returned time { time == now })
      and last Receiver.read_socket returned some(intake)
      and datagram_count == intake.datagram_count
  }

  var checked_at = Clock.monotonic(), trouble = Trouble.new()
  var receiver = Receiver { socket, timers: Timers.new(checked_at) }

  loop {
    intake = receiver.read_socket() else return
    now = Clock.monotonic()
    receiver.timers.pass_time(now, intake.datagram_count)
    receiver.handle(intake.arrivals, edit trouble)
    receiver.handle_fills(intake.fills, edit trouble)
    if now - checked_at < silence_check_interval { continue }
    checked_at = now
    receiver.rounds.forget_finished(now)
    for sender in Sender.all {
      receiver.end_silent(sender, silence_limit, edit trouble) catch e {
        receiver.complain("couldn't end {silent_ones(sender)}: {e}")
      }
    }
  }
}

table silent_ones(sender: Sender) -> LogLine {
  :run  => "the runs whose senders are silent"
  :fill => "the fills that are silent"
}

// Waits a short while for a datagram, and returns what has arrived by then. Returns none if it's
// canceled.
fn Receiver.read_socket(self) -> Intake? {
  var intake = Intake {}, datagram = List<u8>()
  first = tasks.limit_waits(
    timers.max_wait,
    () => Udp.receive(@socket, edit datagram, wire.max_datagram_size),
  )
  match first {
    :ok(_, from) => intake.add(from, datagram)
    :refused | :timed_out => {}
    :canceled => return none
    :closed | :malformed => fail SocketFailed {}
  }

  for _ in 1..max_datagrams_per_change {
    datagram.clear()
    :ok(_, from) = Udp.receive_now(@socket, edit datagram, wire.max_datagram_size) else break
    intake.add(from, datagram)
  }

  intake
}

fn Intake.add(edit self, from: net.Peer, datagram: [u8]) {
  @datagram_count += 1
  if wire.decode_packet(datagram) is some(packet) {
    @arrivals.push(Arrival { from, packet })
  } else if wire.decode_fill(datagram) is some(fill) {
    @fills.push(FillArrival { from, fill })
  }
}

// If they can't be saved, they're as good as lost, and later packets will show the gap.
fn Receiver.handle(edit self, arrivals: [Arrival], edit trouble: Trouble) {
  // Any packet ends its sender's silence, even if it's refused or can't be saved.
  claim every arrival in arrivals { @timers.silence(:run, arrival.packet.run) == 0s }

  trouble.save_readable(arrivals, arrival => arrival.packet.run, group => @save_and_reply(group))
  for arrival in arrivals { @timers.hear(:run, arrival.packet.run) }
}

fn Receiver.save_and_reply(edit self, arrivals: [Arrival]) {
  // A run is only confirmed if the change that was just synced left it recorded, with that count.
  claim before wire.encode_reply(name, reply) {
    if reply is :recorded(count) {
      any saved_state.Database<State>.change<Saved>(_, _) returned saved {
        (any save(_, _) returned made { identical(made, saved) })
          and saved.runs.get(name) is some((run, _, _))
          and run.phase is :recorded
          and count == run.samples_received
      }
    }
  }

  claim before Udp.reply(_, _, datagram) {
    last wire.encode_reply returned encoded and datagram == encoded
  }

  saved = changes.make((state, _) => save(edit state, arrivals)) catch error.Error(e) {
    return @complain("couldn't save what arrived: {e}")
  }

  if saved.last_refusal is some((name, refusal)) {
    @complain("{name}: refused a packet, because {refusal.message}")
  }

  for name, (run, stamp, address) in saved.runs {
    @timers.start(:run, name)
    reply = @reply_to(name, run, stamp) else continue

    // If this is lost, the sender's next packet brings another.
    _ = Udp.reply(@socket, address, wire.encode_reply(name, reply))
  }
}

fn save(edit state: State, arrivals: [Arrival]) -> Saved {
  claim state.has_only_heard_since(old state)
  claim if (old state).is_valid() { state.is_valid() }

  // Replies are made from the runs as this change leaves them.
  claim every name, (run, _, _) in result.runs { state.stored_run(name) == run }

  var saved = Saved {}
  for Arrival { from, packet } in arrivals {
    // What each packet keeps true, so do any number of them in one change.
    invariant state.has_only_heard_since(old state)
    invariant if (old state).is_valid() { state.is_valid() }
    invariant every name, (run, _, _) in saved.runs { state.stored_run(name) == run }

    match state.receive(packet) {
      some(refusal) => saved.last_refusal = (packet.run, refusal)
      none => {
        run = state.run(packet.run) else panic("an accepted packet's run is stored")
        saved.runs[packet.run] = (run, packet.stamp(), from)
      }
    }
  }

  saved
}

fn Receiver.reply_to(edit self, name: RunName, run: Run, as_of: Stamp) -> Reply? {
  // Until a run is recorded, its own gaps are what's asked for.
  claim if run.phase is not :recorded {
    last Rounds.ask(_, asked, missing, _) returned wanted
      and asked == name
      and missing == run.progress.missing
      and if result is some(:nack(sent, _)) { sent == wanted } else { wanted.is_empty() }
  }

  if run.phase is :recorded { return :recorded(u32(run.samples_received)) }
  wanted = @rounds.ask(name, run.progress.missing, Clock.monotonic())
  if wanted.is_empty() { none } else { :nack(wanted, as_of) }
}

// The open runs come from the store, so those from before a restart are timed too.
fn Receiver.end_silent(edit self, sender: Sender, limit: Duration, edit trouble: Trouble) {
  claim before State.give_up(_, name) {
    sender is :run and (old @timers).silence(:run, name) >= limit
  }

  claim before State.end_fill(_, name) {
    sender is :fill and (old @timers).silence(:fill, name) >= limit
  }

  // Looking for silent fills makes no run's sender seem less silent.
  claim if sender is :fill {
    every name: RunName {
      @timers.silence(:run, name) == (old @timers).silence(:run, name)
    }
  }

  claim identical(@rounds, old @rounds)

  open = Set.of(store.read_state(database.state(), state => state.runs_in(waiting_for(sender))))
  silent = @timers.find_silent(sender, open, limit)
  trouble.save_readable(silent, name => name, names => stop_waiting(sender, names))
}

table waiting_for(sender: Sender) -> Phase {
  :run  => :receiving
  :fill => :filling
}

fn stop_waiting(sender: Sender, names: [RunName]) {
  claim before State.give_up(_, name) { sender is :run and names.has(name) }
  claim before State.end_fill(_, name) { sender is :fill and names.has(name) }

  changes.make((state, _) => {
    spec before = state
    for name in names {
      invariant state.has_only_ended_runs_since(before)
      invariant if before.is_valid() { state.is_valid() }

      match sender {
        :run => state.give_up(name)
        :fill => state.end_fill(name)
      }
    }
  })
}

fn Receiver.complain(edit self, line: LogLine) {
  now = Clock.monotonic()
  if @complained_at is some(then) and now - then < complaint_interval { return }
  @complained_at = now
  Log.line(line)
}
