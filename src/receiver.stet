// The loop that reads the socket, has what arrives saved and answered, and gives up on the silent.
import net
import tasks
import server/store
import /share/track { RunName }
import /share/wire
import ./changes { Trouble }
import ./responder { Arrival, FillArrival, Responder }
import ./run { Phase }
import ./state { State, database }
import ./timers { Sender, Timers }

// The datagrams that are waiting are saved in one change, so that they share one sync.
const max_datagrams_per_change = 2048

const silence_check_interval = 250ms

pub data SocketFailed {}

SocketFailed is Shown {
  fn text(self) -> LogLine { "the socket failed" }
}

// What one reading of the socket found. The count includes the datagrams that weren't packets.
data Intake {
  arrivals: List<Arrival> = [],
  fills: List<FillArrival> = [],
  datagram_count: Size = 0,
}

type Receiver { socket: read net.Socket, responder: Responder, timers: Timers, trouble: Trouble }

// Returns when it's canceled.
pub fn serve(socket: net.Socket, silence_limit: Duration) {
  // Silence is judged by the whole limit, and only once what has just been read has been heard.
  claim before Receiver.end_silent(_, _, limit) {
    limit == silence_limit
      and last Receiver.read_socket returned some(intake)
      and last Receiver.handle(_, handled) returned _
      and handled == intake.arrivals
  }

  claim before Timers.pass_time(_, now, datagram_count) {
    (any Clock.monotonic returned time { time == now })
      and last Receiver.read_socket returned some(intake)
      and datagram_count == intake.datagram_count
  }

  var checked_at = Clock.monotonic()
  var receiver = Receiver {
    socket,
    responder: Responder.new(socket),
    timers: Timers.new(checked_at),
    trouble: Trouble.new(),
  }

  loop {
    intake = receiver.read_socket() else return
    now = Clock.monotonic()
    receiver.timers.pass_time(now, intake.datagram_count)
    receiver.handle(intake.arrivals)
    receiver.handle_fills(intake.fills)
    if now - checked_at < silence_check_interval { continue }
    checked_at = now
    receiver.responder.rounds.forget_finished(now)
    for sender in Sender.all {
      receiver.end_silent(sender, silence_limit) catch e {
        receiver.responder.complain("couldn't end {silent_ones(sender)}: {e}")
      }
    }
  }
}

table silent_ones(sender: Sender) -> LogLine {
  :run  => "the runs whose senders are silent"
  :fill => "the fills that are silent"
}

// Waits a short while for a datagram, and returns what has arrived by then. Returns none if it's
// canceled.
fn Receiver.read_socket(self) -> Intake? {
  var intake = Intake {}, datagram = List<u8>()
  first = tasks.limit_waits(
    timers.max_wait,
    () => Udp.receive(@socket, edit datagram, wire.max_datagram_size),
  )
  match first {
    :ok(_, from) => intake.add(from, datagram)
    :refused | :timed_out => {}
    :canceled => return none
    :closed | :malformed => fail SocketFailed {}
  }

  for _ in 1..max_datagrams_per_change {
    datagram.clear()
    :ok(_, from) = Udp.receive_now(@socket, edit datagram, wire.max_datagram_size) else break
    intake.add(from, datagram)
  }

  intake
}

fn Intake.add(edit self, from: net.Peer, datagram: [u8]) {
  @datagram_count += 1
  if wire.decode_packet(datagram) is some(packet) {
    @arrivals.push(Arrival { from, packet })
  } else if wire.decode_fill(datagram) is some(fill) {
    @fills.push(FillArrival { from, fill })
  }
}

fn Receiver.handle(edit self, arrivals: [Arrival]) {
  // Any packet ends its sender's silence, even if it's refused or can't be saved.
  claim every arrival in arrivals { @timers.silence(:run, arrival.packet.run) == 0s }

  @trouble.save_readable(
    arrivals,
    arrival => arrival.packet.run,
    group => {
      for name in @responder.save_and_reply(group) { @timers.start(:run, name) }
    },
  )

  for arrival in arrivals { @timers.hear(:run, arrival.packet.run) }
}

// A datagram ends its fill's silence unless it's refused. So one that can't be saved does too,
// since that's the receiver's own trouble.
fn Receiver.handle_fills(edit self, arrivals: [FillArrival]) {
  claim every name: RunName {
    @timers.silence(:run, name) == (old @timers).silence(:run, name)
  }

  claim identical(@responder.rounds, old @responder.rounds)

  var refused = Set<RunName>()
  @trouble.save_readable(
    arrivals,
    arrival => arrival.fill.run,
    group => refused.add_all(@responder.save_and_answer(group)),
  )

  for arrival in arrivals {
    if not refused.has(arrival.fill.run) { @timers.hear(:fill, arrival.fill.run) }
  }
}

// The open runs come from the store, so those from before a restart are timed too.
fn Receiver.end_silent(edit self, sender: Sender, limit: Duration) {
  claim before State.give_up(_, name) {
    sender is :run and (old @timers).silence(:run, name) >= limit
  }

  claim before State.end_fill(_, name) {
    sender is :fill and (old @timers).silence(:fill, name) >= limit
  }

  // Looking for silent fills makes no run's sender seem less silent.
  claim if sender is :fill {
    every name: RunName {
      @timers.silence(:run, name) == (old @timers).silence(:run, name)
    }
  }

  claim identical(@responder.rounds, old @responder.rounds)

  open = Set.of(store.read_state(database.state(), state => state.runs_in(waiting_for(sender))))
  silent = @timers.find_silent(sender, open, limit)
  @trouble.save_readable(silent, name => name, names => stop_waiting(sender, names))
}

table waiting_for(sender: Sender) -> Phase {
  :run  => :receiving
  :fill => :filling
}

fn stop_waiting(sender: Sender, names: [RunName]) {
  claim before State.give_up(_, name) { sender is :run and names.has(name) }
  claim before State.end_fill(_, name) { sender is :fill and names.has(name) }

  changes.make((state, _) => {
    spec before = state
    for name in names {
      invariant state.has_only_ended_runs_since(before)
      invariant if before.is_valid() { state.is_valid() }

      match sender {
        :run => state.give_up(name)
        :fill => state.end_fill(name)
      }
    }
  })
}
