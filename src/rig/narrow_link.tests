// A relay that plays a link with a rate, a queue, a delay and an outage.
// The rate and the queue are toward the receiver, and the rest is in both directions. The outage is
// timed from the first datagram. With jitter, each one's time on the link varies by up to half.
import json { Json }
import net
import random
import tasks
import /share/wire
import ./relay { Relay, listen, read_settings, start_program }

pub data Line is Json {
  kbit_per_second: Int? = 160,
  queue_size: Int = 100,
  delay_ms: Int = 300,
  outage_ms: (Int, Int) = (0, 0),
  has_jitter: Bool = false,
  percent_lost: Int = 0,
  seed: Int = 0,
}

pub fn start_narrow_link(line: Line) -> Relay { start_program("narrow_link", json.encode(line)) }

data InFlight { due: MonotonicTime, datagram: List<u8> }

// Prints a line for each packet of samples: its number, and whether the outage dropped it or else
// how many datagrams it found in the queue.
pub fn narrow_link_main() -> u8 {
  line = json.decode<Line>(read_settings()) catch _ { panic("the test wrote it") }
  socket = listen()
  var rng = random.new(line.seed), car: net.Peer? = none, began: MonotonicTime? = none
  var leaving_at = Deque<MonotonicTime>(), outward = Deque<InFlight>(), back = Deque<InFlight>()
  loop {
    while outward.first() is some(next) and next.due <= Clock.monotonic() {
      _ = Udp.send(socket, "server", 8090, next.datagram)
      _ = outward.pop_front()
    }

    while back.first() is some(next) and next.due <= Clock.monotonic() {
      _ = Udp.reply(socket, car else panic("the car speaks first"), next.datagram)
      _ = back.pop_front()
    }

    var datagram = List<u8>()
    waits = [outward.first()?.due, back.first()?.due].filter_map(
      due => due.map(it => it - Clock.monotonic())
    )
    from = match tasks.limit_waits(
      waits.min() else forever,
      () => Udp.receive(socket, edit datagram, wire.max_datagram_size),
    ) {
      :ok(_, peer) => peer
      :timed_out | :refused => continue
      else => return 0
    }

    now = Clock.monotonic()
    began = began else now
    is_out = line.outage_ms.0 <= (now - (began else now)).ms() < line.outage_ms.1
    while leaving_at.first() is some(time) and time <= now { _ = leaving_at.pop_front() }

    packet = wire.decode_packet(datagram)
    if packet?.batch is some(batch) {
      Console.print("{batch.number} {if is_out { "outage" } else { "{leaving_at.size}" }}")
    }

    if is_out or rng.below(100) < line.percent_lost { continue }
    if packet is none {
      back.push_back(InFlight { due: now + 1ms * line.delay_ms, datagram })
    } else if leaving_at.size < line.queue_size {
      car = from
      left = (leaving_at.last() else now) + line.time_for(datagram, edit rng)
      leaving_at.push_back(left)
      outward.push_back(InFlight { due: left + 1ms * line.delay_ms, datagram })
    }
  }
}

fn Line.time_for(self, datagram: [u8], edit rng: random.Rng) -> Duration {
  rate = @kbit_per_second else return 0s
  percent = if @has_jitter { 50 + rng.below(101) } else { 100 }
  1ms * (datagram.size + 28) * 8 * percent / 100 / rate
}
