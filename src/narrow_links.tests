// These tests send real runs over a link that has a rate, a queue, a delay and an outage.
import io
import json { Json }
import net
import random
import tasks
import server/scenarios { host }
import /share/wire
import ./main
import ./scenes { record_of, run_of, start_sender, survey }
import ./sender/main as sender

with scenarios

// The rate and the queue are toward the receiver, and the rest is in both directions. The outage is
// timed from the first datagram. With jitter, each one's time on the link varies by up to half.
data Line is Json {
  kbit_per_second: Int? = 160,
  queue_size: Int = 100,
  delay_ms: Int = 300,
  outage_ms: (Int, Int) = (0, 0),
  has_jitter: Bool = false,
  percent_lost: Int = 0,
  seed: Int = 0,
}

data InFlight { due: MonotonicTime, datagram: List<u8> }

// Prints a line for each packet of samples: its number, and whether the outage dropped it or else
// how many datagrams it found in the queue.
fn relay() -> u8 {
  line = json.decode<Line>(io.read_text("line.json")) catch _ { panic("the test wrote it") }
  :ok(socket) = Udp.listen("0.0.0.0", 9000) else panic("the relay's port is free")
  var rng = random.new(line.seed), car: net.Peer? = none, began: MonotonicTime? = none
  var leaving_at = Deque<MonotonicTime>(), outward = Deque<InFlight>(), back = Deque<InFlight>()
  loop {
    while outward.first() is some(next) and next.due <= Clock.monotonic() {
      _ = Udp.send(socket, "server", 8090, next.datagram)
      _ = outward.pop_front()
    }

    while back.first() is some(next) and next.due <= Clock.monotonic() {
      _ = Udp.reply(socket, car else panic("the car speaks first"), next.datagram)
      _ = back.pop_front()
    }

    var datagram = List<u8>()
    waits = [outward.first()?.due, back.first()?.due].filter_map(
      due => due.map(it => it - Clock.monotonic())
    )
    from = match tasks.limit_waits(
      waits.min() else forever,
      () => Udp.receive(socket, edit datagram, wire.max_datagram_size),
    ) {
      :ok(_, peer) => peer
      :timed_out | :refused => continue
      else => return 0
    }

    now = Clock.monotonic()
    began = began else now
    is_out = line.outage_ms.0 <= (now - (began else now)).ms() < line.outage_ms.1
    while leaving_at.first() is some(time) and time <= now { _ = leaving_at.pop_front() }

    packet = wire.decode_packet(datagram)
    if packet?.batch is some(batch) {
      Console.print("{batch.number} {if is_out { "outage" } else { "{leaving_at.size}" }}")
    }

    if is_out or rng.below(100) < line.percent_lost { continue }
    if packet is none {
      back.push_back(InFlight { due: now + 1ms * line.delay_ms, datagram })
    } else if leaving_at.size < line.queue_size {
      car = from
      left = (leaving_at.last() else now) + line.time_for(datagram, edit rng)
      leaving_at.push_back(left)
      outward.push_back(InFlight { due: left + 1ms * line.delay_ms, datagram })
    }
  }
}

fn Line.time_for(self, datagram: [u8], edit rng: random.Rng) -> Duration {
  rate = @kbit_per_second else return 0s
  percent = if @has_jitter { 50 + rng.below(101) } else { 100 }
  1ms * (datagram.size + 28) * 8 * percent / 100 / rate
}

// These are all about packets of samples. `last_queue` is what the run's last one found.
data Outcome { lost: Set<Int>, sent: Int, carried: Int, sent_in_outage: Set<Int>, last_queue: Int? }

// Sends a run, which has to be confirmed.
fn send_over(line: Line, sample_count: Size) -> Outcome {
  var outcome: Outcome? = none
  settings: [Str] = ["--listen", "0.0.0.0:8090", "--data", "data", "--records", "records"]
  scenarios.run(
    main.main,
    settings: settings,
    other_programs: name => if name == "relay" { relay() } else { sender.main() },
    () => {
      host("relay").write_file("line.json", json.encode(line))
      network = host("relay").start_command("", program: "relay")
      car = start_sender("car", survey(sample_count), "", :clear)
      expect car.wait_for_exit(8m) == 0

      record = record_of(run_of(car)) else panic("it was confirmed")
      var lost = Set.of(List.filled_by(sample_count / 50, number => number))
      for row in record.lines() {
        if row.strip_prefix("sample,")?.cut(',').0.to_float() is some(chainage) {
          _ = lost.swap_remove((chainage / 12.5).floor().to_int() else panic("it's in the run"))
        }
      }

      packets = network.stdout().lines().map(printed => {
        (number, queue) = printed.cut(' ')
        (number.to_int() else panic("a number"), queue?.to_int())
      })

      outcome = Outcome {
        lost,
        sent: packets.size,
        carried: packets.count(packet => packet.1 is some(queue) and queue < line.queue_size),
        sent_in_outage: Set.of(packets.filter(packet => packet.1 is none).map(packet => packet.0)),
        last_queue: packets.first_where(packet => packet.0 == sample_count / 50 - 1)?.1,
      }
    },
  )

  outcome else panic("the scene has run")
}

fn expect_only_outage_lost(line: Line) {
  outcome = send_over(line, 360_000)
  expect outcome.lost.difference(outcome.sent_in_outage).is_empty()
  expect outcome.sent <= 10_000
  expect outcome.last_queue is some(0..=10)
}

test "a short outage on a narrow link costs no other samples, and the link clears" {
  set_time_limit(240s)
  expect_only_outage_lost(Line { outage_ms: (5000, 7000), has_jitter: each(false, true) })
}

test "a longer outage on a narrow link costs no others either, however far away the receiver is" {
  set_time_limit(240s)
  expect_only_outage_lost(Line { outage_ms: (5000, 10_000), delay_ms: each(300, 30) })
}

test "a link with room to spare has a long outage repaired, or the loss of a fifth of its datagrams" {
  set_time_limit(120s)
  wide = Line { kbit_per_second: none }
  line = each(Line { ..wide, outage_ms: (5000, 16_000) }, Line { ..wide, percent_lost: 20 })
  expect send_over(line, 60_000).lost.is_empty()
}

// The run needs just under 145 kbit/s, and lasts 20 s.
type Sufficient = Int where 146 <= it <= 300
type QueueSize = Int where 1 <= it <= 400
type DelayMs = Int where 0 <= it <= 600
type Ms = Int where 0 <= it <= 20_000

test "on any link that can carry the run, any outage costs only its own samples" (
  kbit_per_second: Sufficient,
  queue_size: QueueSize,
  delay_ms: DelayMs,
  outage_start: Ms,
  outage_length: Ms,
) {
  set_time_limit(240s)
  outage_ms = (outage_start, outage_start + outage_length)
  outcome = send_over(Line { kbit_per_second, queue_size, delay_ms, outage_ms }, 20_000)
  expect outcome.lost.size <= outcome.sent_in_outage.size

  // If the link has no room for a datagram to wait, a repair that can't wait may take the place of
  // a new packet.
  expect outcome.lost.difference(outcome.sent_in_outage).size <= if queue_size == 1 { 1 } else { 0 }

  // The link never has to carry a packet twice.
  expect outcome.carried == 400 - outcome.lost.size
}

type Jittery = Int where 155 <= it <= 300
type LongQueue = Int where 20 <= it <= 400

// Such a link may drop a new packet whenever it's full, however the repairs are timed.
test "on a link whose speed varies, any outage costs no more samples than its own" (
  kbit_per_second: Jittery,
  queue_size: LongQueue,
  delay_ms: DelayMs,
  outage_length: Ms,
  seed: u16,
) {
  set_time_limit(240s)
  outage_ms = (1000, 1000 + outage_length)
  line = Line { kbit_per_second, queue_size, delay_ms, outage_ms, has_jitter: true, seed }
  outcome = send_over(line, 40_000)
  expect outcome.lost.size <= outcome.sent_in_outage.size
  expect outcome.carried == 800 - outcome.lost.size
}
