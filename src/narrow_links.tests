// Rule 13: on a link that can carry the run, an outage costs only its own samples.
import server/scenarios
import ./rig/narrow_link { Line, start_narrow_link }
import ./rig/scenes { record_of, run_of, start_sender, with_receiver }
import ./rig/surveys { survey }

with scenarios

// These are all about packets of samples. `last_queue` is what the run's last one found.
data Outcome { lost: Set<Int>, sent: Int, carried: Int, sent_in_outage: Set<Int>, last_queue: Int? }

// Sends a run, which has to be confirmed.
fn send_over(line: Line, sample_count: Size) -> Outcome {
  var outcome: Outcome? = none
  with_receiver(() => {
    network = start_narrow_link(line)
    car = start_sender("car", survey(sample_count), via: network)
    expect car.wait_for_exit(8m) == 0

    record = record_of(run_of(car)) else panic("it was confirmed")
    var lost = Set.of(List.filled_by(sample_count / 50, number => number))
    for row in record.lines() {
      if row.strip_prefix("sample,")?.cut(',').0.to_float() is some(chainage) {
        _ = lost.swap_remove((chainage / 12.5).floor().to_int() else panic("it's in the run"))
      }
    }

    packets = network.printed().map(printed => {
      (number, queue) = printed.cut(' ')
      (number.to_int() else panic("a number"), queue?.to_int())
    })

    outcome = Outcome {
      lost,
      sent: packets.size,
      carried: packets.count(packet => packet.1 is some(queue) and queue < line.queue_size),
      sent_in_outage: Set.of(packets.filter(packet => packet.1 is none).map(packet => packet.0)),
      last_queue: packets.first_where(packet => packet.0 == sample_count / 50 - 1)?.1,
    }
  })

  outcome else panic("the scene has run")
}

fn expect_only_outage_lost(line: Line) {
  outcome = send_over(line, 360_000)
  expect outcome.lost.difference(outcome.sent_in_outage).is_empty()
  expect outcome.sent <= 10_000
  expect outcome.last_queue is some(0..=10)
}

test "a short outage on a narrow link costs no other samples, and the link clears" {
  set_time_limit(240s)
  expect_only_outage_lost(Line { outage_ms: (5000, 7000), has_jitter: each(false, true) })
}

test "a longer outage on a narrow link costs no others either, however far away the receiver is" {
  set_time_limit(240s)
  expect_only_outage_lost(Line { outage_ms: (5000, 10_000), delay_ms: each(300, 30) })
}

test "a link with room to spare has a long outage repaired, or the loss of a fifth of its datagrams" {
  set_time_limit(120s)
  wide = Line { kbit_per_second: none }
  line = each(Line { ..wide, outage_ms: (5000, 16_000) }, Line { ..wide, percent_lost: 20 })
  expect send_over(line, 60_000).lost.is_empty()
}

// The run needs just under 145 kbit/s, and lasts 20 s.
type Sufficient = Int where 146 <= it <= 300
type QueueSize = Int where 1 <= it <= 400
type DelayMs = Int where 0 <= it <= 600
type Ms = Int where 0 <= it <= 20_000

test "on any link that can carry the run, any outage costs only its own samples" (
  kbit_per_second: Sufficient,
  queue_size: QueueSize,
  delay_ms: DelayMs,
  outage_start: Ms,
  outage_length: Ms,
) {
  set_time_limit(240s)
  outage_ms = (outage_start, outage_start + outage_length)
  outcome = send_over(Line { kbit_per_second, queue_size, delay_ms, outage_ms }, 20_000)
  expect outcome.lost.size <= outcome.sent_in_outage.size

  // If the link has no room for a datagram to wait, a repair that can't wait may take the place of
  // a new packet.
  expect outcome.lost.difference(outcome.sent_in_outage).size <= if queue_size == 1 { 1 } else { 0 }

  // The link never has to carry a packet twice.
  expect outcome.carried == 400 - outcome.lost.size
}

type Jittery = Int where 155 <= it <= 300
type LongQueue = Int where 20 <= it <= 400

// Such a link may drop a new packet whenever it's full, however the repairs are timed.
test "on a link whose speed varies, any outage costs no more samples than its own" (
  kbit_per_second: Jittery,
  queue_size: LongQueue,
  delay_ms: DelayMs,
  outage_length: Ms,
  seed: u16,
) {
  set_time_limit(240s)
  outage_ms = (1000, 1000 + outage_length)
  line = Line { kbit_per_second, queue_size, delay_ms, outage_ms, has_jitter: true, seed }
  outcome = send_over(line, 40_000)
  expect outcome.lost.size <= outcome.sent_in_outage.size
  expect outcome.carried == 800 - outcome.lost.size
}
