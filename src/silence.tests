// Rule 3: the receiver only gives up on a sender that has been silent for too long.
import server/scenarios { becomes_true, checkpoint, main_host, move_clock, set_disk_fault, wait }
import /share/examples
import /share/track { PacketNumber, Plan, SampleCount }
import /share/wire { Batch, Fill, Packet }
import ./rig/by_hand { ask, flood_socket, gapped_from, nack, send, send_gapped_run }
import ./rig/scenes { record_of, stretches_of, with_receiver }
import ./rig/surveys { dead_record, sample }

with scenarios

test "the end of a run is uninspected once its sender has been silent for ten seconds" {
  with_receiver(() => {
    _ = send(examples.packet(120, 0))
    wait(9500ms)
    expect stretches_of("east").is_empty()
    wait(1500ms)
    expect stretches_of("east") == [
      "measured,1000.000,1049.000,,,",
      "uninspected,1049.000,1119.000,,,lost: the sender went silent",
    ]
  })
}

test "--silence sets how long a silent sender is waited for" {
  with_receiver(options: ["--silence", "1m"], () => {
    _ = send(examples.packet(120, 0))
    wait(59s)
    expect stretches_of("east").is_empty()
    wait(2s)
    expect stretches_of("east").size == 2
  })
}

test "a gap that's still in the buffer is never given up on while the sender is heard" {
  with_receiver(() => {
    _ = send(examples.packet(120, 0))
    _ = send(examples.packet(120, 2))
    for _ in 0..4 {
      wait(9s)
      move_clock(1h)
      expect send(examples.heartbeat(120, 1, 3)) == nack([1], sent: 3)
    }

    expect stretches_of("east").is_empty()
  })
}

test "a sender that comes back after its silence carries on with its run" {
  with_receiver(() => {
    _ = send(examples.packet(170, 0))
    wait(11s)
    expect stretches_of("east").size == 2
    expect send(examples.packet(170, 3, oldest: 2)) == nack([2], sent: 4)
    _ = send(examples.packet(170, 2))
    expect stretches_of("east") == [
      "measured,1000.000,1049.000,,,",
      "uninspected,1049.000,1100.000,,,lost: left the sender's buffer",
      "measured,1100.000,1169.000,,,",
    ]
  })
}

test "a sender that comes back too late has its record's reason put right" {
  with_receiver(() => {
    _ = send(examples.packet(120, 1))
    _ = send(examples.packet(120, 2))
    wait(11s)
    expect stretches_of("east")[0] == "uninspected,1000.000,1050.000,,,lost: the sender went silent"
    expect send(examples.heartbeat(120, 1, 3)) is none
    expect stretches_of("east")[0]
      == "uninspected,1000.000,1050.000,,,lost: left the sender's buffer"
  })
}

// A packet of a run "east" that has this many of the survey's samples.
fn survey_packet(sample_count: SampleCount, number: PacketNumber) -> Packet {
  Packet {
    ..examples.packet(sample_count, number),
    plan: Plan { start: 0, end: sample(sample_count - 1).chainage, sample_count, max_spacing: 1 },
    batch: Batch { number, samples: List.filled_by(50, at => sample(number * 50 + at)) },
  }
}

test "a refused packet ends its sender's silence, and is logged only every 5 s" {
  with_receiver(options: ["--silence", "1s"], () => {
    since = checkpoint()
    _ = send(survey_packet(120, 0))
    for _ in 0..70 {
      _ = send(survey_packet(121, 1))  // This waits 50 ms for a reply.
      wait(50ms)
    }

    refusal = `"east": refused a packet, because its plan isn't the one that the run began with`
    expect since.log_lines().count(line => line.contains(refusal)) == 2
    expect record_of("east") is none
    wait(2s)
    expect record_of("east") == dead_record(before_gap: 50, sample_count: 120)
  })
}

// ## The receiver's own stalls

test "the receiver's own trouble doesn't count as the sender's silence" {
  with_receiver(() => {
    _ = send(examples.packet(120, 0))
    is_paused = each(true, false)
    if is_paused { main_host().pause(15s) } else { set_disk_fault(:full) }
    for sent in [1, 2, 3, 3, 3] {
      _ = send(examples.heartbeat(120, 0, sent))
      wait(3s)
    }

    if not is_paused { set_disk_fault(:ok) }
    wait(5s)
    expect stretches_of("east").is_empty()
  })
}

// A busy car soon fills a stalled receiver's socket, and then all that the others send is dropped.
test "a stall doesn't count as silence, even if nothing that was sent during it is left to read" {
  with_receiver(() => {
    _ = send(examples.packet(120, 0))
    main_host().pause(15s)
    wait(15s + 9s)
    expect stretches_of("east").is_empty()
    wait(2s)
    expect stretches_of("east").size == 2
  })
}

test "a slow disk doesn't add up to silence, though a busy car fills the socket during each save" {
  with_receiver(options: ["--silence", "1s"], () => {
    _ = send(examples.packet(120, 0))
    set_disk_fault(:slow(400ms))
    for _ in 0..40 {
      flood_socket()
      _ = send(examples.heartbeat(120, 0, 1))
    }

    set_disk_fault(:ok)
    for _ in 0..40 { _ = send(examples.heartbeat(120, 0, 1)) }

    expect stretches_of("east") == []
  })
}

type StallMs = Int where 200 <= it <= 5000
data Stall { is_disk: Bool, ms: StallMs, is_junk: Bool }

fn Stall.begin(self) {
  if not @is_disk { return main_host().pause(Duration.from_ms(@ms)) }
  set_disk_fault(:slow(Duration.from_ms(@ms)))
  _ = send(Packet { ..examples.heartbeat(120, 0, 0), run: "saved-at-{checkpoint().at}" })
  set_disk_fault(:ok)
}

test "no series of stalls ends the run of a sender whose packets a full socket has dropped" (
  stalls: [Stall; 6],
) {
  set_time_limit(120s)
  with_receiver(options: ["--silence", "1s"], () => {
    _ = send(examples.packet(120, 0))
    for stall in stalls {
      end = checkpoint().at + stall.ms
      stall.begin()
      flood_socket(stall.is_junk)
      while checkpoint().at < end - 100 { _ = send(examples.heartbeat(120, 0, 1)) }

      wait(Duration.from_ms(end + 10 - checkpoint().at))
    }

    wait(300ms)
    expect stretches_of("east") == []

    // Now the sender really is silent.
    wait(1s)
    expect stretches_of("east").size == 2
  })
}

// ## Fills

test "a fill isn't silent while what it sends can't be saved" {
  with_receiver(options: ["--silence", "2s"], () => {
    send_gapped_run()
    _ = ask(examples.fill_with(220, 1))
    set_disk_fault(:full)
    for _ in 0..20 {
      _ = ask(examples.fill_with(220, 2))
      wait(250ms)
    }

    set_disk_fault(:ok)
    expect becomes_true(1m, () => ask(examples.fill(:heartbeat)) is not none)
    wait(1500ms)
    expect stretches_of("east") == gapped_from(1049)
    wait(1s)
    expect stretches_of("east") != gapped_from(1049)
  })
}

test "what a fill sent is recorded once it has been silent, whatever is refused meanwhile" {
  with_receiver(() => {
    send_gapped_run()
    _ = ask(examples.fill_with(220, 1))
    wait(9s)
    _ = ask(examples.fill(:heartbeat))
    wait(9s)
    expect ask(Fill { ..examples.fill(:begin), fingerprint: 8 }) == :refused(:other_survey)
    expect stretches_of("east") == gapped_from(1049)
    wait(2s)
    expect stretches_of("east") == gapped_from(1099)
  })
}

test "no fill makes the receiver wait longer for a run's first sender" {
  with_receiver(() => {
    _ = send(examples.fillable(examples.packet(220, 0)))
    wait(9s)
    expect ask(examples.fill(:begin)) == :refused(:still_being_sent)
    expect ask(examples.fill(:heartbeat)) == :accepted(50)
    wait(2s)
    expect stretches_of("east").size == 2
    expect ask(examples.fill(:begin)) == :accepted(50)
  })
}
