// These tests run the real receiver on a simulated network, disk and clock, and play the sender.
import server/scenarios {
  DiskFault, becomes_true, checkpoint, main_host, move_clock, power_loss, send_sigterm,
  set_disk_fault, start, udp_connect_to, wait, write_bytes,
}
import /share/examples
import /share/wire { Fill, Packet }
import ./rig/by_hand { ask, flood_socket, gapped_from, nack, send, send_gapped_run }
import ./rig/scenes { record_of, stretches_of, with_receiver }

with scenarios

test "runs whose long names differ only at the end each have their own record" {
  with_receiver(() => {
    for count in [2, 3] {
      _ = send(Packet { ..examples.packet(count, 0), run: "{"a".repeat(63)}{count}" })
    }

    expect stretches_of("{"a".repeat(63)}2") == ["measured,1000.000,1001.000,,,"]
    expect stretches_of("{"a".repeat(63)}3") == ["measured,1000.000,1002.000,,,"]
  })
}

test "a packet that left the sender's buffer is uninspected, unless it was only delayed" {
  with_receiver(() => {
    _ = send(examples.packet(120, 0))
    expect send(examples.packet(120, 2, oldest: 2)) is none
    expect stretches_of("east") == [
      "measured,1000.000,1049.000,,,",
      "uninspected,1049.000,1100.000,,,lost: left the sender's buffer",
      "measured,1100.000,1119.000,,,",
    ]

    expect send(examples.packet(120, 1)) is none
    expect stretches_of("east") == ["measured,1000.000,1119.000,,,"]
  })
}

test "a record has every stored sample, even if they take several turns to read" {
  with_receiver(() => {
    // Two packets in three arrive, which is one more than a turn reads.
    for number in 0..151 {
      if number % 3 != 1 { _ = send(examples.packet(7550, number, oldest: number)) }
    }

    expect send(examples.heartbeat(7550, 150, 151)) == :recorded(5050)
    record = record_of("east") else panic("it was confirmed")
    samples = record.lines().filter(line => line.starts_with("sample,"))
    expect samples.size == 5050 and samples.last() == "sample,8549.000,,1442.549,-7.549,"
  })
}

test "the end of a run is uninspected once its sender has been silent for ten seconds" {
  with_receiver(() => {
    _ = send(examples.packet(120, 0))
    wait(9500ms)
    expect stretches_of("east").is_empty()
    wait(1500ms)
    expect stretches_of("east") == [
      "measured,1000.000,1049.000,,,",
      "uninspected,1049.000,1119.000,,,lost: the sender went silent",
    ]
  })
}

test "--silence sets how long a silent sender is waited for" {
  with_receiver(options: ["--silence", "1m"], () => {
    _ = send(examples.packet(120, 0))
    wait(59s)
    expect stretches_of("east").is_empty()
    wait(2s)
    expect stretches_of("east").size == 2
  })
}

test "one heartbeat is enough for a record of the whole run" {
  with_receiver(() => {
    _ = send(examples.heartbeat(120, 0, 1))
    wait(11s)
    expect stretches_of("east") == ["uninspected,1000.000,1119.000,,,lost: the sender went silent"]
  })
}

test "a gap that's still in the buffer is never given up on while the sender is heard" {
  with_receiver(() => {
    _ = send(examples.packet(120, 0))
    _ = send(examples.packet(120, 2))
    for _ in 0..4 {
      wait(9s)
      move_clock(1h)
      expect send(examples.heartbeat(120, 1, 3)) == nack([1], sent: 3)
    }

    expect stretches_of("east").is_empty()
  })
}

test "the receiver's own trouble doesn't count as the sender's silence" {
  with_receiver(() => {
    _ = send(examples.packet(120, 0))
    is_paused = each(true, false)
    if is_paused { main_host().pause(15s) } else { set_disk_fault(:full) }
    for sent in [1, 2, 3, 3, 3] {
      _ = send(examples.heartbeat(120, 0, sent))
      wait(3s)
    }

    if not is_paused { set_disk_fault(:ok) }
    wait(5s)
    expect stretches_of("east").is_empty()
  })
}

// A busy car soon fills a stalled receiver's socket, and then all that the others send is dropped.
test "a stall doesn't count as silence, even if nothing that was sent during it is left to read" {
  with_receiver(() => {
    _ = send(examples.packet(120, 0))
    main_host().pause(15s)
    wait(15s + 9s)
    expect stretches_of("east").is_empty()
    wait(2s)
    expect stretches_of("east").size == 2
  })
}

test "a slow disk doesn't add up to silence, though a busy car fills the socket during each save" {
  with_receiver(options: ["--silence", "1s"], () => {
    _ = send(examples.packet(120, 0))
    set_disk_fault(:slow(400ms))
    for _ in 0..40 {
      flood_socket()
      _ = send(examples.heartbeat(120, 0, 1))
    }

    set_disk_fault(:ok)
    for _ in 0..40 { _ = send(examples.heartbeat(120, 0, 1)) }

    expect stretches_of("east") == []
  })
}

type StallMs = Int where 200 <= it <= 5000
data Stall { is_disk: Bool, ms: StallMs, is_junk: Bool }

fn Stall.begin(self) {
  if not @is_disk { return main_host().pause(Duration.from_ms(@ms)) }
  set_disk_fault(:slow(Duration.from_ms(@ms)))
  _ = send(Packet { ..examples.heartbeat(120, 0, 0), run: "saved-at-{checkpoint().at}" })
  set_disk_fault(:ok)
}

test "no series of stalls ends the run of a sender whose packets a full socket has dropped" (
  stalls: [Stall; 6],
) {
  set_time_limit(120s)
  with_receiver(options: ["--silence", "1s"], () => {
    _ = send(examples.packet(120, 0))
    for stall in stalls {
      end = checkpoint().at + stall.ms
      stall.begin()
      flood_socket(stall.is_junk)
      while checkpoint().at < end - 100 { _ = send(examples.heartbeat(120, 0, 1)) }

      wait(Duration.from_ms(end + 10 - checkpoint().at))
    }

    wait(300ms)
    expect stretches_of("east") == []

    // Now the sender really is silent.
    wait(1s)
    expect stretches_of("east").size == 2
  })
}

test "a sender that comes back after its silence carries on with its run" {
  with_receiver(() => {
    _ = send(examples.packet(170, 0))
    wait(11s)
    expect stretches_of("east").size == 2
    expect send(examples.packet(170, 3, oldest: 2)) == nack([2], sent: 4)
    _ = send(examples.packet(170, 2))
    expect stretches_of("east") == [
      "measured,1000.000,1049.000,,,",
      "uninspected,1049.000,1100.000,,,lost: left the sender's buffer",
      "measured,1100.000,1169.000,,,",
    ]
  })
}

test "a sender that comes back too late has its record's reason put right" {
  with_receiver(() => {
    _ = send(examples.packet(120, 1))
    _ = send(examples.packet(120, 2))
    wait(11s)
    expect stretches_of("east")[0] == "uninspected,1000.000,1050.000,,,lost: the sender went silent"
    expect send(examples.heartbeat(120, 1, 3)) is none
    expect stretches_of("east")[0]
      == "uninspected,1000.000,1050.000,,,lost: left the sender's buffer"
  })
}

test "a run that was open at a power cut still gets its record" {
  with_receiver(() => {
    _ = send(examples.packet(120, 1))
    power_loss()
    wait(1m)
    start([])
    wait(9s)
    expect stretches_of("east").is_empty()
    wait(2s)
    expect stretches_of("east") == [
      "uninspected,1000.000,1050.000,,,lost: the sender went silent",
      "measured,1050.000,1099.000,,,",
      "uninspected,1099.000,1119.000,,,lost: the sender went silent",
    ]
  })
}

test "a gap is asked for until it's filled, or the sender's buffer has moved past it" {
  with_receiver(() => {
    expect send(examples.packet(500, 0)) is none
    expect send(examples.packet(500, 4)) == nack([1, 2, 3], sent: 5)
    wait(1s)
    expect send(examples.packet(500, 2)) == nack([1, 3], sent: 3)
    wait(1s)
    expect send(examples.packet(500, 5, oldest: 2)) == nack([3], sent: 6)
    wait(1s)
    expect send(examples.packet(500, 3)) is none
  })
}

test "a heartbeat shows that the last packets were lost" {
  with_receiver(() => {
    expect send(examples.packet(120, 0)) is none
    expect send(examples.heartbeat(120, 0, 3)) == nack([1, 2], sent: 3)
  })
}

test "a request says which heartbeat it was made after" {
  with_receiver(() => {
    heartbeat = Packet { ..examples.fillable(examples.heartbeat(120, 0, 2)), beat: 9 }
    expect send(heartbeat) == nack([0, 1], sent: 2, beat: 9)
  })
}

test "packets that are saved together are each answered at their own car's latest address" {
  with_receiver(() => {
    for address in ["moved", "other"] { udp_connect_to(address, 8090) }

    main_host().pause(1s)
    _ = send(examples.packet(200, 0))
    _ = send(examples.packet(200, 2), from: "moved")
    _ = send(Packet { ..examples.packet(200, 3), run: "west" }, from: "other")
    wait(1s)

    expect wire.decode_reply("east", write_bytes("moved", [], 50ms).bytes()) == nack([1], sent: 3)
    expect wire.decode_reply("west", write_bytes("other", [], 50ms).bytes())
      == nack([0, 1, 2], sent: 4)
    expect write_bytes("car", [], 50ms).bytes().is_empty()
  })
}

test "a datagram that isn't a packet gets no reply" {
  with_receiver(() => expect write_bytes("car", "hello", 1s).bytes().is_empty())
}

test "a shutdown doesn't wait for a run to end" {
  with_receiver(() => {
    _ = send(examples.packet(120, 0))
    since = checkpoint()
    send_sigterm()
    expect since.exit_codes() == [0] and checkpoint().at - since.at < 1000
  })
}

test "the receiver outlasts a failing disk, and then asks for what it couldn't save" {
  with_receiver(() => {
    since = checkpoint()
    _ = send(examples.packet(120, 0))
    set_disk_fault(each(DiskFault.error, DiskFault.full))
    for _ in 0..6 {
      _ = send(examples.packet(120, 1))
      wait(1s)
    }

    set_disk_fault(:ok)
    expect becomes_true(1m, () => send(examples.heartbeat(120, 0, 3)) is some(:nack(_, _)))
    for number in 1..3 { _ = send(examples.packet(120, number)) }

    expect stretches_of("east") == ["measured,1000.000,1119.000,,,"]
    expect since.exit_codes().is_empty()
  })
}

// ## Fills

test "what a fill sent is recorded once it has been silent, whatever is refused meanwhile" {
  with_receiver(() => {
    send_gapped_run()
    _ = ask(examples.fill_with(220, 1))
    wait(9s)
    _ = ask(examples.fill(:heartbeat))
    wait(9s)
    expect ask(Fill { ..examples.fill(:begin), fingerprint: 8 }) == :refused(:other_survey)
    expect stretches_of("east") == gapped_from(1049)
    wait(2s)
    expect stretches_of("east") == gapped_from(1099)
  })
}

test "what a fill sent before a power cut still gets into the record" {
  with_receiver(() => {
    send_gapped_run()
    _ = ask(examples.fill_with(220, 1))
    power_loss()
    start([])
    wait(11s)
    expect stretches_of("east") == gapped_from(1099)
  })
}

test "no fill makes the receiver wait longer for a run's first sender" {
  with_receiver(() => {
    _ = send(examples.fillable(examples.packet(220, 0)))
    wait(9s)
    expect ask(examples.fill(:begin)) == :refused(:still_being_sent)
    expect ask(examples.fill(:heartbeat)) == :accepted(50)
    wait(2s)
    expect stretches_of("east").size == 2
    expect ask(examples.fill(:begin)) == :accepted(50)
  })
}

test "fills of one run that are saved together each get their own answer" {
  with_receiver(() => {
    send_gapped_run()
    for address in ["right", "wrong"] { udp_connect_to(address, 8090) }

    main_host().pause(1s)
    _ = ask(examples.fill_with(220, 1), from: "right")
    _ = ask(Fill { ..examples.fill_with(220, 2), fingerprint: 8 }, from: "wrong")
    wait(1s)
    expect wire.decode_answer("east", write_bytes("right", [], 50ms).bytes()) == :accepted(120)
    expect wire.decode_answer("east", write_bytes("wrong", [], 50ms).bytes())
      == :refused(:other_survey)
  })
}
