// Rules 5 and 6: what an ordinary run's sender sends and says, with the test playing the receiver.
import io
import server/scenarios {
  CommandResult, checkpoint, main_host, run_command, set_disk_fault, wait, write_bytes,
}
import /share/examples
import /share/wire { Beat, Packet, Reply, Window }
import /src/rig/sender_alone { next_packet, start_alone, with_sender }

with scenarios

// Sends a reply, and returns the next packet.
fn answer(packet: Packet, reply: Reply) -> Packet? {
  wire.decode_packet(write_bytes("receiver", wire.encode_reply(packet.run, reply), 1s).bytes())
}

// Skips to the first packet that's sent after this many batches.
fn packet_after(batch_count: Int) -> Packet {
  loop {
    packet = next_packet() else panic("the sender has stopped")
    if packet.window.sent == batch_count { return packet }
  }
}

test "a packet is sent again if it's still in the buffer" {
  with_sender(examples.file(200), () => {
    _ = start_alone("--buffer 2")
    last = packet_after(4)
    repair = answer(last, :nack([1, 2, 9], none))
    expect repair
      == Packet { ..last, window: Window { oldest: 2, sent: 4 }, batch: examples.batch(200, 2) }
    expect next_packet() == Packet { ..last, batch: none, beat: 1 }
  })
}

test "requests don't delay the run" {
  with_sender(examples.file(500), () => {
    _ = start_alone()
    var packet = packet_after(1)
    start = checkpoint().at
    while packet.window.sent < 10 {
      wait(5ms)
      packet = answer(packet, :nack([0], none)) else panic("the sender has stopped")

      // Read on to the repair, so that no packet is seen later than it came.
      while packet.batch?.number != 0 { packet = next_packet() else panic("there was no repair") }
    }

    expect 450 <= checkpoint().at - start <= 460
  })
}

test "a sender that has fallen behind makes one repair for each new packet, and no more" {
  with_sender(examples.file(400), () => {
    _ = start_alone()
    fourth = packet_after(4)
    main_host().pause(500ms)
    var numbers: List<Int?> = [answer(fourth, :nack([0, 1, 2, 3], none))?.batch?.number]
    for _ in 0..6 { numbers.push(next_packet()?.batch?.number) }

    // The wait that was paused has timed out, so the request is read in the turn before packet 5.
    expect numbers == [4, 5, 0, 6, 1, 7, 2]
  })
}

test "a slow run has heartbeats between its packets" {
  with_sender(examples.file(100), () => {
    _ = start_alone("--rate 1")
    first = packet_after(1)
    for beat in 1..=20 {
      expect next_packet() == Packet { ..first, batch: none, beat: Beat(beat) }
    }
  })
}

test "every packet has the survey's fingerprint, even a heartbeat" {
  with_sender(examples.file(120), () => {
    _ = start_alone("--rate 100")
    for _ in 0..15 { expect next_packet()?.fingerprint == 0x5d13aa91145bcf75 }
  })
}

test "a sender that's waiting for its file still makes repairs, and gives up after a second" {
  with_sender(examples.file(10_000), () => {
    sender = start_alone()
    _ = packet_after(1)
    main_host().run_function(() => io.open_to_write("in.csv").resize(examples.file(5000).size))
    last = packet_after(100)
    expect answer(last, :nack([98], none))?.batch == examples.batch(10_000, 98)
    expect next_packet() == Packet { ..last, batch: none, beat: 1 }
    expect sender.wait_for_exit(800ms) is none
    expect sender.wait_for_exit(200ms) == 1
  })
}

test "a sender that has waited for its file goes on at its rate, and not in a burst" {
  with_sender(examples.file(10_000), () => {
    _ = start_alone()
    _ = packet_after(1)
    main_host().run_function(() => io.open_to_write("in.csv").resize(examples.file(5000).size))
    last = packet_after(100)
    for beat in 1..=5 {
      expect next_packet() == Packet { ..last, batch: none, beat: Beat(beat) }
    }

    main_host().run_function(() => io.open_to_write("in.csv").write_at(0, examples.file(10_000)))
    expect packet_after(101).batch == examples.batch(10_000, 100)
    start = checkpoint().at
    _ = packet_after(105)
    expect checkpoint().at - start == 200
  })
}

test "a long stretch of skipped rows isn't silence, and the run then goes on at its rate" {
  set_time_limit(120s)
  blind = List.filled_by(900, i => "1049.{(i + 1).zero_pad(3)},,{" ".repeat(2000)}\n").join("")
  with_sender(examples.file(300).replace("\n1050.000,", "\n{blind}1050.000,"), () => {
    _ = start_alone()
    first = packet_after(1)

    // Computing takes no simulated time, so a stalled disk stands in for millions of rows.
    set_disk_fault(:stalled("in.csv"))
    wait(2s)
    set_disk_fault(:ok)
    expect next_packet() == Packet { ..first, batch: none, beat: 1 }
    _ = packet_after(3)
    start = checkpoint().at
    _ = packet_after(6)
    expect checkpoint().at - start == 150
  })
}

test "the sender succeeds only when its record is confirmed" {
  with_sender(examples.file(120), () => {
    sender = start_alone("--name east")
    last = packet_after(3)
    _ = answer(Packet { ..last, run: "west" }, :recorded(120))
    expect sender.wait_for_exit(20s) is none
    _ = answer(last, :recorded(70))
    expect sender.wait_for_exit(1s) == 0
    expect sender.stdout().lines()[1..] == [
      "{last.run}: 70 of 120 samples were recorded",
      "{last.run}: 50 samples were lost; send them with --fill {last.run}",
    ]
  })
}

test "a run that lost nothing doesn't suggest a fill" {
  with_sender(examples.file(120), () => {
    sender = start_alone()
    last = packet_after(3)
    _ = answer(last, :recorded(120))
    expect sender.wait_for_exit(1s) == 0
    expect sender.stdout().lines()[1..] == ["{last.run}: 120 of 120 samples were recorded"]
  })
}

test "a sender that nobody answers gives up" {
  with_sender(examples.file(120), () => {
    outcome = run_command("in.csv --to 127.0.0.1:9001 --linger 2s")
    expect outcome.exit_code == 1 and outcome.stderr.contains("didn't confirm")
    expect outcome.stderr.ends_with("; try --fill {outcome.stdout.cut(':').0}\n")
  })
}

test "a sender that can't look up the receiver's name announces no run, and fails" {
  with_sender(examples.file(120), () => {
    // The simulated network knows every name, so each of the four tries is refused by hand.
    for _ in 0..4 { Udp.connect.answer_next(:refused(:no_such_host)) }

    expect run_command("in.csv --to nowhere.invalid:9000") == CommandResult {
      exit_code: 1,
      stdout: "",
      stderr: "sender: couldn't find a way to the receiver\n",
    }
  })
}

table CommandLines | arguments: Str                             | exit_code: Int {
  help             | "--help"                                   | 0
  short_help       | "-h"                                       | 0
  version          | "in.csv --to 127.0.0.1:9000 --version"     | 2
  completions      | "--completions bash"                       | 2
  nothing          | ""                                         | 2
  no_receiver      | "in.csv"                                   | 2
  bad_rate         | "in.csv --to 127.0.0.1:9000 --rate 0"      | 2
  help_as_name     | "in.csv --to 127.0.0.1:9000 --name --help" | 2
  missing_file     | "other.csv --to 127.0.0.1:9000"            | 2
}

test "of the command lines that send nothing, only a request for help succeeds" {
  line = each(CommandLines.all)
  with_sender(examples.file(120), () => {
    expect run_command(line.arguments).exit_code == line.exit_code
    expect next_packet() is none
  })
}

test "an option that's out of range is named, and nothing is sent" {
  option =
    each("--name {"a".repeat(41)}", "--name a.b", "--buffer 4097", "--buffer 0", "--max-spacing 0")
  with_sender(examples.file(4), () => {
    outcome = run_command("in.csv --to 127.0.0.1:9000 {option}")
    expect outcome.exit_code == 2 and outcome.stderr.starts_with("sender: {option.cut(' ').0}")
    expect next_packet() is none
  })
}

test "the samples are sent in order, at the rate that was asked for" {
  with_sender(examples.file(120), () => {
    _ = start_alone("--rate 1000")
    var times = List<Int>()
    for number in 0..3 {
      packet = next_packet() else panic("no packet")
      expect packet.plan == examples.plan(120) and packet.batch == examples.batch(120, number)
      times.push(checkpoint().at)
    }

    expect times.map(time => time - times[0]) == [0, 50, 100]
  })
}
