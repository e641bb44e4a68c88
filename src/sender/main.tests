// These tests run the real sender on a simulated network and clock, and play the receiver.
import io
import net
import server/scenarios {
  CommandResult, HostProcess, checkpoint, main_host, run_command, set_disk_fault, start_command,
  udp_listen_at, wait, write_bytes, write_file,
}
import /share/examples
import /share/wire { Answer, Page, Packet, Reply, Request, Window }

with scenarios

fn with_sender(file: Str, scene: fn()) {
  scenarios.run(main, autostart: false, files: [("in.csv", file)], () => {
    udp_listen_at("receiver", 9000)
    scene()
  })
}

fn start_sender(options: Str = "") -> HostProcess {
  start_command("in.csv --to 127.0.0.1:9000 {options}")
}

fn next_packet() -> Packet? { wire.decode_packet(write_bytes("receiver", [], 1s).bytes()) }

// Sends a reply, and returns the next packet.
fn answer(packet: Packet, reply: Reply) -> Packet? {
  wire.decode_packet(write_bytes("receiver", wire.encode_reply(packet.run, reply), 1s).bytes())
}

// Skips to the first packet that's sent after this many batches.
fn packet_after(batch_count: Int) -> Packet {
  loop {
    packet = next_packet() else panic("the sender has stopped")
    if packet.window.sent == batch_count { return packet }
  }
}

test "a packet is sent again if it's still in the buffer" {
  with_sender(examples.file(200), () => {
    _ = start_sender("--buffer 2")
    last = packet_after(4)
    repair = answer(last, :nack([1, 2, 9], none))
    expect repair
      == Packet { ..last, window: Window { oldest: 2, sent: 4 }, batch: examples.batch(200, 2) }
    expect next_packet() == Packet { ..last, batch: none, beat: 1 }
  })
}

test "requests don't delay the run" {
  with_sender(examples.file(500), () => {
    _ = start_sender()
    var packet = packet_after(1)
    start = checkpoint().at
    while packet.window.sent < 10 {
      wait(5ms)
      packet = answer(packet, :nack([0], none)) else panic("the sender has stopped")

      // Read on to the repair, so that no packet is seen later than it came.
      while packet.batch?.number != 0 { packet = next_packet() else panic("there was no repair") }
    }

    expect 450 <= checkpoint().at - start <= 460
  })
}

test "a sender that has fallen behind makes one repair for each new packet, and no more" {
  with_sender(examples.file(400), () => {
    _ = start_sender()
    fourth = packet_after(4)
    main_host().pause(500ms)
    var numbers: List<Int?> = [answer(fourth, :nack([0, 1, 2, 3], none))?.batch?.number]
    for _ in 0..6 { numbers.push(next_packet()?.batch?.number) }

    // The wait that was paused has timed out, so the request is read in the turn before packet 5.
    expect numbers == [4, 5, 0, 6, 1, 7, 2]
  })
}

test "a slow run has heartbeats between its packets" {
  with_sender(examples.file(100), () => {
    _ = start_sender("--rate 1")
    first = packet_after(1)
    for beat in 1..=20 {
      expect next_packet() == Packet { ..first, batch: none, beat: u32(beat) }
    }
  })
}

test "every packet has the survey's fingerprint, even a heartbeat" {
  with_sender(examples.file(120), () => {
    _ = start_sender("--rate 100")
    for _ in 0..15 { expect next_packet()?.fingerprint == 0x5d13aa91145bcf75 }
  })
}

test "a sender that's waiting for its file still makes repairs, and gives up after a second" {
  with_sender(examples.file(10_000), () => {
    sender = start_sender()
    _ = packet_after(1)
    main_host().run_function(() => io.open_to_write("in.csv").resize(examples.file(5000).size))
    last = packet_after(100)
    expect answer(last, :nack([98], none))?.batch == examples.batch(10_000, 98)
    expect next_packet() == Packet { ..last, batch: none, beat: 1 }
    expect sender.wait_for_exit(800ms) is none
    expect sender.wait_for_exit(200ms) == 1
  })
}

test "a sender that has waited for its file goes on at its rate, and not in a burst" {
  with_sender(examples.file(10_000), () => {
    _ = start_sender()
    _ = packet_after(1)
    main_host().run_function(() => io.open_to_write("in.csv").resize(examples.file(5000).size))
    last = packet_after(100)
    for beat in 1..=5 {
      expect next_packet() == Packet { ..last, batch: none, beat: u32(beat) }
    }

    main_host().run_function(() => io.open_to_write("in.csv").write_at(0, examples.file(10_000)))
    expect packet_after(101).batch == examples.batch(10_000, 100)
    start = checkpoint().at
    _ = packet_after(105)
    expect checkpoint().at - start == 200
  })
}

test "a long stretch of skipped rows isn't silence, and the run then goes on at its rate" {
  set_time_limit(120s)
  blind = List.filled_by(900, i => "1049.{(i + 1).zero_pad(3)},,{" ".repeat(2000)}\n").join("")
  with_sender(examples.file(300).replace("\n1050.000,", "\n{blind}1050.000,"), () => {
    _ = start_sender()
    first = packet_after(1)

    // Computing takes no simulated time, so a stalled disk stands in for millions of rows.
    set_disk_fault(:stalled("in.csv"))
    wait(2s)
    set_disk_fault(:ok)
    expect next_packet() == Packet { ..first, batch: none, beat: 1 }
    _ = packet_after(3)
    start = checkpoint().at
    _ = packet_after(6)
    expect checkpoint().at - start == 150
  })
}

test "the sender succeeds only when its record is confirmed" {
  with_sender(examples.file(120), () => {
    sender = start_sender("--name east")
    last = packet_after(3)
    _ = answer(Packet { ..last, run: "west" }, :recorded(120))
    expect sender.wait_for_exit(20s) is none
    _ = answer(last, :recorded(70))
    expect sender.wait_for_exit(1s) == 0
    expect sender.stdout().lines()[1..] == [
      "{last.run}: 70 of 120 samples were recorded",
      "{last.run}: 50 samples were lost; send them with --fill {last.run}",
    ]
  })
}

test "a run that lost nothing doesn't suggest a fill" {
  with_sender(examples.file(120), () => {
    sender = start_sender()
    last = packet_after(3)
    _ = answer(last, :recorded(120))
    expect sender.wait_for_exit(1s) == 0
    expect sender.stdout().lines()[1..] == ["{last.run}: 120 of 120 samples were recorded"]
  })
}

test "a sender that nobody answers gives up" {
  with_sender(examples.file(120), () => {
    outcome = run_command("in.csv --to 127.0.0.1:9001 --linger 2s")
    expect outcome.exit_code == 1 and outcome.stderr.contains("didn't confirm")
    expect outcome.stderr.ends_with("; try --fill {outcome.stdout.cut(':').0}\n")
  })
}

test "a sender that can't look up the receiver's name announces no run, and fails" {
  with_sender(examples.file(120), () => {
    // The simulated network knows every name, so each of the four tries is refused by hand.
    for _ in 0..4 { Udp.connect.answer_next(:refused(:no_such_host)) }

    expect run_command("in.csv --to nowhere.invalid:9000") == CommandResult {
      exit_code: 1,
      stdout: "",
      stderr: "sender: couldn't find a way to the receiver\n",
    }
  })
}

table CommandLines | arguments: Str                             | exit_code: Int {
  help             | "--help"                                   | 0
  short_help       | "-h"                                       | 0
  version          | "in.csv --to 127.0.0.1:9000 --version"     | 2
  completions      | "--completions bash"                       | 2
  nothing          | ""                                         | 2
  no_receiver      | "in.csv"                                   | 2
  bad_rate         | "in.csv --to 127.0.0.1:9000 --rate 0"      | 2
  help_as_name     | "in.csv --to 127.0.0.1:9000 --name --help" | 2
  missing_file     | "other.csv --to 127.0.0.1:9000"            | 2
}

test "of the command lines that send nothing, only a request for help succeeds" {
  line = each(CommandLines.all)
  with_sender(examples.file(120), () => {
    expect run_command(line.arguments).exit_code == line.exit_code
    expect next_packet() is none
  })
}

test "the samples are sent in order, at the rate that was asked for" {
  with_sender(examples.file(120), () => {
    _ = start_sender("--rate 1000")
    var times = List<Int>()
    for number in 0..3 {
      packet = next_packet() else panic("no packet")
      expect packet.plan == examples.plan(120) and packet.batch == examples.batch(120, number)
      times.push(checkpoint().at)
    }

    expect times.map(time => time - times[0]) == [0, 50, 100]
  })
}

test "a file may have other columns, and run toward lower chainages" {
  with_sender(
    "\u{feff}cant_mm,note,chainage_m,gauge_mm\r\n-2.5,\"a,b\",0.25,1435\r\n\r\n0,, -0.5 ,1436",
    () => {
      _ = start_sender()
      expect next_packet()?.batch?.samples == [
        track.Sample { chainage: 0.25, gauge: 1435, cant: -2.5 },
        track.Sample { chainage: -0.5, gauge: 1436, cant: 0 },
      ]
    },
  )
}

table BadRows   | rows: Str               | message: Str {
  no_samples    | ""                      | "the file has no samples"
  stands_still  | "1,0,0\n1,0,0\n"        | "line 3: chainage has to keep"
  turns_back    | "1,0,0\n3,0,0\n2,0,0\n" | "line 4: chainage has to keep"
  turns_forward | "3,0,0\n1,0,0\n2,0,0\n" | "line 4: chainage has to keep"
  short_row     | "1,0,0\n2,0\n"          | "line 3"
  no_reading    | "1,,0\n"                | "the file has no samples"
  no_readings   | "0,,2\n1,1435,NaN\n"    | "the file has no samples"
  bad_reading   | "1,x,0\n"               | "gauge_mm"
  bad_gauge     | "1,x,\n"                | "gauge_mm"
  bad_cant      | "1,NaN,1000001\n"       | "cant_mm"
  skips_back    | "1,,0\n3,,0\n2,0,0\n"   | "line 4: chainage has to keep"
  too_precise   | "1.0001,0,0\n"          | "chainage_m"
  too_large     | "1,0,1000001\n"         | "cant_mm"
  open_quote    | "1,0,\"0\n"             | "line 2"
}

test "a bad file is refused before anything is sent" {
  bad = each(BadRows.all)
  with_sender("chainage_m,gauge_mm,cant_mm\n{bad.rows}", () => {
    outcome = run_command("in.csv --to 127.0.0.1:9000")
    expect outcome.exit_code == 2 and outcome.stderr.contains(bad.message)
    expect next_packet() is none
  })
}

test "a bad row isn't taken for one with no reading" {
  row = each("2,n/a,2", "2,inf,2", "2,-NaN,2", "2,,x", ",1435,2", "NaN,,", ",,", "2,", "0,,2")
  with_sender("chainage_m,gauge_mm,cant_mm\n0,1435,2\n{row}\n5,1435,2\n", () => {
    outcome = run_command("in.csv --to 127.0.0.1:9000")
    expect outcome.exit_code == 2 and outcome.stdout == "" and outcome.stderr.contains("line 3")
    expect next_packet() is none
  })
}

fn file_with_notes(notes: [Str]) -> Text {
  rows = ["0,1435,2", "0.25,1435,2", "0.5,1470,2", "0.75,1435,2"]
  lines = List.filled_by(notes.size, at => "\n{rows[at]},{notes[at]}")
  "chainage_m,gauge_mm,cant_mm,note{lines.join("")}"
}

fn expect_line_break(line: Int, options: Str = "") {
  expect run_command("in.csv --to 127.0.0.1:9000 {options}") == CommandResult {
    exit_code: 2,
    stdout: "",
    stderr: "sender: line {line}: a quoted cell has a line break, but each row has to be one line\n",
  }

  expect write_bytes("receiver", [], 1s).bytes().is_empty()
}

test "ditto marks, or a note of two lines, have the file refused" {
  notes = each<List<Str>>(["wet", `"`, `"`, ""], ["wet", "\"wet\nrail\"", "", ""])
  with_sender(file_with_notes(notes) + "\n", () => expect_line_break(3, each("", "--fill east")))
}

test "quotes that are written as CSV has them hide no row" {
  file = file_with_notes([`"wet, 2"" deep"`, `""""`, `""""`, ""]) + each("", "\n")
  with_sender(file, () => {
    _ = start_sender()
    samples = next_packet()?.batch?.samples else []
    expect samples.map(one => "{one.chainage},{one.gauge}")
      == ["0.000,1435.000", "0.250,1435.000", "0.500,1470.000", "0.750,1435.000"]
  })
}

test "a column that's missing isn't taken for an empty one" {
  (header, missing) = each(("chainage_m,gauge_mm", "cant_mm"), ("gauge_mm,cant_mm", "chainage_m"))
  with_sender("{header}\n0,\n", () => {
    outcome = run_command("in.csv --to 127.0.0.1:9000")
    expect outcome.exit_code == 2
    expect outcome.stderr == "sender: \"{missing}: there's no column with this name, on line 2\"\n"
  })
}

// ## Fills

// Sends an answer if there is one, and returns the fill's next request.
fn next_request(given: Answer? = none) -> Request? {
  datagram: List<u8> = if given is some(sent) { wire.encode_answer("east", sent) } else { [] }
  wire.decode_fill(write_bytes("receiver", datagram, 1s).bytes())?.request
}

fn page_lacking(numbers: [Int], first: track.PacketNumber = 0) -> Answer {
  :page(Page { first, is_stored: List.filled_by(2048, at => not numbers.has(first + at)) })
}

fn samples_of(number: track.PacketNumber) -> Request { :samples(examples.batch(220, number)) }

// Starts a fill of 220 samples, and takes it as far as its first question.
fn begin_fill(options: Str = "") -> HostProcess {
  sender = start_sender("--fill east {options}")
  expect next_request() == :begin
  expect next_request(:accepted(70)) == :question(0)
  sender
}

test "a fill sends what's lacking at its rate, and then what was lost, whatever its buffer" {
  with_sender(examples.file(220), () => {
    sender = begin_fill("--buffer 1")
    expect sender.stdout() == "east: filling 150 of 220 samples\n"
    expect next_request(page_lacking([0, 1, 3])) == samples_of(0)
    start = checkpoint().at
    expect next_request() == samples_of(1) and next_request() == samples_of(3)
    expect checkpoint().at - start == 100

    // A question that isn't answered is asked again, and the answer to another doesn't count.
    expect next_request() == :question(0)
    expect next_request(page_lacking([], first: 1)) == :question(0)
    expect next_request(page_lacking([1])) == samples_of(1)
    expect next_request() == :question(1)
  })
}

test "a fill succeeds only when the record is confirmed with every sample" {
  with_sender(examples.file(220), () => {
    sender = begin_fill("--linger 5s")
    expect next_request(page_lacking([])) == :heartbeat
    expect next_request(:recorded(170)) == :heartbeat
    expect next_request(:accepted(220)) == :heartbeat
    if each(true, false) {
      _ = next_request(:recorded(220))
      expect sender.exit_code() == 0
      expect sender.stdout().ends_with("east: 220 of 220 samples were recorded\n")
    } else {
      expect sender.wait_for_exit(5s) == 1
      expect sender.stderr() == "sender: the receiver didn't confirm the run's record\n"
    }
  })
}

test "a late answer to an earlier fill isn't taken for this one's" {
  with_sender(examples.file(220), () => {
    _ = start_sender("--fill east")
    first = wire.decode_fill(write_bytes("receiver", [], 1s).bytes()) else panic("a fill begins")
    for (id, next) in [(first.id ^ 0x8000_0001, Request.begin), (first.id, Request.question(0))] {
      sent = write_bytes("receiver", wire.encode_answer("east", :recorded(220), id), 1s)
      expect wire.decode_fill(sent.bytes())?.request == next
    }
  })
}

test "a fill that's slower than --linger goes on for as long as it's answered" {
  with_sender(examples.file(220), () => {
    sender = begin_fill("--rate 1 --linger 2s")
    expect next_request(page_lacking([1, 2])) == samples_of(1)
    for _ in 0..50 { expect next_request(:accepted(120)) == :heartbeat }

    expect sender.wait_for_exit(1900ms) is none
    expect sender.wait_for_exit(200ms) == 1
    expect sender.stderr() == "sender: the receiver didn't answer\n"
  })
}

// Answers a fill's questions and heartbeats, but none of its batches, until it has sent this many.
fn ignore_batches(count: Int, lacking: [Int], stored: u32) {
  var seen = 0, given: Answer? = none
  while seen < count {
    given = match next_request(given) else panic("the fill has stopped") {
      :samples(_) => {
        seen += 1
        none
      }
      :question(first) => page_lacking(lacking, first)
      :begin | :heartbeat => :accepted(stored)
    }
  }
}

test "a fill only gives up if the answer to its last question shows no gain" {
  with_sender(examples.file(220), () => {
    sender = begin_fill("--linger 500ms")
    ignore_batches(20, lacking: [0, 1, 3], stored: 70)
    expect next_request() == :question(0)
    if each(true, false) {
      // A gain gives it another 20 packets, and a late answer with a lower count changes nothing.
      ignore_batches(20, lacking: [0, 1], stored: 70)
      expect next_request() == :question(0)
      expect next_request(page_lacking([0, 1])) is none
    } else {
      expect next_request(page_lacking([0, 1, 3])) is none
    }

    expect sender.exit_code() == 1 and sender.stderr() == "sender: the fill is getting nowhere\n"
  })
}

test "a fill that had no effect still succeeds if another has completed the run" {
  with_sender(examples.file(220), () => {
    sender = begin_fill("--linger 500ms")
    ignore_batches(20, lacking: [0, 1, 3], stored: 220)
    expect next_request() == :question(0)
    expect next_request(page_lacking([])) == :heartbeat
    _ = next_request(:recorded(220))
    expect sender.exit_code() == 0
  })
}

test "a fill that has begun isn't stopped by a late word that the run is still being sent" {
  with_sender(examples.file(220), () => {
    _ = begin_fill()
    expect next_request(:refused(:still_being_sent)) == :question(0)
    expect next_request(page_lacking([4])) == samples_of(4)
  })
}

test "a fill only minds a change to a packet that it has to send, and allows a rewrite its second" {
  with_sender(examples.file(220), () => {
    _ = begin_fill()
    main_host().run_function(() => io.open_to_write("in.csv").resize(0))
    expect next_request(page_lacking([3])) == :heartbeat
    for _ in 0..8 { expect next_request() == :heartbeat }

    changed = examples.file(220).replace("1435.007", "1470.000")
    main_host().run_function(() => io.open_to_write("in.csv").write_at(0, changed))
    expect next_request() == samples_of(3)
  })
}

table BadFills | arguments: Str                       | message: Str {
  with_name    | "in.csv --fill east --name run"      | "--name can't be given with --fill"
  with_spacing | "in.csv --fill east --max-spacing 1" | "--max-spacing can't be given with --fill"
  path_as_name | "in.csv --fill ../east"              | "--fill must be a run's name"
  empty_name   | "in.csv --fill="                     | "--fill must be a run's name"
  no_file      | "other.csv --fill east"              | "no such file"
  bad_file     | "bad.csv --fill east"                | "the file has no samples"
}

test "a fill with a bad option or file sends nothing" {
  bad = each(BadFills.all)
  with_sender(examples.file(220), () => {
    write_file("bad.csv", "chainage_m,gauge_mm,cant_mm\n")
    outcome = run_command("{bad.arguments} --to 127.0.0.1:9000")
    expect outcome.exit_code == 2 and outcome.stderr.contains(bad.message)
    expect write_bytes("receiver", [], 1s).bytes().is_empty()
  })
}

test "a fill takes any name that a run can have, even one that looks like an option" {
  with_sender(examples.file(220), () => {
    _ = start_sender("--fill -east-0123")
    expect wire.decode_fill(write_bytes("receiver", [], 1s).bytes())?.run == "-east-0123"
  })
}
