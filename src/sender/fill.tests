// What a fill sends and when it stops, with the test playing the receiver.
import io
import server/scenarios { HostProcess, checkpoint, main_host, run_command, write_bytes, write_file }
import /share/examples
import /share/track { PacketNumber }
import /share/wire { Answer, Page, Request }
import /src/rig/sender_alone { start_alone, with_sender }

with scenarios

// Sends an answer if there is one, and returns the fill's next request.
fn next_request(given: Answer? = none) -> Request? {
  datagram: List<u8> = if given is some(sent) { wire.encode_answer("east", sent) } else { [] }
  wire.decode_fill(write_bytes("receiver", datagram, 1s).bytes())?.request
}

fn page_lacking(numbers: [Int], first: PacketNumber = 0) -> Answer {
  :page(Page { first, is_stored: List.filled_by(2048, at => not numbers.has(first + at)) })
}

fn samples_of(number: PacketNumber) -> Request { :samples(examples.batch(220, number)) }

// Starts a fill of 220 samples, and takes it as far as its first question.
fn begin_fill(options: Str = "") -> HostProcess {
  sender = start_alone("--fill east {options}")
  expect next_request() == :begin
  expect next_request(:accepted(70)) == :question(0)
  sender
}

test "a fill sends what's lacking at its rate, and then what was lost, whatever its buffer" {
  with_sender(examples.file(220), () => {
    sender = begin_fill("--buffer 1")
    expect sender.stdout() == "east: filling 150 of 220 samples\n"
    expect next_request(page_lacking([0, 1, 3])) == samples_of(0)
    start = checkpoint().at
    expect next_request() == samples_of(1) and next_request() == samples_of(3)
    expect checkpoint().at - start == 100

    // A question that isn't answered is asked again, and the answer to another doesn't count.
    expect next_request() == :question(0)
    expect next_request(page_lacking([], first: 1)) == :question(0)
    expect next_request(page_lacking([1])) == samples_of(1)
    expect next_request() == :question(1)
  })
}

test "a fill succeeds only when the record is confirmed with every sample" {
  with_sender(examples.file(220), () => {
    sender = begin_fill("--linger 5s")
    expect next_request(page_lacking([])) == :heartbeat
    expect next_request(:recorded(170)) == :heartbeat
    expect next_request(:accepted(220)) == :heartbeat
    if each(true, false) {
      _ = next_request(:recorded(220))
      expect sender.exit_code() == 0
      expect sender.stdout().ends_with("east: 220 of 220 samples were recorded\n")
    } else {
      expect sender.wait_for_exit(5s) == 1
      expect sender.stderr() == "sender: the receiver didn't confirm the run's record\n"
    }
  })
}

test "a late answer to an earlier fill isn't taken for this one's" {
  with_sender(examples.file(220), () => {
    _ = start_alone("--fill east")
    first = wire.decode_fill(write_bytes("receiver", [], 1s).bytes()) else panic("a fill begins")
    own = first.id else panic("a fill has an id")
    other = wire.FillId(if own == 1 { 2 } else { own - 1 })
    for (id, next) in [(other, Request.begin), (own, Request.question(0))] {
      sent = write_bytes("receiver", wire.encode_answer("east", :recorded(220), id), 1s)
      expect wire.decode_fill(sent.bytes())?.request == next
    }
  })
}

test "a fill that's slower than --linger goes on for as long as it's answered" {
  with_sender(examples.file(220), () => {
    sender = begin_fill("--rate 1 --linger 2s")
    expect next_request(page_lacking([1, 2])) == samples_of(1)
    for _ in 0..50 { expect next_request(:accepted(120)) == :heartbeat }

    expect sender.wait_for_exit(1900ms) is none
    expect sender.wait_for_exit(200ms) == 1
    expect sender.stderr() == "sender: the receiver didn't answer\n"
  })
}

// Answers a fill's questions and heartbeats, but none of its batches, until it has sent this many.
fn ignore_batches(count: Int, lacking: [Int], stored: u32) {
  var seen = 0, given: Answer? = none
  while seen < count {
    given = match next_request(given) else panic("the fill has stopped") {
      :samples(_) => {
        seen += 1
        none
      }
      :question(first) => page_lacking(lacking, first)
      :begin | :heartbeat => :accepted(stored)
    }
  }
}

test "a fill only gives up if the answer to its last question shows no gain" {
  with_sender(examples.file(220), () => {
    sender = begin_fill("--linger 500ms")
    ignore_batches(20, lacking: [0, 1, 3], stored: 70)
    expect next_request() == :question(0)
    if each(true, false) {
      // A gain gives it another 20 packets, and a late answer with a lower count changes nothing.
      ignore_batches(20, lacking: [0, 1], stored: 70)
      expect next_request() == :question(0)
      expect next_request(page_lacking([0, 1])) is none
    } else {
      expect next_request(page_lacking([0, 1, 3])) is none
    }

    expect sender.exit_code() == 1 and sender.stderr() == "sender: the fill is getting nowhere\n"
  })
}

test "a fill that had no effect still succeeds if another has completed the run" {
  with_sender(examples.file(220), () => {
    sender = begin_fill("--linger 500ms")
    ignore_batches(20, lacking: [0, 1, 3], stored: 220)
    expect next_request() == :question(0)
    expect next_request(page_lacking([])) == :heartbeat
    _ = next_request(:recorded(220))
    expect sender.exit_code() == 0
  })
}

test "a fill that has begun isn't stopped by a late word that the run is still being sent" {
  with_sender(examples.file(220), () => {
    _ = begin_fill()
    expect next_request(:refused(:still_being_sent)) == :question(0)
    expect next_request(page_lacking([4])) == samples_of(4)
  })
}

test "a fill only minds a change to a packet that it has to send, and allows a rewrite its second" {
  with_sender(examples.file(220), () => {
    _ = begin_fill()
    main_host().run_function(() => io.open_to_write("in.csv").resize(0))
    expect next_request(page_lacking([3])) == :heartbeat
    for _ in 0..8 { expect next_request() == :heartbeat }

    changed = examples.file(220).replace("1435.007", "1470.000")
    main_host().run_function(() => io.open_to_write("in.csv").write_at(0, changed))
    expect next_request() == samples_of(3)
  })
}

table BadFills | arguments: Str                       | message: Str {
  with_name    | "in.csv --fill east --name run"      | "--name can't be given with --fill"
  with_spacing | "in.csv --fill east --max-spacing 1" | "--max-spacing can't be given with --fill"
  path_as_name | "in.csv --fill ../east"              | "--fill must be a run's name"
  empty_name   | "in.csv --fill="                     | "--fill must be a run's name"
  no_file      | "other.csv --fill east"              | "no such file"
  bad_file     | "bad.csv --fill east"                | "the file has no samples"
}

test "a fill with a bad option or file sends nothing" {
  bad = each(BadFills.all)
  with_sender(examples.file(220), () => {
    write_file("bad.csv", "chainage_m,gauge_mm,cant_mm\n")
    outcome = run_command("{bad.arguments} --to 127.0.0.1:9000")
    expect outcome.exit_code == 2 and outcome.stderr.contains(bad.message)
    expect write_bytes("receiver", [], 1s).bytes().is_empty()
  })
}

test "a fill takes any name that a run can have, even one that looks like an option" {
  with_sender(examples.file(220), () => {
    _ = start_alone("--fill -east-0123")
    expect wire.decode_fill(write_bytes("receiver", [], 1s).bytes())?.run == "-east-0123"
  })
}
