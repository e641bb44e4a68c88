import system { FakeDisk }
import tasks
import /share/examples

fn disk_with_run() -> FakeDisk {
  var disk = FakeDisk.new()
  disk.files["in.csv"] = examples.file(120).into_bytes()
  disk
}

with Fs, Disk, FileInfo, FileControl = disk_with_run()

// Surveys one text, and then reads the batches from another.
fn batches_after_change(before: Str, after: Str, first: PacketNumber = 0) -> List<Batch> {
  Fs.files["in.csv"] = copy before.bytes
  surveyed = survey(io.open("in.csv"), 1)
  Fs.files["in.csv"] = copy after.bytes
  var batches = List<Batch>()
  read_batches(io.open("in.csv"), surveyed, first, found => {
    if found is :batch(batch) { batches.push(batch) }
    first + batches.size
  })

  batches
}

fn fingerprint_of(text: Str, max_spacing: Spacing = 1) -> Fingerprint {
  Fs.files["in.csv"] = copy text.bytes
  survey(io.open("in.csv"), max_spacing).fingerprint()
}

// This number was worked out from PROTOCOL.md, and not by this code.
test "a fingerprint is made as PROTOCOL.md says, whatever the spacing" {
  expect fingerprint_of(examples.file(120), each(1, 6)) == 0x5d13aa91145bcf75
}

// So was this, for skipped rows before the first sample, the fourth and the fifty-first.
test "skipped rows are in a fingerprint as PROTOCOL.md says, however they're spelled" {
  cells = each(",2", "NaN,2", "1435,nan", ",")
  text = examples.file(120)
    .replace("\n1000.000,", "\n999,{cells}\n1000.000,")
    .replace("\n1003.000,", "\n1002.1,{cells}\n1002.2,{cells}\n1003.000,")
    .replace("\n1050.000,", "\n1049.5,{cells}\n1050.000,")
  expect fingerprint_of(text) == 0x5f06d21cea7da549
}

type AnySample = Int where 0 <= it < 120

test "a survey with any other reading, or any other length, has another fingerprint" (
  index: AnySample,
) {
  text = examples.file(120)
  Sample { gauge, cant, .. } = examples.sample(index)
  for other in [
    text.replace(",{gauge},", ",1470,"),
    text.replace(",{cant}\n", ",9\n"),
    examples.file(121 + index),
  ] {
    expect fingerprint_of(other) != fingerprint_of(text)
  }
}

test "samples that were added after the survey aren't sent" {
  expect batches_after_change(examples.file(70), examples.file(120))
    == [examples.batch(70, 0), examples.batch(70, 1)]
}

test "a file that no longer matches its plan isn't sent to the end" {
  after = examples.file(120)
  before = each(
    examples.file(121),
    after.replace("1119.000,", "2000.000,"),
    after.replace("1000.000,", "999.000,"),
  )
  expect batches_after_change(before, after) fails BadFile.changed
}

test "the same samples may be written another way" {
  before = examples.file(2)
  after = "\u{feff}note,cant_mm,gauge_mm,chainage_m\r\n\"a,b\",0,1435,1000\r\n\r\n,-0.001, 1435.001,1001.0"
  expect batches_after_change(before, after) == [examples.batch(2, 0)]
}

test "a reading that starts again leaves out the batches that were sent" {
  before = examples.file(70)
  after = before.replace("1435.007", "1470")
  expect batches_after_change(before, after, first: 1) == [examples.batch(70, 1)]
}

// The check at the start reads the file this way too.
test "a file that's cut short during any reading has changed" {
  Fs.files["in.csv"] = examples.file(10_000).into_bytes()
  writer = io.open_to_write("in.csv")
  expect each_row(io.open("in.csv"), (_, _, _) => writer.resize(0)) fails BadFile.changed
}

test "a read that times out isn't taken for a change" {
  file = io.open("in.csv")
  expect tasks.limit_waits(1ms, () => survey(file, 1)) fails io.Error { reason: :busy, .. }
}

// ## One row on each line

table Piece | text: Str {
  letter    | "a"
  quote     | `"`
  comma     | ","
  lf        | "\n"
  cr        | "\r"
}

// The header and three rows each end with a note. With `is_crlf`, the last has no line ending.
fn survey_with_notes(notes: [Text], is_crlf: Bool) -> Survey {
  starts = ["chainage_m,gauge_mm,cant_mm", "0,1435,2", "1,1470,2", "2,1435,2"]
  lines = List.filled_by(4, at => "{starts[at]},{notes[at]}")
  text = if is_crlf { lines.join("\r\n") } else { lines.join("\n") + "\n" }
  Fs.files["in.csv"] = text.into_bytes()
  survey(io.open("in.csv"), 1)
}

fn spelled(note: [Piece?]) -> Text { note.filter_map(piece => piece?.text).join("") }

test "whatever the notes are, a file that's accepted has a sample for each row" (
  notes: [[Piece?; 2]; 4],
  is_crlf: Bool,
) {
  surveyed = survey_with_notes(notes.map(note => spelled(note)), is_crlf) catch _ { return }
  expect surveyed.plan.sample_count == 3
}

test "notes that are properly quoted are refused at the first with a line break, and only there" (
  notes: [[Piece?; 3]; 4],
  is_crlf: Bool,
) {
  quoted = notes.map(note => "\"{spelled(note).replace(`"`, `""`)}\"")
  outcome = "{survey_with_notes(quoted, is_crlf).plan.sample_count} samples" catch e { "{e}" }
  expect outcome == match quoted.find_where(note => note.has('\n') or note.has('\r')) {
    some(at) => "line {at + 1}: a quoted cell has a line break, but each row has to be one line"
    none => "3 samples"
  }
}
