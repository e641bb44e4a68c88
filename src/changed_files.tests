// Rule 7: a record has only the first survey, however the file changes as it's sent.
import io
import server/scenarios { host, wait }
import /share/track { Meters, Millimeters, Sample }
import ./rig/relay { dead_link }
import ./rig/scenes { record_of, run_of, send_run, start_fill, start_sender, with_receiver }
import ./rig/surveys { blinded, cells, dead_record, sample, survey, survey_samples }

with scenarios

// A file with the same note on each row, which sets how far apart the rows are.
fn with_notes(samples: [Sample], note: Str = "a") -> Text {
  "chainage_m,gauge_mm,cant_mm,note\n" + samples.map(one => "{cells(one)},{note}\n").join("")
}

fn noted_survey(sample_count: Size = 100_000, note: Str = "a") -> Text {
  with_notes(survey_samples(sample_count), note)
}

// Sends a survey, and calls `change` on the car's machine just after sending begins. Whatever that
// does, the record has to have the survey's own samples up to some point, and a sender that stops
// short has to say why. Returns how many samples that was.
fn samples_sent(sample_count: Size = 100_000, note: Str = "a", change: fn()) -> Int {
  var sent = 0
  with_receiver(() => {
    // At this rate, a run of any size takes 2 s.
    car = start_sender("car", noted_survey(sample_count, note), "--rate {sample_count / 2}")
    run = run_of(car)
    host("car").run_function(change)
    exit_code = car.wait_for_exit(1m)
    if exit_code != 0 { wait(11s) }

    record = record_of(run) else panic("there's no record")
    sent = record.count("\nsample,")
    expect record == dead_record(sent, sample_count)
    if sent == sample_count {
      expect exit_code == 0 and car.stderr() == ""
    } else {
      expect exit_code == 1
      expect car.stderr() == "sender: the file changed while it was being sent; try --fill {run}\n"
    }
  })

  sent
}

// Changes the file in place, so that the sender's open file changes too.
fn overwrite(contents: [u8]) {
  file = io.open_to_write("in.csv")
  file.write_at(0, contents)
  file.resize(contents.size)
}

test "a file that's cut short is said to have changed" {
  set_time_limit(120s)
  shortened = noted_survey(80_025) + each("", "20006.250,14")
  expect samples_sent(() => overwrite(shortened)) == 80_000
}

// The generated tests use a short run. Its notes are so long that the sender hasn't read the second
// half of its file when sending begins.
const short_run = 390
const long_note = "a".repeat(2000)

type Unread = Int where 200 <= it < short_run

type Damage = cut(bytes_kept: u8) | short_row | not_a_number | open_quote | not_text | endless_line

// The survey, with no good row for the sample at `index`.
fn damaged_survey(index: Unread, damage: Damage) -> List<u8> {
  row = cells(sample(index))
  rest: List<u8> = match damage {
    :cut(bytes_kept) => copy row.bytes.first_items(bytes_kept)
    :short_row => concat([row, "\n"])
    :not_a_number => concat([row, "x,a\n"])
    :open_quote => concat([row, ",\"a\n"])
    :not_text => concat([row, [0xff], ",a\n"])
    :endless_line => List.filled(2 << 20, u8(0))
  }

  concat([noted_survey(index, long_note), rest])
}

test "however a file stops having a sample, the sender says that it changed" (
  index: Unread,
  damage: Damage,
) {
  set_time_limit(120s)
  damaged = damaged_survey(index, damage)
  expect samples_sent(short_run, long_note, () => overwrite(damaged)) == index / 50 * 50
}

test "a survey that's written over the one being sent doesn't hide its defect" {
  set_time_limit(120s)
  var rows = survey_samples(100_000)
  for index in 80_000..100_000 { rows[index].gauge = 1436 }

  expect samples_sent(() => overwrite(with_notes(rows))) == 80_000
}

test "the slightest change to a sample ends the run before its packet" {
  set_time_limit(120s)
  (before, after) = each(
    ("20006.250,1435.000,2.000", "20006.250,1435.000,2.001"),
    ("20006.250,", "20006.251,"),
    ("1470.000,2.000,a\n20000.250,1435.000", "1435.000,2.000,a\n20000.250,1470.000"),
  )
  expect samples_sent(() => overwrite(noted_survey().replace(before, after))) == 80_000
}

test "a change to the very last sample holds back the last packet" {
  set_time_limit(120s)
  changed = noted_survey().replace("24999.750,1435.000", "24999.750,1436.000")
  expect samples_sent(() => overwrite(changed)) == 99_950
}

test "a change that leaves the samples as they were doesn't stop the run" {
  set_time_limit(120s)
  (note, added) =
    each(("b", ""), ("a", ""), ("a", "25000.000,1435.000,2.000,a\n"), ("a", "25000.000,14"))
  expect samples_sent(() => overwrite(noted_survey(note: note) + added)) == 100_000
}

test "a file that another is renamed over is sent to its end" {
  set_time_limit(120s)
  sent = samples_sent(() => {
    io.save("other.csv", noted_survey().replace(",1470.000,", ",1436.000,"))
    io.rename("other.csv", "in.csv")
  })

  expect sent == 100_000
}

test "a file that's deleted is sent to its end" {
  set_time_limit(120s)
  expect samples_sent(() => io.remove("in.csv")) == 100_000
}

// Notes of another size move every row, so the sender's place in the file is no longer a row's.
type NoteSize = Int where 0 <= it <= 4000

// The numbers are thousandths to add.
type Edit =
  | chainage(i8)
  | gauge(i16)
  | cant(i16)
  | swap_readings
  | swap_rows(Unread)
  | remove
  | repeat

fn edited_rows(index: Size, change: Edit) -> List<Sample> {
  var samples = survey_samples(short_run)
  was = samples[index]
  match change {
    :chainage(step) => samples[index].chainage += Meters.units(step)
    :gauge(step) => samples[index].gauge += Millimeters.units(step)
    :cant(step) => samples[index].cant += Millimeters.units(step)
    :swap_readings => samples[index] = Sample { ..was, gauge: was.cant, cant: was.gauge }
    :swap_rows(other) => samples.swap(index, other)
    :remove => _ = samples.remove(index)
    :repeat => samples.insert(index, was)
  }

  samples
}

// How many of the run's samples come before the first packet that these rows would change.
fn samples_before_change(rows: [Sample]) -> Int {
  for index, row in survey_samples(short_run) {
    if rows.get(index) != row { return index / 50 * 50 }
  }

  short_run
}

test "a record has just the packets before the first that changed" (
  index: Unread,
  change: Edit,
  note_size: NoteSize?,
) {
  set_time_limit(120s)
  rows = edited_rows(index, change)
  changed = with_notes(rows, "b".repeat(note_size else long_note.size))
  expect samples_sent(short_run, long_note, () => overwrite(changed)) == samples_before_change(rows)
}

type AnySample = Int where 0 <= it < short_run
type Milliseconds = Int where 0 <= it <= 1000

// A sample that had already been read is sent as it was, so the run may get further.
test "whenever and wherever the file changes, its record has only the first survey" (
  after: Milliseconds,
  index: AnySample,
  change: Edit,
  note_size: NoteSize?,
) {
  set_time_limit(120s)
  rows = edited_rows(index, change)
  sent = samples_sent(short_run, long_note, () => {
    wait(2ms * after)
    overwrite(with_notes(rows, "b".repeat(note_size else long_note.size)))
  })

  expect sent >= samples_before_change(rows)
}

data Rewrite { after: Milliseconds, empty_for: Milliseconds, note_size: NoteSize }

fn samples_sent_despite(rewrites: [Rewrite]) -> Int {
  samples_sent(short_run, long_note, () => {
    for rewrite in rewrites {
      wait(1ms * rewrite.after)
      overwrite([])
      wait(1ms * rewrite.empty_for)
      overwrite(noted_survey(short_run, "b".repeat(rewrite.note_size)))

      // Two rewrites with no time to read the file between them would be one long one.
      wait(100ms)
    }
  })
}

test "a file may be emptied and written again, with any notes, if that takes up to a second" (
  rewrites: [Rewrite; 2],
) {
  set_time_limit(120s)
  expect samples_sent_despite(rewrites) == short_run
}

test "a rewrite has its whole second, even if the sender had just lost its place" {
  rewrites = [
    Rewrite { after: 922, empty_for: 0, note_size: 0 },
    Rewrite { after: 0, empty_for: 998, note_size: 0 },
  ]
  expect samples_sent_despite(rewrites) == short_run
}

// ## Skipped rows and fills

test "a skipped row that gains a reading during the run is a change to the file" {
  set_time_limit(120s)
  with_receiver(() => {
    file = blinded(28_000, 28_040)
    car = start_sender("car", file, "")
    run = run_of(car)
    changed = file.replace("\n7005.000,,", "\n7005.000,1435.000,")
    host("car").run_function(() => overwrite(changed))
    expect car.wait_for_exit(1m) == 1
    expect car.stderr() == "sender: the file changed while it was being sent; try --fill {run}\n"
    wait(11s)
    expect record_of(run) == dead_record(before_gap: 28_000)
  })
}

test "a fill stops at the first packet that has changed, and the rest keeps its reason" {
  set_time_limit(120s)
  with_receiver(() => {
    run = run_of(send_run(dead_link))
    filler = start_fill(run)
    _ = run_of(filler)
    changed = survey().replace("\n7000.000,1435.000", "\n7000.000,1436.000")
    host("depot").run_function(() => overwrite(changed))
    expect filler.wait_for_exit(1m) == 1
    expect filler.stderr() == "sender: the file changed while it was being sent\n"
    wait(11s)
    expect record_of(run) == dead_record(before_gap: 28_000)
  })
}
