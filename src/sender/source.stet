// Reads the file of samples. It's read once to find where the run ends, and again as it's sent, so
// it's never all in memory.
import csv
import io
import system
import /share/track { Chainage, Plan, Reading, Sample, Spacing }
import /share/wire { Batch }

data Row is csv.Csv { chainage_m: Chainage, gauge_mm: Reading, cant_mm: Reading }

pub type BadFile =
  | bad_row(line: Int, kind: csv.ErrorKind)
  | turns_back(line: Int)
  | empty
  | too_long
  | changed

BadFile is Shown {
  fn text(self) -> LogLine {
    match self {
      :bad_row(line, kind) => "line {line}: {kind.message()}"
      :turns_back(line) => "line {line}: chainage has to keep rising, or keep falling"
      :empty => "the file has no samples"
      :too_long => "a run can't have more than {track.max_samples} samples"
      :changed => "the file changed while it was being sent"
    }
  }
}

// Checks the whole file, and returns its run's plan.
pub fn survey(file: io.File, max_spacing: Spacing) -> Plan {
  var extent: (Chainage, Chainage)? = none, count = 0
  each_sample(file, (sample, line) => {
    next = sample.chainage
    if extent is some((start, end)) {
      if not goes_on(start, end, next) { fail BadFile.turns_back(line) }
      extent = (start, next)
    } else {
      extent = (next, next)
    }

    count += 1
    if count > track.max_samples { fail BadFile.too_long }
  })

  (start, end) = extent else fail BadFile.empty
  Plan { start, end, sample_count: count, max_spacing }
}

// Whether a car that has come from `start` to `end` can reach `next` without stopping or turning.
fn goes_on(start: Chainage, end: Chainage, next: Chainage) -> Bool {
  start <= end < next or start >= end > next
}

// Calls `f` with each of the run's batches in turn. Samples that have been added to the file since
// it was surveyed aren't part of the run.
pub fn each_batch(file: io.File, plan: Plan, f: fn(Batch)) {
  var samples = List<Sample>(), count = 0, previous: Chainage? = none
  each_sample(file, (sample, _) => {
    if previous is some(last) and plan.distance(last, sample.chainage) <= 0 { fail BadFile.changed }
    previous = sample.chainage
    number = count / track.samples_per_packet
    samples.push(sample)
    count += 1
    if samples.size < track.samples_per_packet and count < plan.sample_count { return }
    if not plan.fits(number, samples) { fail BadFile.changed }
    f(Batch { number, samples: replace(edit samples, []) })
    if count == plan.sample_count { fail Finished {} }
  }) catch e {
    match e {
      Finished(_) => return
      // Every row was good when the file was surveyed.
      BadFile(_) | csv.RecordError(_) | io.Error { reason: :too_large, .. } => {}
      else => fail e
    }
  }

  fail BadFile.changed
}

data Finished {}

// Calls `f` with each sample and the number of its line.
fn each_sample<E>(file: io.File, f: fn(Sample, Int) fails E | BadFile) {
  var rows = csv.named_line_reader(',')
  before = file.stat()
  file.each_line(rows.max_row_bytes, line => {
    if has_row(rows.add_line(line), rows) { f(sample_in(rows), rows.line) }
  }) catch io.Error { reason: :busy, .. } {
    // The library says this of a file that has become shorter, as well as of a read that times out.
    if file.stat() != before { fail BadFile.changed }
    fail file.error(:busy)
  }

  if has_row(rows.end(), rows) { f(sample_in(rows), rows.line) }
}

fn has_row(outcome: csv.LineResult, rows: csv.LineReader) -> Bool {
  match outcome {
    :row => true
    :need_input => false
    :invalid(kind) => fail BadFile.bad_row(rows.error_line(), kind)
  }
}

fn sample_in(rows: csv.LineReader) -> Sample {
  row = rows.decode<Row>(csv.RecordOptions { trim_cells: true })
  Sample { chainage: row.chainage_m, gauge: row.gauge_mm, cant: row.cant_mm }
}
