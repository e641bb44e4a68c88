// Reads the file of samples. It's read once to check it, and again as it's sent, so it's never all
// in memory. A checksum of each packet shows whether the two readings agree.
import csv
import io
import system
import xxh
import /share/track { Chainage, Fingerprint, PacketNumber, Plan, Reading, Sample, Spacing }
import /share/wire { Batch }

data Row is csv.Csv { chainage_m: Chainage, gauge_mm: Reading, cant_mm: Reading }

pub type BadFile =
  | bad_row(line: Int, kind: csv.ErrorKind)
  | turns_back(line: Int)
  | empty
  | too_long
  | changed

BadFile is Shown {
  fn text(self) -> LogLine {
    match self {
      :bad_row(line, kind) => "line {line}: {kind.message()}"
      :turns_back(line) => "line {line}: chainage has to keep rising, or keep falling"
      :empty => "the file has no samples"
      :too_long => "a run can't have more than {track.max_samples} samples"
      :changed => "the file changed while it was being sent"
    }
  }
}

// What the file had when it was checked. There's a checksum for each packet.
pub type Survey { pub readonly plan: Plan, checksums: List<u64> }

// Whether the file had these samples for this packet.
pub fn Survey.has(self, batch: Batch) -> Bool {
  @checksums.get(batch.number) == checksum(batch.samples)
}

// Receivers keep this with each run, so any change to how it's made stops those runs being filled.
pub fn Survey.fingerprint(self) -> Fingerprint {
  var hash = xxh.Xxh64.new()
  for of_packet in @checksums { hash.add(of_packet.le_bytes()) }

  hash.digest()
}

// This is of the values and not their text, since the same samples can be written in many ways.
fn checksum(samples: [Sample]) -> u64 {
  var hash = xxh.Xxh64.new()
  for sample in samples {
    for units in [sample.chainage.units, sample.gauge.units, sample.cant.units] {
      hash.add(u64.wrap(units).le_bytes())
    }
  }

  hash.digest()
}

// Checks the whole file.
pub fn survey(file: io.File, max_spacing: Spacing) -> Survey {
  var extent: (Chainage, Chainage)? = none, count = 0
  var samples = List<Sample>(), checksums = List<u64>()
  each_sample(file, (sample, line) => {
    next = sample.chainage
    if extent is some((start, end)) {
      if not goes_on(start, end, next) { fail BadFile.turns_back(line) }
      extent = (start, next)
    } else {
      extent = (next, next)
    }

    count += 1
    if count > track.max_samples { fail BadFile.too_long }

    samples.push(sample)
    if samples.size == track.samples_per_packet {
      checksums.push(checksum(samples))
      samples.clear()
    }
  })

  if not samples.is_empty() { checksums.push(checksum(samples)) }
  (start, end) = extent else fail BadFile.empty
  Survey { plan: Plan { start, end, sample_count: count, max_spacing }, checksums }
}

// Whether a car that has come from `start` to `end` can reach `next` without stopping or turning.
fn goes_on(start: Chainage, end: Chainage, next: Chainage) -> Bool {
  start <= end < next or start >= end > next
}

// Reads the file from its top, and calls `f` with each of the run's batches from number `first` on.
// Fails with `changed` at the first that isn't as it was surveyed. Samples that have been added
// since aren't part of the run.
pub fn each_batch(file: io.File, surveyed: Survey, first: PacketNumber, f: fn(Batch)) {
  read_batches(file, surveyed, first, batch => {
    if not surveyed.has(batch) { fail BadFile.changed }
    f(batch)
    true
  })
}

// Reads the file from its top, and calls `f` with each of the run's batches from number `first` on,
// while that returns true. They're as the file has them now, so check any that's to be sent. Fails
// with `changed` if the file has a bad row, or ends, before then.
pub fn read_batches<E>(
  file: io.File,
  surveyed: Survey,
  first: PacketNumber,
  f: fn(Batch) -> Bool fails E | BadFile,
) {
  sample_count = surveyed.plan.sample_count
  var samples = List<Sample>(), count = 0
  each_sample(file, (sample, _) => {
    number = count / track.samples_per_packet
    count += 1
    if number < first { return }
    samples.push(sample)
    if samples.size < track.samples_per_packet and count < sample_count { return }
    wants_more = f(Batch { number, samples: replace(edit samples, []) })
    if not wants_more or count == sample_count { fail Finished {} }
  }) catch e {
    match e {
      Finished(_) => return
      // Every row was good when the file was surveyed.
      BadFile(_) | csv.RecordError(_) | io.Error { reason: :too_large, .. } => {}
      else => fail e
    }
  }

  fail BadFile.changed
}

data Finished {}

// Calls `f` with each sample and the number of its line.
fn each_sample<E>(file: io.File, f: fn(Sample, Int) fails E | BadFile) {
  var rows = csv.named_line_reader(',')
  before = file.stat()
  file.each_line(rows.max_row_bytes, line => {
    if has_row(rows.add_line(line), rows) { f(sample_in(rows), rows.line) }
  }) catch io.Error { reason: :busy, .. } {
    // The library says this of a file that has become shorter, as well as of a read that times out.
    if file.stat() != before { fail BadFile.changed }
    fail file.error(:busy)
  }

  if has_row(rows.end(), rows) { f(sample_in(rows), rows.line) }
}

fn has_row(outcome: csv.LineResult, rows: csv.LineReader) -> Bool {
  match outcome {
    :row => true
    :need_input => false
    :invalid(kind) => fail BadFile.bad_row(rows.error_line(), kind)
  }
}

fn sample_in(rows: csv.LineReader) -> Sample {
  row = rows.decode<Row>(csv.RecordOptions { trim_cells: true })
  Sample { chainage: row.chainage_m, gauge: row.gauge_mm, cant: row.cant_mm }
}
