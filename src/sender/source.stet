// Reads the file of samples. It's read once to check it, and again as it's sent, so it's never all
// in memory. A checksum of each packet shows whether the two readings agree.
import csv
import io
import system
import xxh
import /share/track { Chainage, Fingerprint, PacketNumber, Plan, Sample, Spacing }
import /share/wire { Batch }
import ./row

// This stands for skipped rows in a checksum. No chainage has these bits.
const skip_mark: u64 = 0x8000_0000_0000_0000

pub type BadFile =
  | bad_row(line: Int, kind: csv.ErrorKind)
  | line_break(line: Int)
  | turns_back(line: Int)
  | empty
  | too_long
  | changed

BadFile is Shown {
  fn text(self) -> LogLine {
    match self {
      :bad_row(line, kind) => "line {line}: {kind.message()}"
      :line_break(line) =>
        "line {line}: a quoted cell has a line break, but each row has to be one line"
      :turns_back(line) => "line {line}: chainage has to keep rising, or keep falling"
      :empty => "the file has no samples"
      :too_long => "a run can't have more than {track.max_samples} samples"
      :changed => "the file changed while it was being sent"
    }
  }
}

// What the file had when it was checked. There's a checksum for each packet.
pub type Survey { pub readonly plan: Plan, pub readonly rows_skipped: Int, checksums: List<u64> }

// Whether the file had these samples for this packet.
pub fn Survey.has(self, batch: Batch) -> Bool {
  @checksums.get(batch.number) == checksum(batch.samples)
}

// Receivers keep this with each run, so any change to how it's made stops those runs being filled.
pub fn Survey.fingerprint(self) -> Fingerprint {
  var hash = xxh.Xxh64.new()
  for of_packet in @checksums { hash.add(of_packet.le_bytes()) }

  hash.digest()
}

// This is of the values and not their text, since the same samples can be written in many ways.
fn checksum(samples: [Sample]) -> u64 {
  var hash = xxh.Xxh64.new()
  for sample in samples {
    if sample.follows_skip { hash.add(skip_mark.le_bytes()) }
    for units in [sample.chainage.units, sample.gauge.units, sample.cant.units] {
      hash.add(u64.wrap(units).le_bytes())
    }
  }

  hash.digest()
}

// Checks the whole file.
pub fn survey(file: io.File, max_spacing: Spacing) -> Survey {
  var extent: (Chainage, Chainage)? = none, samples = List<Sample>(), checksums = List<u64>()
  last = each_row(file, (next, found, place) => {
    if extent is some((start, end)) {
      if not goes_on(start, end, next) { fail BadFile.turns_back(place.line) }
      extent = (start, next)
    } else {
      extent = (next, next)
    }

    sample = found else return
    if place.samples > track.max_samples { fail BadFile.too_long }

    samples.push(sample)
    if samples.size == track.samples_per_packet {
      checksums.push(checksum(samples))
      samples.clear()
    }
  })

  if not samples.is_empty() { checksums.push(checksum(samples)) }
  (start, end) = extent else fail BadFile.empty
  if last.samples == 0 { fail BadFile.empty }
  plan = Plan {
    start,
    end,
    sample_count: last.samples,
    max_spacing,
    is_start_skipped: last.is_start_skipped,
    is_end_skipped: last.skipped_since_sample > 0,
  }

  Survey { plan, rows_skipped: last.rows_skipped, checksums }
}

// Whether a car that has come from `start` to `end` can reach `next` without stopping or turning.
fn goes_on(start: Chainage, end: Chainage, next: Chainage) -> Bool {
  start <= end < next or start >= end > next
}

// What a reading has come to. There may be any number of rows before the batch that's wanted, and
// the time that they take mustn't pass for silence. So each packet's worth of them is reported.
pub type Found =
  | batch(Batch)  // the one that's wanted, as it was surveyed
  | earlier_rows  // which come before its place in the file
  | skipped_rows  // among its own, or just before them

// Reads the file from its top, looking for batch number `first`. `f` returns the number to look for
// next, which can't fall, or none to stop. Fails with `changed` if a batch that's wanted isn't as
// it was surveyed, or the file has a bad row or ends before then. Samples that have been added
// since aren't part of the run.
pub fn read_batches<E>(
  file: io.File,
  surveyed: Survey,
  first: PacketNumber,
  f: fn(Found) -> PacketNumber? fails E | BadFile,
) {
  sample_count = surveyed.plan.sample_count
  var samples = List<Sample>(), wanted = first
  _ = each_row(file, (_, row_sample, place) => {
    sample = row_sample else {
      if place.skipped_since_sample % track.samples_per_packet != 0 { return }
      is_early = place.samples / track.samples_per_packet < wanted
      wanted = f(if is_early { :earlier_rows } else { :skipped_rows }) else fail Finished {}
      return
    }

    number = (place.samples - 1) / track.samples_per_packet
    if number == wanted { samples.push(sample) }
    is_last = place.samples == sample_count
    if place.samples % track.samples_per_packet != 0 and not is_last { return }

    if number == wanted {
      batch = Batch { number, samples: replace(edit samples, []) }
      if not surveyed.has(batch) { fail BadFile.changed }
      wanted = f(:batch(batch)) else fail Finished {}
    } else {
      wanted = f(:earlier_rows) else fail Finished {}
    }

    if is_last { fail Finished {} }
  }) catch e {
    match e {
      Finished(_) => return
      // Every row was good when the file was surveyed.
      BadFile(_) | csv.RecordError(_) | io.Error { reason: :too_large, .. } => {}
      else => fail e
    }
  }

  fail BadFile.changed
}

data Finished {}

// Calls `f` with each row's chainage, its sample unless it has no reading, and the place just after
// it. Returns the place after the last.
fn each_row<E>(file: io.File, f: fn(Chainage, Sample?, Place) fails E | BadFile) -> Place {
  var rows = csv.named_line_reader(','), place = Place {}
  before = file.stat()
  file.each_line(rows.max_row_bytes, line => {
    place.line += 1
    if add_line(edit rows, line, place.line) {
      found = row.decode(rows)
      sample = place.pass(found)
      f(found.chainage, sample, place)
    }
  }) catch io.Error { reason: :busy, .. } {
    // The library says this of a file that has become shorter, as well as of a read that times out.
    if file.stat() != before { fail BadFile.changed }
    fail file.error(:busy)
  }

  place
}

// Returns whether the line is a row, and not the header or an empty one. CSV lets a quoted cell go
// on past its line, but then a stray quote would hide every row up to the next one.
fn add_line(edit rows: csv.LineReader, line: [u8], line_number: Int) -> Bool {
  claim if succeeds { not rows.is_mid_row() }

  outcome = rows.add_line(line)
  if outcome is :invalid(kind) { fail BadFile.bad_row(line_number, kind) }

  // Some programs end a line with a CR alone.
  has_cr = line.has('\r') and (rows.names + rows.row).any(cell => cell.has('\r'))
  if rows.is_mid_row() or has_cr { fail BadFile.line_break(line_number) }
  outcome is :row
}

// How far a reading has got, and what it has passed.
type Place {
  line: Int = 0,
  samples: Int = 0,
  rows_skipped: Int = 0,
  skipped_since_sample: Int = 0,
  is_start_skipped: Bool = false,
}

// Moves past a row, and returns its sample if it has one.
fn Place.pass(edit self, next: row.Row) -> Sample? {
  claim match result {
    some(sample) =>
      sample.chainage == next.chainage and next.readings == (sample.gauge, sample.cant)
    none => next.readings is none
  }

  (gauge, cant) = next.readings else {
    if @samples == 0 { @is_start_skipped = true }
    @rows_skipped += 1
    @skipped_since_sample += 1
    return none
  }

  // Rows that are skipped before the first sample are marked in the plan instead.
  follows_skip = @samples > 0 and @skipped_since_sample > 0
  @samples += 1
  @skipped_since_sample = 0
  Sample { chainage: next.chainage, gauge, cant, follows_skip }
}
