// The rows of a record, which README.md describes.
import io
import tasks
import /share/track { Sample }
import ./stretches { Cause, Received, Stretch }

// Other runs are served each time that this many samples have been written or compared.
const samples_per_turn = 5000

// Stretches and samples are in one file, so that nobody reads the samples without their gaps.
const header = "kind,chainage_m,to_chainage_m,gauge_mm,cant_mm,reason\n"

// Each stretch has a row, and a measured one's samples follow it. The result is all that was added,
// which only proofs can read.
pub fn write(
  divided: [Stretch],
  received: [Received],
  add: fn([u8]) fails io.Error,
) -> ProofOnly<List<u8>> {
  require every stretch in divided { stretch.first <= stretch.end <= received.size }
  claim if succeeds {
    result == header.bytes + divided.flat_map(stretch => rows_of(stretch, received))
  }

  var added: ProofOnly<List<u8>> = proof_only([])
  add_row(header, edit added, add)
  for done, Stretch { from, to, status, first, end } in divided {
    invariant added
      == header.bytes + divided[..done].flat_map(stretch => rows_of(stretch, received))

    spec earlier = added
    match status {
      :measured => add_row("measured,{from},{to},,,\n", edit added, add)
      :uninspected(cause) => add_row("uninspected,{from},{to},,,{cause.text}\n", edit added, add)
    }

    for at in first..end {
      invariant added
        == earlier
          + stretch_row(divided[done])
          + received[first..at].flat_map(one => sample_row(one.sample))

      add_row(format_sample(received[at].sample), edit added, add)
      if at % samples_per_turn == 0 { _ = tasks.yield_now() }
    }
  }

  added
}

// A claim can't see the calls of `add`, so every row has to go through here.
fn add_row(row: Str, edit added: ProofOnly<List<u8>>, add: fn([u8]) fails io.Error) {
  add(row)
  added = proof_only(added + row.bytes)
}

// This is what's written and compared. `sample_row` says the same for the claims, and the two are
// kept apart so that a slip in this one is caught.
fn format_sample(sample: Sample) -> Text {
  "sample,{sample.chainage},,{sample.gauge},{sample.cant},\n"
}

// Whether each sample in this record is one of these. A row that was cut short only has to match as
// far as it goes. One that was edited, or that a spreadsheet has put in quotes, matches none.
pub fn has_only_samples_among(record: io.File, received: [Received]) -> Bool {
  var next = 0
  record.each_line(line => {
    if not line.starts_with("sample") and not line.starts_with(`"sample`) { return }

    // Both are in the order of travel.
    loop {
      sample = received.get(next)?.sample else fail OtherSample {}
      next += 1
      if next % samples_per_turn == 0 { _ = tasks.yield_now() }
      if format_sample(sample).bytes.starts_with(line) { return }
    }
  }) catch OtherSample(_) {
    return false
  }

  true
}

data OtherSample {}

// ## Terms for the claims

pub spec fn rows_of(stretch: Stretch, received: [Received]) -> [u8] {
  if not stretch.first <= stretch.end <= received.size { return [] }
  stretch_row(stretch)
    + received[stretch.first..stretch.end].flat_map(one => sample_row(one.sample))
}

pub spec fn stretch_row(stretch: Stretch) -> [u8] {
  match stretch.status {
    :measured => "measured,{stretch.from},{stretch.to},,,\n".bytes
    :uninspected(cause) => "uninspected,{stretch.from},{stretch.to},,,{reason(cause)}\n".bytes
  }
}

// These are README.md's words, kept apart from the code's so that a slip in those is caught.
pub spec fn reason(cause: Cause) -> Str {
  match cause {
    :buffer_moved => "lost: left the sender's buffer"
    :sender_silent => "lost: the sender went silent"
    :not_sampled => "not sampled"
  }
}

pub spec fn sample_row(sample: Sample) -> [u8] {
  "sample,{sample.chainage},,{sample.gauge},{sample.cant},\n".bytes
}
