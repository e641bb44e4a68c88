// The files that tests send, and the records that those should get.
import /share/track { Meters, Sample }

// ## Files

// The survey has a sample every 0.25 m, and a wide gauge at 1,500 m and at 20,000 m.
pub fn sample(index: Int) -> Sample {
  Sample {
    chainage: Meters.units(250 * index),
    gauge: if index is 6000 | 80_000 { 1470 } else { 1435 },
    cant: 2,
  }
}

pub fn survey_samples(sample_count: Size) -> List<Sample> { List.filled_by(sample_count, sample) }

pub fn survey(sample_count: Size = 30_000) -> Text { file_of(survey_samples(sample_count)) }

// The survey without its wide gauge.
pub fn plain(sample_count: Size) -> Text {
  survey(sample_count).replace(",1470.000,", ",1435.000,")
}

// The survey, with this in place of the gauge of the rows from `first` up to `end`.
pub fn blinded(first: Int, end: Int, gauge: Str = "") -> Text {
  file_with(List.filled_by(30_000, index => {
    one = sample(index)
    if first <= index < end { "{one.chainage},{gauge},2" } else { "{one.chainage},{one.gauge},2" }
  }))
}

pub fn file_of(samples: [Sample]) -> Text { file_with(samples.map(cells)) }

pub fn file_with(rows: [Text]) -> Text {
  "chainage_m,gauge_mm,cant_mm\n" + rows.map(row => "{row}\n").join("")
}

pub fn cells(of: Sample) -> Text { "{of.chainage},{of.gauge},{of.cant}" }

// ## The survey's records

pub const header = "kind,chainage_m,to_chainage_m,gauge_mm,cant_mm,reason\n"

// The rows of a measured stretch, with the survey's samples from `first` up to `end`.
pub fn measured(first: Int, end: Int) -> Text {
  measured_rows(List.filled_by(end - first, at => sample(first + at)))
}

pub fn whole_record() -> Text { header + measured(0, 30_000) }

// The record of a run through the relay's `tunnel`, with this many samples before its gap.
pub fn tunnel_record(before_gap: Int = 5000) -> Text {
  gap = "uninspected,{sample(before_gap - 1).chainage},1887.500,,,lost: left the sender's buffer\n"
  header + measured(0, before_gap) + gap + measured(7550, 30_000)
}

// The record of a run whose sender was silent after this many samples, as over a `dead_link`.
pub fn dead_record(before_gap: Int = 5000, sample_count: Size = 30_000) -> Text {
  model(survey_samples(sample_count), "lost: the sender went silent", index => index < before_gap)
}

// ## Any run's record

// Works out the record of a file from which of its rows are in it, and the reason for the others.
pub fn model(rows: [Sample], reason: Str = "", is_recorded: fn(Int) -> Bool) -> Text {
  var text = "{header}", first = 0
  for end in 1..=rows.size {
    if end < rows.size and is_recorded(end) == is_recorded(first) { continue }
    from = rows[max(first - 1, 0)].chainage
    to = rows[min(end, rows.size - 1)].chainage
    text.add(
      if is_recorded(first) {
        measured_rows(rows[first..end])
      } else {
        "uninspected,{from},{to},,,{reason}\n"
      }
    )
    first = end
  }

  text
}

fn measured_rows(samples: [Sample]) -> Text {
  var text = "measured,{samples[0].chainage},{samples[samples.size - 1].chainage},,,\n"
  for one in samples { text.add("sample,{one.chainage},,{one.gauge},{one.cant},\n") }

  text
}

// The record without its reasons for losses. It's empty if there's no record.
pub fn without_reasons(record: Text?) -> Text {
  (record else "")
    .replace("lost: left the sender's buffer", "")
    .replace("lost: the sender went silent", "")
}

// The packets of these samples whose first is in the record.
pub fn packets_in(record: Str, samples: [Sample]) -> Set<Int> {
  var found = Set<Int>()
  for index in 0..samples.size by 50 {
    if record.contains("\nsample,{samples[index].chainage},") { found.add(index / 50) }
  }

  found
}
