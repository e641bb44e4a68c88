// The files that tests send, and the records that those should get.
import /share/track { Meters, Sample }

// It has 30,000 samples, one every 0.25 m, and a wide gauge at 1,500 m.
pub fn sample(index: Int) -> Sample {
  Sample {
    chainage: Meters.units(250 * index),
    gauge: if index == 6000 { 1470 } else { 1435 },
    cant: 2,
  }
}

pub fn file_of(samples: [Sample]) -> Text {
  "chainage_m,gauge_mm,cant_mm\n"
    + samples.map(one => "{one.chainage},{one.gauge},{one.cant}\n").join("")
}

pub fn survey(sample_count: Size = 30_000) -> Text { file_of(List.filled_by(sample_count, sample)) }

pub const header = "kind,chainage_m,to_chainage_m,gauge_mm,cant_mm,reason\n"

pub fn measured(first: Int, end: Int) -> Text {
  var text = "measured,{sample(first).chainage},{sample(end - 1).chainage},,,\n"
  for index in first..end {
    Sample { chainage, gauge, cant, .. } = sample(index)
    text.add("sample,{chainage},,{gauge},{cant},\n")
  }

  text
}

pub fn whole_record() -> Text { header + measured(0, 30_000) }

// The record of a tunnel run that has this many samples before its gap.
pub fn tunnel_record(before_gap: Int = 5000) -> Text {
  gap = "uninspected,{sample(before_gap - 1).chainage},1887.500,,,lost: left the sender's buffer\n"
  header + measured(0, before_gap) + gap + measured(7550, 30_000)
}

pub fn dead_record(before_gap: Int = 5000) -> Text {
  gap = "uninspected,{sample(before_gap - 1).chainage},7499.750,,,lost: the sender went silent\n"
  header + measured(0, before_gap) + gap
}
