// These tests send files that have rows with no reading, and read the real receiver's record.
import server/scenarios
import /share/track { Meters }
import ./rig/scenes { record_of, run_of, start_sender, stretches_of, with_receiver }
import ./rig/surveys { file_with, header, measured, model, survey_samples }

with scenarios

// What the sender printed, without the run's name, and what the record has.
data Outcome { said: List<Text>, record: Text?, stretches: List<Text> }

// The file's last row has no line ending.
fn send_rows(rows: [Text], options: Str = "") -> Outcome {
  var outcome: Outcome? = none
  with_receiver(() => {
    car = start_sender("car", file_with(rows).trim_suffix("\n"), options)
    expect car.wait_for_exit(1m) == 0 and car.stderr() == ""

    run = run_of(car)
    said = car.stdout().lines().map(line => "{line.strip_prefix("{run}: ") else panic("{line}")}")
    outcome = Outcome { said, record: record_of(run), stretches: stretches_of(run) }
  })

  outcome else panic("the scene has run")
}

const spellings: List<Text> = [
  "NaN,2",
  "1435,NaN",
  "nan,NAN",
  "1435,",
  ",",
  `"",2`,
  "1435, NaN ",
  "  ,2",
]

test "rows with no reading are skipped, however that's spelled" {
  blanks = each<List<Text>>(List.filled_by(8, _ => ",2.000"), spellings)
  outcome = send_rows(List.filled_by(41, at => {
    "{Meters.units(250 * at)},{blanks.get(at - 16) else "1435.000,2.000"}"
  }))

  expect outcome.said == [
    "sending 33 samples, from 0.000 m to 10.000 m",
    "skipped 8 rows with no reading",
    "33 of 33 samples were recorded",
  ]
  expect outcome.record
    == header + measured(0, 16) + "uninspected,3.750,6.000,,,not sampled\n" + measured(24, 41)
}

test "one row may be skipped, on a run toward lower chainages" {
  outcome = send_rows(["10,1435,2", "9,1435,2", "8,1435,NaN", "7,1435,2", "6,1435,2"])
  expect outcome.said[..2]
    == ["sending 4 samples, from 10.000 m to 6.000 m", "skipped 1 row with no reading"]
  expect outcome.stretches == [
    "measured,10.000,9.000,,,",
    "uninspected,9.000,7.000,,,not sampled",
    "measured,7.000,6.000,,,",
  ]
}

test "a skipped row is never shown as measured, even within --max-spacing" {
  outcome = send_rows(["0,1435,2", "0.25,,2", "0.5,1435,2"], each("", "--max-spacing 100"))
  expect outcome.record
    == header + measured(0, 1) + "uninspected,0.000,0.500,,,not sampled\n" + measured(2, 3)
}

test "skipped rows at the ends are part of the run, even with one sample between them" {
  outcome = send_rows(["1,,2", "0.75,,2", "0.5,1435,2", "0.25,1435,NaN"])
  expect outcome.said == [
    "sending 1 samples, from 1.000 m to 0.250 m",
    "skipped 3 rows with no reading",
    "1 of 1 samples were recorded",
  ]
  expect outcome.record
    == header
      + "uninspected,1.000,0.500,,,not sampled\n"
      + measured(2, 3)
      + "uninspected,0.500,0.250,,,not sampled\n"
}

// Sizes near a packet's put skipped rows on both sides of its edges.
type RowCount = Int where 0 <= it <= 101

test "the record has every row with both readings, and the rest is not sampled" (
  sizes: [RowCount; 7],
) {
  set_time_limit(120s)
  var has_reading = List<Bool>()
  for at, size in sizes {
    has_reading.grow_by(if at == 1 { size + 1 } else { size }, at % 2 == 1)
  }

  outcome = send_rows(List.filled_by(has_reading.size, at => {
    "{Meters.units(250 * at)},{if has_reading[at] { "1435,2" } else { spellings[at % 8] }}"
  }))

  count = has_reading.count(has => has)
  expect outcome.record
    == model(survey_samples(has_reading.size), "not sampled", at => has_reading[at])
  expect outcome.said.last() == "{count} of {count} samples were recorded"
}
