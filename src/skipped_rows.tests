// Rules 2 and 9: a row with no reading is skipped, and its track is never shown as measured.
import server/scenarios { kill, start }
import /share/track { Meters }
import ./rig/scenes {
  expect_refused, record_of, run_of, send_run, start_fill, start_sender, stretches_of,
  with_receiver,
}
import ./rig/surveys { blinded, file_with, header, measured, model, survey, survey_samples }

with scenarios

// What the sender printed, without the run's name, and what the record has.
data Outcome { said: List<Text>, record: Text?, stretches: List<Text> }

// The file's last row has no line ending.
fn send_rows(rows: [Text], options: Str = "") -> Outcome {
  var outcome: Outcome? = none
  with_receiver(() => {
    car = start_sender("car", file_with(rows).trim_suffix("\n"), options)
    expect car.wait_for_exit(1m) == 0 and car.stderr() == ""

    run = run_of(car)
    said = car.stdout().lines().map(line => "{line.strip_prefix("{run}: ") else panic("{line}")}")
    outcome = Outcome { said, record: record_of(run), stretches: stretches_of(run) }
  })

  outcome else panic("the scene has run")
}

const spellings: List<Text> = [
  "NaN,2",
  "1435,NaN",
  "nan,NAN",
  "1435,",
  ",",
  `"",2`,
  "1435, NaN ",
  "  ,2",
]

test "rows with no reading are skipped, however that's spelled" {
  blanks = each<List<Text>>(List.filled_by(8, _ => ",2.000"), spellings)
  outcome = send_rows(List.filled_by(41, at => {
    "{Meters.units(250 * at)},{blanks.get(at - 16) else "1435.000,2.000"}"
  }))

  expect outcome.said == [
    "sending 33 samples, from 0.000 m to 10.000 m",
    "skipped 8 rows with no reading",
    "33 of 33 samples were recorded",
  ]
  expect outcome.record
    == header + measured(0, 16) + "uninspected,3.750,6.000,,,not sampled\n" + measured(24, 41)
}

test "one row may be skipped, on a run toward lower chainages" {
  outcome = send_rows(["10,1435,2", "9,1435,2", "8,1435,NaN", "7,1435,2", "6,1435,2"])
  expect outcome.said[..2]
    == ["sending 4 samples, from 10.000 m to 6.000 m", "skipped 1 row with no reading"]
  expect outcome.stretches == [
    "measured,10.000,9.000,,,",
    "uninspected,9.000,7.000,,,not sampled",
    "measured,7.000,6.000,,,",
  ]
}

test "a skipped row is never shown as measured, even within --max-spacing" {
  outcome = send_rows(["0,1435,2", "0.25,,2", "0.5,1435,2"], each("", "--max-spacing 100"))
  expect outcome.record
    == header + measured(0, 1) + "uninspected,0.000,0.500,,,not sampled\n" + measured(2, 3)
}

test "skipped rows at the ends are part of the run, even with one sample between them" {
  outcome = send_rows(["1,,2", "0.75,,2", "0.5,1435,2", "0.25,1435,NaN"])
  expect outcome.said == [
    "sending 1 samples, from 1.000 m to 0.250 m",
    "skipped 3 rows with no reading",
    "1 of 1 samples were recorded",
  ]
  expect outcome.record
    == header
      + "uninspected,1.000,0.500,,,not sampled\n"
      + measured(2, 3)
      + "uninspected,0.500,0.250,,,not sampled\n"
}

// Sizes near a packet's put skipped rows on both sides of its edges.
type RowCount = Int where 0 <= it <= 101

test "the record has every row with both readings, and the rest is not sampled" (
  sizes: [RowCount; 7],
) {
  set_time_limit(120s)
  var has_reading = List<Bool>()
  for at, size in sizes {
    has_reading.grow_by(if at == 1 { size + 1 } else { size }, at % 2 == 1)
  }

  outcome = send_rows(List.filled_by(has_reading.size, at => {
    "{Meters.units(250 * at)},{if has_reading[at] { "1435,2" } else { spellings[at % 8] }}"
  }))

  count = has_reading.count(has => has)
  expect outcome.record
    == model(survey_samples(has_reading.size), "not sampled", at => has_reading[at])
  expect outcome.said.last() == "{count} of {count} samples were recorded"
}

// ## Fills

test "a fill skips the rows that its run did, whether they're empty or NaN" {
  set_time_limit(120s)
  with_receiver(() => {
    file = blinded(6000, 6040)
    car = send_run(:drops_packets(80, 159), file)
    run = run_of(car)
    expect car.stdout().ends_with("{run}: 4000 samples were lost; send them with --fill {run}\n")
    expect stretches_of(run)[1] == "uninspected,999.750,2010.000,,,lost: left the sender's buffer"

    other = file.replace("\n1505.000,,", "\n1505.000,1435.000,")
    expect_refused(run, other, 2, "not the survey that this run was sent from")

    filler = start_fill(run, blinded(6000, 6040, "NaN"))
    expect filler.wait_for_exit(1m) == 0
    expect filler.stdout()
      == "{run}: filling 4000 of 29960 samples\n{run}: 29960 of 29960 samples were recorded\n"
    gap = "uninspected,1499.750,1510.000,,,not sampled\n"
    expect record_of(run) == header + measured(0, 6000) + gap + measured(6040, 30_000)
  })
}

test "a fill can't hide a skipped row by leaving it out, and the run keeps its skipped ends" {
  rows = survey(200)
  inner = rows.replace("\n20.000,1435.000,", "\n20.000,,")
  file = inner.replace("\n0.000,", "\n-1,,2\n0.000,") + "50,,2\n"
  with_receiver(() => {
    run = run_of(send_run(:drops_packets(1, 2), file, "--buffer 1"))
    kill()
    start([])

    cleaned = file.replace("\n20.000,,2.000", "")
    expect_refused(run, cleaned, 2, "not the survey that this run was sent from")

    expect start_fill(run, each(file, inner)).wait_for_exit(1m) == 0
    expect record_of(run)
      == header
        + "uninspected,-1.000,0.000,,,not sampled\n"
        + measured(0, 80)
        + "uninspected,19.750,20.250,,,not sampled\n"
        + measured(81, 200)
        + "uninspected,49.750,50.000,,,not sampled\n"
  })
}
