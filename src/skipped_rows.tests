// These tests send files that have rows with no reading, and read the real receiver's record.
import server/scenarios { host, read_file }
import /share/track { Meters }
import ./main
import ./sender/main as sender

with scenarios

// What the sender printed, without the run's name, and the record's rows.
data Outcome { said: List<Text>, record: List<Text> }

fn send(rows: [Text], options: Str = "") -> Outcome {
  var outcome = Outcome { said: [], record: [] }
  settings: [Str] = ["--listen", "0.0.0.0:8090", "--data", "data", "--records", "records"]
  scenarios.run(main.main, settings: settings, other_programs: _ => sender.main(), () => {
    host("car").write_file("in.csv", "chainage_m,gauge_mm,cant_mm\n" + rows.join("\n"))
    car = host("car").start_command("in.csv --to server:8090 {options}", program: "sender")
    expect car.wait_for_exit(1m) == 0 and car.stderr() == ""

    output = car.stdout()
    run = output.cut(':').0
    record = read_file("records/{run}.csv") else panic("there's no record")
    outcome.said = output.lines().map(line => "{line.strip_prefix("{run}: ") else panic("{line}")}")
    outcome.record = record.lines()[1..].map(line => "{line}")
  })

  outcome
}

fn Outcome.stretches(self) -> List<Text> { @record.filter(row => not row.starts_with("sample,")) }

// The record's rows for a measured stretch, from one quarter of a meter to another.
fn measured(first: Int, last: Int) -> List<Text> {
  var rows: List<Text> = ["measured,{Meters.units(250 * first)},{Meters.units(250 * last)},,,"]
  for at in first..=last {
    rows.push("sample,{Meters.units(250 * at)},,1435.000,2.000,")
  }

  rows
}

const spellings: List<Text> = [
  "NaN,2",
  "1435,NaN",
  "nan,NAN",
  "1435,",
  ",",
  `"",2`,
  "1435, NaN ",
  "  ,2",
]

test "rows with no reading are skipped, however that's spelled" {
  blanks = each<List<Text>>(List.filled_by(8, _ => ",2.000"), spellings)
  outcome = send(List.filled_by(41, at => {
    "{Meters.units(250 * at)},{blanks.get(at - 16) else "1435.000,2.000"}"
  }))

  expect outcome.said == [
    "sending 33 samples, from 0.000 m to 10.000 m",
    "skipped 8 rows with no reading",
    "33 of 33 samples were recorded",
  ]
  expect outcome.record
    == measured(0, 15) + ["uninspected,3.750,6.000,,,not sampled"] + measured(24, 40)
}

test "one row may be skipped, on a run toward lower chainages" {
  outcome = send(["10,1435,2", "9,1435,2", "8,1435,NaN", "7,1435,2", "6,1435,2"])
  expect outcome.said[..2]
    == ["sending 4 samples, from 10.000 m to 6.000 m", "skipped 1 row with no reading"]
  expect outcome.stretches() == [
    "measured,10.000,9.000,,,",
    "uninspected,9.000,7.000,,,not sampled",
    "measured,7.000,6.000,,,",
  ]
}

test "a skipped row is never shown as measured, even within --max-spacing" {
  outcome = send(["0,1435,2", "0.25,,2", "0.5,1435,2"], each("", "--max-spacing 100"))
  expect outcome.record
    == measured(0, 0) + ["uninspected,0.000,0.500,,,not sampled"] + measured(2, 2)
}

test "skipped rows at the ends are part of the run, even with one sample between them" {
  outcome = send(["1,,2", "0.75,,2", "0.5,1435,2", "0.25,1435,NaN"])
  expect outcome.said == [
    "sending 1 samples, from 1.000 m to 0.250 m",
    "skipped 3 rows with no reading",
    "1 of 1 samples were recorded",
  ]
  expect outcome.record
    == ["uninspected,1.000,0.500,,,not sampled"]
      + measured(2, 2)
      + ["uninspected,0.500,0.250,,,not sampled"]
}

// The record of a row every quarter of a meter, worked out from which of them have readings.
fn model(has_reading: [Bool]) -> List<Text> {
  var rows = List<Text>(), first = 0
  for last in 0..has_reading.size {
    if has_reading.get(last + 1) == has_reading[first] { continue }
    if has_reading[first] {
      rows.append(measured(first, last))
    } else {
      from = Meters.units(250 * max(first - 1, 0))
      to = Meters.units(250 * min(last + 1, has_reading.size - 1))
      rows.push("uninspected,{from},{to},,,not sampled")
    }

    first = last + 1
  }

  rows
}

// Sizes near a packet's put skipped rows on both sides of its edges.
type RowCount = Int where 0 <= it <= 101

test "the record has every row with both readings, and the rest is not sampled" (
  sizes: [RowCount; 7],
) {
  set_time_limit(120s)
  var has_reading = List<Bool>()
  for at, size in sizes {
    has_reading.grow_by(if at == 1 { size + 1 } else { size }, at % 2 == 1)
  }

  outcome = send(List.filled_by(has_reading.size, at => {
    "{Meters.units(250 * at)},{if has_reading[at] { "1435,2" } else { spellings[at % 8] }}"
  }))

  count = has_reading.count(has => has)
  expect outcome.record == model(has_reading)
  expect outcome.said.last() == "{count} of {count} samples were recorded"
}
