// Rule 9: which files the sender takes, and which it refuses before anything is sent.
import server/scenarios { CommandResult, run_command, write_bytes }
import /share/track { Sample }
import /src/rig/sender_alone { next_packet, start_alone, with_sender }

with scenarios

test "a file may have other columns, and run toward lower chainages" {
  with_sender(
    "\u{feff}cant_mm,note,chainage_m,gauge_mm\r\n-2.5,\"a,b\",0.25,1435\r\n\r\n0,, -0.5 ,1436",
    () => {
      _ = start_alone()
      expect next_packet()?.batch?.samples == [
        Sample { chainage: 0.25, gauge: 1435, cant: -2.5 },
        Sample { chainage: -0.5, gauge: 1436, cant: 0 },
      ]
    },
  )
}

table BadRows   | rows: Str               | message: Str {
  no_samples    | ""                      | "the file has no samples"
  stands_still  | "1,0,0\n1,0,0\n"        | "line 3: chainage has to keep"
  turns_back    | "1,0,0\n3,0,0\n2,0,0\n" | "line 4: chainage has to keep"
  turns_forward | "3,0,0\n1,0,0\n2,0,0\n" | "line 4: chainage has to keep"
  short_row     | "1,0,0\n2,0\n"          | "line 3"
  no_reading    | "1,,0\n"                | "the file has no samples"
  no_readings   | "0,,2\n1,1435,NaN\n"    | "the file has no samples"
  bad_reading   | "1,x,0\n"               | "gauge_mm"
  bad_gauge     | "1,x,\n"                | "gauge_mm"
  bad_cant      | "1,NaN,1000001\n"       | "cant_mm"
  skips_back    | "1,,0\n3,,0\n2,0,0\n"   | "line 4: chainage has to keep"
  too_precise   | "1.0001,0,0\n"          | "chainage_m"
  too_large     | "1,0,1000001\n"         | "cant_mm"
  open_quote    | "1,0,\"0\n"             | "line 2"
}

test "a bad file is refused before anything is sent" {
  bad = each(BadRows.all)
  with_sender("chainage_m,gauge_mm,cant_mm\n{bad.rows}", () => {
    outcome = run_command("in.csv --to 127.0.0.1:9000")
    expect outcome.exit_code == 2 and outcome.stderr.contains(bad.message)
    expect next_packet() is none
  })
}

test "a bad row isn't taken for one with no reading" {
  row = each("2,n/a,2", "2,inf,2", "2,-NaN,2", "2,,x", ",1435,2", "NaN,,", ",,", "2,", "0,,2")
  with_sender("chainage_m,gauge_mm,cant_mm\n0,1435,2\n{row}\n5,1435,2\n", () => {
    outcome = run_command("in.csv --to 127.0.0.1:9000")
    expect outcome.exit_code == 2 and outcome.stdout == "" and outcome.stderr.contains("line 3")
    expect next_packet() is none
  })
}

fn file_with_notes(notes: [Str]) -> Text {
  rows = ["0,1435,2", "0.25,1435,2", "0.5,1470,2", "0.75,1435,2"]
  lines = List.filled_by(notes.size, at => "\n{rows[at]},{notes[at]}")
  "chainage_m,gauge_mm,cant_mm,note{lines.join("")}"
}

fn expect_line_break(line: Int, options: Str = "") {
  expect run_command("in.csv --to 127.0.0.1:9000 {options}") == CommandResult {
    exit_code: 2,
    stdout: "",
    stderr: "sender: line {line}: a quoted cell has a line break, but each row has to be one line\n",
  }

  expect write_bytes("receiver", [], 1s).bytes().is_empty()
}

test "ditto marks, or a note of two lines, have the file refused" {
  notes = each<List<Str>>(["wet", `"`, `"`, ""], ["wet", "\"wet\nrail\"", "", ""])
  with_sender(file_with_notes(notes) + "\n", () => expect_line_break(3, each("", "--fill east")))
}

test "quotes that are written as CSV has them hide no row" {
  file = file_with_notes([`"wet, 2"" deep"`, `""""`, `""""`, ""]) + each("", "\n")
  with_sender(file, () => {
    _ = start_alone()
    samples = next_packet()?.batch?.samples else []
    expect samples.map(one => "{one.chainage},{one.gauge}")
      == ["0.000,1435.000", "0.250,1435.000", "0.500,1470.000", "0.750,1435.000"]
  })
}

test "a column that's missing isn't taken for an empty one" {
  (header, missing) = each(("chainage_m,gauge_mm", "cant_mm"), ("gauge_mm,cant_mm", "chainage_m"))
  with_sender("{header}\n0,\n", () => {
    outcome = run_command("in.csv --to 127.0.0.1:9000")
    expect outcome.exit_code == 2
    expect outcome.stderr == "sender: \"{missing}: there's no column with this name, on line 2\"\n"
  })
}

test "a chainage that's out of range is refused by its column and its line" {
  with_sender("chainage_m,gauge_mm,cant_mm\n1000000000.001,1435,2\n", () => {
    outcome = run_command("in.csv --to 127.0.0.1:9000")
    expect outcome.exit_code == 2
    expect outcome.stderr.contains("chainage_m") and outcome.stderr.contains("line 2")
  })
}
