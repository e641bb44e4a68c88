// These tests run the real sender on a simulated network and clock, and play the receiver.
import server/scenarios {
  CommandResult, HostProcess, checkpoint, run_command, start_command, udp_listen_at, write_bytes,
  write_file,
}
import /share/examples
import /share/wire { Packet }

with scenarios

fn with_sender(file: Str, scene: fn()) {
  scenarios.run(main, autostart: false, files: [("in.csv", file)], () => {
    udp_listen_at("receiver", 9000)
    scene()
  })
}

fn start_sender(options: Str = "") -> HostProcess {
  start_command("in.csv --to 127.0.0.1:9000 {options}")
}

fn next_packet() -> Packet? { wire.decode_packet(write_bytes("receiver", [], 1s).bytes()) }

test "the samples are sent in order, at the rate that was asked for" {
  with_sender(examples.file(120), () => {
    _ = start_sender("--rate 1000")
    var times = List<Int>()
    for number in 0..3 {
      packet = next_packet() else panic("no packet")
      expect packet.plan == examples.plan(120) and packet.batch == examples.batch(120, number)
      times.push(checkpoint().at)
    }

    expect times.map(time => time - times[0]) == [0, 50, 100]
  })
}

test "a file may have other columns, and run toward lower chainages" {
  with_sender(
    "\u{feff}cant_mm,note,chainage_m,gauge_mm\r\n-2.5,\"a,\r\nb\",0.25,1435\r\n\r\n0,, -0.5 ,1436",
    () => {
      _ = start_sender()
      expect next_packet()?.batch?.samples == [
        track.Sample { chainage: 0.25, gauge: 1435, cant: -2.5 },
        track.Sample { chainage: -0.5, gauge: 1436, cant: 0 },
      ]
    },
  )
}

table BadRows   | rows: Str               | message: Str {
  no_samples    | ""                      | "the file has no samples"
  stands_still  | "1,0,0\n1,0,0\n"        | "line 3: chainage has to keep"
  turns_back    | "1,0,0\n3,0,0\n2,0,0\n" | "line 4: chainage has to keep"
  turns_forward | "3,0,0\n1,0,0\n2,0,0\n" | "line 4: chainage has to keep"
  short_row     | "1,0,0\n2,0\n"          | "line 3"
  no_reading    | "1,,0\n"                | "gauge_mm"
  too_precise   | "1.0001,0,0\n"          | "chainage_m"
  too_large     | "1,0,1000001\n"         | "cant_mm"
  open_quote    | "1,0,\"0\n"             | "line 2"
}

test "a bad file is refused before anything is sent" {
  bad = each(BadRows.all)
  with_sender("chainage_m,gauge_mm,cant_mm\n{bad.rows}", () => {
    outcome = run_command("in.csv --to 127.0.0.1:9000")
    expect outcome.exit_code == 2 and outcome.stderr.contains(bad.message)
    expect next_packet() is none
  })
}
