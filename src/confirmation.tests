// Rule 6: a run or a fill is only confirmed once its record is on disk.
import file_details
import server/scenarios {
  kill, main_host, power_loss, read_file_bytes, remove_file, start, wait, write_file,
}
import /share/examples
import /share/wire { Packet }
import ./rig/by_hand { ask, gapped_from, send, send_gapped_run }
import ./rig/relay { Route, start_relay }
import ./rig/scenes {
  expect_filled, record_of, run_of, send_run, start_fill, start_sender, stretches_of, with_receiver,
}
import ./rig/surveys {
  header, measured, model, packets_in, sample, survey, survey_samples, whole_record,
  without_reasons,
}

with scenarios

// ## Runs

test "a run is confirmed once its record is written" {
  with_receiver(() => {
    expect send(examples.packet(3, 0)) is none
    expect send(examples.heartbeat(3, 0, 1)) == :recorded(3)
    expect record_of("east") == """
      kind,chainage_m,to_chainage_m,gauge_mm,cant_mm,reason
      measured,1000.000,1002.000,,,
      sample,1000.000,,1435.000,0.000,
      sample,1001.000,,1435.001,-0.001,
      sample,1002.000,,1435.002,-0.002,

      """
  })
}

test "a run isn't confirmed while its record can't be written" {
  with_receiver(() => {
    write_file("records/east.csv/in-the-way", "")
    _ = send(examples.packet(3, 0))
    expect send(examples.heartbeat(3, 0, 1)) is none

    _ = send(Packet { ..examples.packet(3, 0), run: "west" })
    wait(6s)
    expect stretches_of("west") == ["measured,1000.000,1002.000,,,"]
    expect send(examples.heartbeat(3, 0, 1)) is none
  })
}

test "a first sender that's still waiting is confirmed with what a fill has added" {
  with_receiver(() => {
    send_gapped_run()
    _ = ask(examples.fill_with(220, 1))
    expect send(examples.heartbeat(220, 4, 5)) is none
    expect send(examples.heartbeat(220, 4, 5)) == :recorded(120)
    expect stretches_of("east") == gapped_from(1099)
  })
}

test "whatever fails, a record is truthful, and one that was confirmed is on disk" {
  set_time_limit(120s)
  has_begun = each(false, true)
  with_receiver(() => {
    car = start_sender("car", examples.file(170), "--rate 250 --linger 1m")
    if has_begun { wait(150ms) }
    simulate(() => wait(1s))
    exit_code = car.wait_for_exit(2m)

    // The car itself may be ended by SIGKILL or SIGTERM, or fail to read its file.
    has_car_failed =
      exit_code is some(137 | 143) or car.stderr().starts_with(`sender: "./in.csv": `)
    if has_car_failed { wait(20s) }
    power_loss()

    // A car that was ended at once has no run to wait for.
    record = without_reasons(record_of(car.stdout().cut(':').0))
    samples = examples.samples(170)
    if not has_car_failed {
      // The sender's buffer holds the whole run, so nothing has to be lost.
      expect exit_code == 0 and record == model(samples, _ => true)
    } else if has_begun or not record.is_empty() {
      arrived = packets_in(record, samples)
      expect record == model(samples, index => arrived.has(index / 50))
      if has_begun { expect arrived.has(0) }
    }
  })
}

// ## Fills

test "a fill is confirmed once the record has been written with every sample" {
  with_receiver(() => {
    send_gapped_run()
    expect ask(examples.fill(:begin)) == :accepted(70)
    expect ask(examples.fill_with(220, 3)) == :accepted(120)
    expect ask(examples.fill_with(220, 1)) == :accepted(170)
    expect stretches_of("east") == gapped_from(1049)

    expect ask(examples.fill_with(220, 2)) == :accepted(220)

    // That answer didn't wait for the record.
    wait(50ms)
    expect ask(examples.fill(:heartbeat)) == :recorded(220)
    expect stretches_of("east") == ["measured,1000.000,1219.000,,,"]
  })
}

test "a fill isn't confirmed while the record can't be written" {
  with_receiver(() => {
    write_file("records/east.csv/in-the-way", "")
    _ = send(examples.fillable(examples.heartbeat(3, 1, 1)))
    _ = ask(examples.fill_with(3, 0))
    wait(6s)
    expect ask(examples.fill(:heartbeat)) == :accepted(3)
  })
}

test "whatever fails during a fill, the record is truthful, and whole if it was confirmed" {
  set_time_limit(120s)
  with_receiver(() => {
    run = run_of(send_run(:drops_packets(1, 2), survey(170), "--buffer 1"))
    filler = start_fill(run, survey(170), "--rate 250 --linger 1m")
    simulate(() => wait(1s))
    exit_code = filler.wait_for_exit(2m)

    // The fill itself may be ended by SIGKILL or SIGTERM, or fail to read its file.
    has_failed = exit_code is some(137 | 143) or filler.stderr().starts_with(`sender: "./in.csv": `)
    if has_failed { wait(20s) }
    power_loss()

    record = record_of(run) else panic("a record is never removed")
    packets = packets_in(record, survey_samples(170))
    expect without_reasons(record) == model(survey_samples(170), index => packets.has(index / 50))
    expect packets.has(0) and packets.has(3)
    if not has_failed {
      expect exit_code == 0 and record == header + measured(0, 170)
    }
  })
}

// ## A record that has been lost or changed

test "a fill puts back a record that was deleted, cut short or edited" {
  set_time_limit(120s)
  whole = whole_record()
  left = each<Text?>(none, "{whole.first_bytes(whole.size / 2)}", whole.replace("1470.", "1436."))
  with_receiver(() => {
    run = run_of(send_run(:clear))
    path = "records/{run}.csv"
    if left is some(text) { write_file(path, text) } else { remove_file(path) }
    expect_filled(start_fill(run), run, 0)
  })
}

test "a fill fails if it can't put back a record that was deleted" {
  with_receiver(() => {
    run = run_of(send_run(:clear, survey(200)))
    remove_file("records/{run}.csv")
    main_host().run_function(() => file_details.chmod("records", 0o500))
    filler = start_fill(run, survey(200), "--linger 2s")
    expect filler.wait_for_exit(3s) == 1 and record_of(run) is none
    expect filler.stderr() == "sender: the receiver didn't confirm the run's record\n"
  })
}

type Mishap = nothing | deleted | cut(u16) | changed(u16, byte: u8) | added_to(byte: u8)

fn Mishap.befall(self, path: Str) {
  var record = read_file_bytes(path) else panic("the run has a record")
  match self {
    :nothing => return
    :deleted => return remove_file(path)
    :cut(at) => record.truncate(at % record.size)
    :changed(at, byte) => record[at % record.size] = byte
    :added_to(byte) => record.push(byte)
  }

  write_file(path, record)
}

data Round { mishap: Mishap, has_restart: Bool }

test "whatever has become of a record, each fill leaves it whole as it exits" (
  rounds: [Round; 3],
  has_lost_samples: Bool,
  seed: u16,
) {
  set_time_limit(120s)
  with_receiver(() => {
    route: Route = if has_lost_samples { :drops_packets(1, 2) } else { :clear }
    run = run_of(send_run(route, survey(170), "--buffer 1"))
    network = start_relay(:lossy(seed))
    for round in rounds {
      round.mishap.befall("records/{run}.csv")
      if round.has_restart {
        kill()
        start([])
      }

      expect start_fill(run, survey(170), via: network).wait_for_exit(1m) == 0
      expect record_of(run) == header + measured(0, 170)
    }
  })
}
