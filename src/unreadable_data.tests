// Rule 12: a run whose stored data can't be read stops no other.
import sim
import server/scenarios {
  Checkpoint, becomes_true, checkpoint, main_host, set_disk_fault, wait, write_bytes,
}
import /share/examples
import /share/track { PacketNumber, RunName, SampleCount }
import /share/wire { Fill, Packet }
import ./rig/data_folder { move_to_tables }
import ./rig/relay { tunnel }
import ./rig/scenes {
  expect_filled, record_of, run_of, send_run, start_fill, start_sender, stretches_of, with_receiver,
}
import ./rig/surveys { survey, tunnel_record, whole_record }

with scenarios

// ## Real runs

fn has_logged(since: Checkpoint, run: Str, reason: Str) -> Bool {
  since.log_lines().any(line => line.contains(run) and line.contains(reason))
}

test "a fill of a damaged run fails, and another car's run is recorded" {
  set_time_limit(120s)

  // The store reports damage by a panic in the task that reads it, which is tried once a second.
  sim.allow_panics(60)
  with_receiver(() => {
    run = run_of(send_run(tunnel))
    move_to_tables(damaged_at: 500)
    car = start_sender("other", survey())
    wait(5s)
    for _ in 0..2 {
      since = checkpoint()
      expect start_fill(run).wait_for_exit(1m) == 1
      expect record_of(run) == tunnel_record() and has_logged(since, run, "damaged")
      expect since.exit_codes(on: main_host()).is_empty()
    }

    expect car.exit_code() == 0 and record_of(run_of(car)) == whole_record()
  })
}

test "the receiver outlasts a read for a fill that stalls for over a minute" {
  set_time_limit(120s)
  with_receiver(() => {
    run = run_of(send_run(tunnel))
    move_to_tables()
    since = checkpoint()
    filler = start_fill(run)
    _ = run_of(filler)
    set_disk_fault(:stalled("data/store"))
    wait(65s)
    set_disk_fault(:ok)
    wait(1s)
    expect filler.exit_code() == 1 and record_of(run) == tunnel_record()
    expect has_logged(since, run, "in time") and since.exit_codes(on: main_host()).is_empty()
    expect_filled(start_fill(run), run, 2550)
  })
}

// ## Runs that are sent by hand

type AmongSamples = Int where 200 <= it <= 800

// Sends one of a run's packets as its first sender would, or as a fill, and doesn't wait.
fn post(name: RunName, sample_count: SampleCount, number: PacketNumber, is_fill: Bool) {
  datagram = if is_fill {
    wire.encode_fill(Fill { ..examples.fill_with(sample_count, number), run: name })
  } else {
    wire.encode_packet(Packet {
      ..examples.fillable(examples.packet(sample_count, number)),
      run: name,
    })
  }

  _ = write_bytes("car", datagram, 1ms)
}

test "a damaged run's record is tried every 5 s, and no other record waits for that" {
  set_time_limit(120s)
  sim.allow_panics(3)
  with_receiver(options: ["--silence", "2s"], () => {
    for number in 0..300 { post("east", 20_000, number, is_fill: false) }

    move_to_tables(damaged_at: 500)
    since = checkpoint()
    for turn in 0..14 {
      wait(1s)
      post("west-{turn}", 3, 0, is_fill: false)
      expect becomes_true(100ms, () => not stretches_of("west-{turn}").is_empty())
    }

    expect since.log_lines().count(line => line.contains("east") and line.contains("damaged")) == 3
  })
}

test "wherever a run is damaged and whoever sends to it, others that are saved with it go on" (
  damaged_at: AmongSamples,
  is_fill: Bool,
) {
  set_time_limit(120s)

  // The store reports damage by a panic in the task that reads it. This allows none in main's.
  sim.allow_panics(20)
  with_receiver(options: ["--silence", "2s"], () => {
    for number in 0..400 {
      if number % 8 != 4 { post("east", 20_000, number, is_fill: false) }
    }

    for name in ["north", "west"] { post(name, 100, 0, is_fill: false) }

    wait(3s)
    record = record_of("east")
    move_to_tables(damaged_at)
    since = checkpoint()

    // The packets that "east" lacks have the receiver read all of its others.
    for name in ["north", "west"] {
      main_host().pause(1s)
      for number in 4..400 by 8 {
        post("east", 20_000, number, is_fill)
        if number == 204 { post(name, 100, 1, is_fill) }
      }

      wait(1200ms)
      expect stretches_of(name) == ["measured,1000.000,1099.000,,,"]
    }

    wait(3s)
    expect record_of("east") == record and since.exit_codes().is_empty()
    expect since.log_lines().any(line => line.contains("east") and line.contains("damaged"))
  })
}
