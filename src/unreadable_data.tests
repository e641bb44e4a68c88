// These tests fill a run whose stored data can't be read, while other cars are sending.
import sim
import server/scenarios { Checkpoint, checkpoint, main_host, set_disk_fault, wait }
import ./rig/data_folder { move_to_tables }
import ./rig/relay { tunnel }
import ./rig/scenes {
  expect_filled, record_of, run_of, send_run, start_fill, start_sender, with_receiver,
}
import ./rig/surveys { survey, tunnel_record, whole_record }

with scenarios

fn has_logged(since: Checkpoint, run: Str, reason: Str) -> Bool {
  since.log_lines().any(line => line.contains(run) and line.contains(reason))
}

test "a fill of a damaged run fails, and another car's run is recorded" {
  set_time_limit(120s)

  // The store reports damage by a panic in the task that reads it, which is tried once a second.
  sim.allow_panics(60)
  with_receiver(() => {
    run = run_of(send_run(tunnel))
    move_to_tables(damaged_at: 500)
    car = start_sender("other", survey())
    wait(5s)
    for _ in 0..2 {
      since = checkpoint()
      expect start_fill(run).wait_for_exit(1m) == 1
      expect record_of(run) == tunnel_record() and has_logged(since, run, "damaged")
      expect since.exit_codes(on: main_host()).is_empty()
    }

    expect car.exit_code() == 0 and record_of(run_of(car)) == whole_record()
  })
}

test "the receiver outlasts a read for a fill that stalls for over a minute" {
  set_time_limit(120s)
  with_receiver(() => {
    run = run_of(send_run(tunnel))
    move_to_tables()
    since = checkpoint()
    filler = start_fill(run)
    _ = run_of(filler)
    set_disk_fault(:stalled("data/store"))
    wait(65s)
    set_disk_fault(:ok)
    wait(1s)
    expect filler.exit_code() == 1 and record_of(run) == tunnel_record()
    expect has_logged(since, run, "in time") and since.exit_codes(on: main_host()).is_empty()
    expect_filled(start_fill(run), run, 2550)
  })
}
