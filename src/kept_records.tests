// These tests change the receiver's two folders behind its back, so that they no longer agree.
import file_details
import server/scenarios {
  Checkpoint, checkpoint, kill, main_host, read_file_bytes, remove_file, send_sigterm, start, wait,
  write_file,
}
import ./rig/data_folder { back_up, restore }
import ./rig/relay { Route, start_relay, tunnel }
import ./rig/scenes {
  expect_filled, record_of, run_of, send_run, start_fill, start_sender, with_receiver,
}
import ./rig/surveys { header, measured, survey, tunnel_record, whole_record }

with scenarios

// ## A data folder that has lost samples

fn has_warned(since: Checkpoint, run: Str) -> Bool {
  since.log_lines().any(line => line.contains("WARNING") and line.contains(run))
}

test "a backup that was made in mid-run doesn't shorten the finished record" {
  set_time_limit(120s)
  with_receiver(() => {
    car = start_sender("car", survey())
    run = run_of(car)
    wait(10s)
    backup = back_up()
    expect car.wait_for_exit(1m) == 0 and record_of(run) == whole_record()

    restored = checkpoint()
    restore(backup)
    wait(15s)
    expect record_of(run) == whole_record() and has_warned(restored, run)

    send_sigterm()
    restarted = checkpoint()
    start([])
    wait(15s)
    expect record_of(run) == whole_record() and has_warned(restarted, run)

    expect record_of(run_of(send_run(:clear))) == whole_record()
    expect start_fill(run).wait_for_exit(1m) == 0 and record_of(run) == whole_record()
  })
}

test "a fill that's cut off after a restore doesn't undo an earlier fill" {
  set_time_limit(120s)
  with_receiver(() => {
    run = run_of(send_run(tunnel))
    backup = back_up()
    expect_filled(start_fill(run), run, 2550)
    restore(backup)

    since = checkpoint()
    network = start_relay(:drops_fill_packets_after(109))
    expect start_fill(run, options: "--linger 2s", via: network).wait_for_exit(1m) == 1
    wait(15s)
    expect record_of(run) == whole_record() and has_warned(since, run)
    expect_filled(start_fill(run), run, 2050)
  })
}

test "data that's cut short after a crash doesn't shorten a record" {
  set_time_limit(120s)
  with_receiver(() => {
    run = run_of(send_run(tunnel))
    kill()
    journals = ["data/state.0", "data/state.1"].map(path => (path, read_file_bytes(path) else []))
    (path, bytes) = journals.max_by(journal => journal.1.size) else panic("there are two")
    write_file(path, bytes[..bytes.size / 3])

    since = checkpoint()
    start([])
    wait(15s)
    expect record_of(run) == tunnel_record() and has_warned(since, run)
  })
}

// ## A record that has been lost or changed

test "a fill puts back a record that was deleted, cut short or edited" {
  set_time_limit(120s)
  whole = whole_record()
  left = each<Text?>(none, "{whole.first_bytes(whole.size / 2)}", whole.replace("1470.", "1436."))
  with_receiver(() => {
    run = run_of(send_run(:clear))
    path = "records/{run}.csv"
    if left is some(text) { write_file(path, text) } else { remove_file(path) }
    expect_filled(start_fill(run), run, 0)
  })
}

test "a fill fails if it can't put back a record that was deleted" {
  with_receiver(() => {
    run = run_of(send_run(:clear, survey(200)))
    remove_file("records/{run}.csv")
    main_host().run_function(() => file_details.chmod("records", 0o500))
    filler = start_fill(run, survey(200), "--linger 2s")
    expect filler.wait_for_exit(3s) == 1 and record_of(run) is none
    expect filler.stderr() == "sender: the receiver didn't confirm the run's record\n"
  })
}

type Mishap = nothing | deleted | cut(u16) | changed(u16, byte: u8) | added_to(byte: u8)

fn Mishap.befall(self, path: Str) {
  var record = read_file_bytes(path) else panic("the run has a record")
  match self {
    :nothing => return
    :deleted => return remove_file(path)
    :cut(at) => record.truncate(at % record.size)
    :changed(at, byte) => record[at % record.size] = byte
    :added_to(byte) => record.push(byte)
  }

  write_file(path, record)
}

data Round { mishap: Mishap, has_restart: Bool }

test "whatever has become of a record, each fill leaves it whole as it exits" (
  rounds: [Round; 3],
  has_lost_samples: Bool,
  seed: u16,
) {
  set_time_limit(120s)
  with_receiver(() => {
    route: Route = if has_lost_samples { :drops_packets(1, 2) } else { :clear }
    run = run_of(send_run(route, survey(170), "--buffer 1"))
    network = start_relay(:lossy(seed))
    for round in rounds {
      round.mishap.befall("records/{run}.csv")
      if round.has_restart {
        kill()
        start([])
      }

      expect start_fill(run, survey(170), via: network).wait_for_exit(1m) == 0
      expect record_of(run) == header + measured(0, 170)
    }
  })
}
