// Rule 8: a record keeps its samples, even if the data folder no longer has them.
import file_details
import server/scenarios {
  Checkpoint, becomes_true, checkpoint, kill, main_host, send_sigterm, start, wait, write_file,
}
import /share/examples
import /share/track { PacketNumber }
import ./rig/by_hand { ask, gapped_from, send, send_gapped_run }
import ./rig/data_folder { Backup, back_up, cut_journal, restore }
import ./rig/relay { start_relay, tunnel }
import ./rig/scenes {
  expect_filled, expect_refused, record_of, run_of, send_run, start_fill, start_sender,
  stretches_of, with_receiver,
}
import ./rig/surveys { plain, survey, tunnel_record, whole_record }

with scenarios

// ## Real runs

fn has_warned(since: Checkpoint, run: Str) -> Bool {
  since.log_lines().any(line => line.contains("WARNING") and line.contains(run))
}

test "a backup that was made in mid-run doesn't shorten the finished record" {
  set_time_limit(120s)
  with_receiver(() => {
    car = start_sender("car", survey())
    run = run_of(car)
    wait(10s)
    backup = back_up()
    expect car.wait_for_exit(1m) == 0 and record_of(run) == whole_record()

    restored = checkpoint()
    restore(backup)
    wait(15s)
    expect record_of(run) == whole_record() and has_warned(restored, run)

    send_sigterm()
    restarted = checkpoint()
    start([])
    wait(15s)
    expect record_of(run) == whole_record() and has_warned(restarted, run)

    expect record_of(run_of(send_run(:clear))) == whole_record()
    expect start_fill(run).wait_for_exit(1m) == 0 and record_of(run) == whole_record()
  })
}

test "a fill that's cut off after a restore doesn't undo an earlier fill" {
  set_time_limit(120s)
  with_receiver(() => {
    run = run_of(send_run(tunnel))
    backup = back_up()
    expect_filled(start_fill(run), run, 2550)
    restore(backup)

    since = checkpoint()
    network = start_relay(:drops_fill_packets_after(109))
    expect start_fill(run, options: "--linger 2s", via: network).wait_for_exit(1m) == 1
    wait(15s)
    expect record_of(run) == whole_record() and has_warned(since, run)
    expect_filled(start_fill(run), run, 2050)
  })
}

test "data that's cut short after a crash doesn't shorten a record" {
  set_time_limit(120s)
  with_receiver(() => {
    run = run_of(send_run(tunnel))
    kill()
    cut_journal()

    since = checkpoint()
    start([])
    wait(15s)
    expect record_of(run) == tunnel_record() and has_warned(since, run)
  })
}

test "with an empty data folder, a run can't be filled, and its record stays" {
  set_time_limit(120s)
  with_receiver(() => {
    run = run_of(send_run(tunnel, plain(30_000)))
    restore([])
    expect_refused(run, plain(30_000), 2, "no such run")
  })
}

// ## Runs that are sent by hand

type FivePackets = Int where 0 <= it <= 4

type Event =
  | sent(FivePackets, has_buffer: Bool)
  | filled(FivePackets)
  | backed_up
  | restored(u8)  // any of the backups so far

fn recorded_samples() -> Set<Text> {
  record = record_of("east") else ""
  Set.of(record.lines().filter(line => line.starts_with("sample,")).map(line => "{line}"))
}

table Alteration | from: Str             | to: Str                  | is_kept: Bool {
  other_gauge    | ",1435.007,"          | ",1436.000,"             | true
  other_cant     | ",-0.007,"            | ",-0.008,"               | true
  quoted         | "\nsample,1007.000,"  | "\n\"sample\",1007.000," | true
  cut_row        | ",1435.219,-0.219,\n" | ",14"                    | false
  removed_row    | "sample,1007.000,"    | "a note,"                | false
  line_endings   | "\n"                  | "\r\n"                   | false
}

test "a record that was altered is only replaced by part of a run if that has all of its samples" {
  alteration = each(Alteration.all)
  with_receiver(() => {
    send_gapped_run()
    altered = (record_of("east") else "").replace(alteration.from, alteration.to)
    write_file("records/east.csv", altered)
    _ = ask(examples.fill_with(220, 1))
    wait(11s)
    if alteration.is_kept {
      expect record_of("east") == altered
    } else {
      expect stretches_of("east") == gapped_from(1099)
    }
  })
}

test "a run whose record is left as it is isn't confirmed, and is warned of just once" {
  with_receiver(() => {
    backup = back_up()
    send_gapped_run()
    restore(backup)
    since = checkpoint()
    for _ in 0..20 {
      expect send(examples.heartbeat(220, 5, 5)) is none
      wait(1s)
    }

    expect since.log_lines().count(line => line.contains("WARNING")) == 1
    expect stretches_of("east") == gapped_from(1049)
  })
}

test "a record that can't be read isn't replaced by part of a run" {
  with_receiver(() => {
    send_gapped_run()
    main_host().run_function(() => file_details.chmod("records/east.csv", 0o200))
    _ = ask(examples.fill_with(220, 1))
    wait(11s)
    expect stretches_of("east") == gapped_from(1049)
  })
}

test "whatever is restored, a record gains what it can and loses nothing, and a fill completes it" (
  events: [Event; 8],
) {
  set_time_limit(120s)
  with_receiver(options: ["--silence", "1s"], () => {
    _ = send(examples.fillable(examples.heartbeat(220, 0, 0)))
    var stored = Set<Int>(), expected = Set<Int>()
    var backups: List<(Backup, Set<Int>)> = [(back_up(), stored)]
    for event in events {
      match event {
        :sent(number, has_buffer) => {
          _ = send(
            examples.fillable(examples.packet(220, number, if has_buffer { 0 } else { number }))
          )
          stored.add(number)
        }
        :filled(number) => {
          _ = ask(examples.fill_with(220, number))
          stored.add(number)
        }
        :backed_up => backups.push((back_up(), stored))
        :restored(choice) => {
          (backup, packets) = backups[choice % backups.size]
          restore(backup)
          stored = packets
        }
      }

      wait(1500ms)
      if stored.has_all(expected) { expected = stored }
      samples =
        expected.keys().flat_map(number => examples.batch(220, PacketNumber(number)).samples)
      expect recorded_samples()
        == Set.of(samples.map(one => "sample,{one.chainage},,{one.gauge},{one.cant},"))
    }

    for number in 0..5 { _ = ask(examples.fill_with(220, number)) }

    expect becomes_true(1s, () => ask(examples.fill(:heartbeat)) == :recorded(220))
    expect recorded_samples().size == 220
  })
}
