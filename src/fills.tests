// Rules 7, 10 and 11: a fill completes a run from its own survey, or is refused, or gives up.
import io
import tasks
import server/scenarios {
  HostProcess, heal_network, host, kill, main_host, partition, power_loss, set_disk_fault, start,
  udp_connect_to, wait, wait_for, write_bytes,
}
import /share/examples
import /share/track { Meters, Sample }
import /share/wire { Fill }
import ./rig/by_hand { ask, gapped_from, send_gapped_run }
import ./rig/relay { Route, dead_link, start_relay, tunnel }
import ./rig/scenes {
  expect_filled, expect_refused, record_of, run_of, send_run, start_fill, start_sender,
  stretches_of, with_receiver,
}
import ./rig/surveys {
  dead_record, file_of, header, measured, model, packets_in, survey, survey_samples, tunnel_record,
  whole_record, without_reasons,
}

with scenarios

// ## Fills that succeed

test "a fill sends only a tunnel's packets, and a second has nothing to send" {
  set_time_limit(120s)
  with_receiver(() => {
    car = send_run(tunnel)
    run = run_of(car)
    expect record_of(run) == tunnel_record()
    expect car.stdout().ends_with("{run}: 2550 samples were lost; send them with --fill {run}\n")

    network = start_relay(:clear)
    filler = start_fill(run, via: network)
    expect filler.wait_for_exit(2500ms) is none and filler.wait_for_exit(500ms) == 0
    expect_filled(filler, run, 2550)
    expect main_host().run_function(() => io.list_names("records")) == ["{run}.csv"]

    expect_filled(start_fill(run, via: network), run, 0)
    expect network.delivered() == List.filled_by(51, i => 100 + i)
  })
}

test "a run whose end was lost is filled over a bad link, though the receiver restarts" {
  set_time_limit(120s)
  (route, lacking) = each((dead_link, 25_000), (Route.passes_one_heartbeat, 30_000))
  with_receiver(() => {
    car = send_run(route)
    run = run_of(car)
    expect car.stderr().ends_with("; try --fill {run}\n")
    if route == dead_link { expect record_of(run) == dead_record() }
    kill()
    start([])

    filler = start_fill(run, options: "--buffer 1", via: start_relay(:lossy(0)))
    expect filler.wait_for_exit(15s) is none
    kill()
    wait(3s)
    start([])
    expect_filled(filler, run, lacking)
  })
}

test "a fill's file may have the same samples written another way" {
  set_time_limit(120s)
  with_receiver(() => {
    run = run_of(send_run(tunnel))
    rows = survey_samples(30_000).map(one => "2,a,{one.gauge},{one.chainage}\n").join("")
    file = "cant_mm,note,gauge_mm,chainage_m\n" + rows.replace("1435.000,", "1435,")
    expect_filled(start_fill(run, file), run, 2550)
  })
}

test "a filled run keeps its own --max-spacing" {
  falling = List.filled_by(200, index => Sample {
    chainage: Meters.units((if index < 100 { 100_000 } else { 95_000 }) - 250 * index),
    gauge: 1435,
    cant: 2,
  })

  is_wide = each(false, true)
  with_receiver(() => {
    spacing = if is_wide { "--max-spacing 6" } else { "" }
    run = run_of(send_run(:drops_packets(1, 2), file_of(falling), "--buffer 1 {spacing}"))
    expect stretches_of(run)[1] == "uninspected,87.750,57.500,,,lost: left the sender's buffer"

    expect start_fill(run, file_of(falling)).wait_for_exit(1m) == 0
    if is_wide {
      expect stretches_of(run) == ["measured,100.000,45.250,,,"]
    } else {
      expect stretches_of(run) == [
        "measured,100.000,75.250,,,",
        "uninspected,75.250,70.000,,,not sampled",
        "measured,70.000,45.250,,,",
      ]
    }

    expect record_of(run) == record_of(run_of(send_run(:clear, file_of(falling), spacing)))
  })
}

// ## Fills that are refused

test "a file with any other sample is refused, whether or not the run lacks anything" {
  set_time_limit(120s)
  route = each(tunnel, Route.clear)
  with_receiver(() => {
    run = run_of(send_run(route))
    file = survey()
    others = [
      file.replace(",1470.000,", ",1435.000,"),
      file.replace("\n0.000,1435.000,2.000", "\n0.000,1435.000,2.001"),
      survey(30_001),
    ]

    for other in others {
      expect_refused(run, other, 2, "not the survey that this run was sent from")
    }
  })
}

test "a fill of a run that the receiver doesn't have makes no record" {
  with_receiver(() => expect_refused("run-0123", survey(), 2, "no such run"))
}

test "a run that's still being sent can't be filled, and ends as it would have" {
  set_time_limit(120s)
  with_receiver(() => {
    car = start_sender("car", survey())
    wait(15s)
    expect_refused(run_of(car), survey(), 1, "still being sent")
    expect car.wait_for_exit(1m) == 0 and record_of(run_of(car)) == whole_record()
  })
}

test "a run from a sender that gave no fingerprint has its record, but is too old to fill" {
  set_time_limit(120s)
  with_receiver(() => {
    run = run_of(send_run(:drops_packets_and_fingerprint(100, 150)))
    expect record_of(run) == tunnel_record()
    expect_refused(run, survey(), 2, "too old to fill")
  })
}

test "a fill that no receiver answers gives up after --linger" {
  with_receiver(() => {
    kill()
    filler = start_fill("run-0123", survey(100), "--linger 5s")
    expect filler.wait_for_exit(4900ms) is none and filler.wait_for_exit(300ms) == 1
    expect filler.stdout() == "" and filler.stderr() == "sender: the receiver didn't answer\n"
  })
}

// ## Fills that are cut off

test "what a killed fill sent is kept, and the next sends only the rest" {
  set_time_limit(120s)
  waits_for_record = each(true, false)
  with_receiver(() => {
    run = run_of(send_run(tunnel))
    network = start_relay(:drops_fill_packets_after(119))
    _ = start_fill(run, via: network)
    wait_for(10s, () => network.delivered().has(119))
    host("depot").kill()
    if waits_for_record {
      wait(11s)
      expect record_of(run) == tunnel_record(before_gap: 6000)
    }

    host("depot").start()
    expect_filled(start_fill(run), run, 1550)
  })
}

test "what a fill sent before a power cut still gets into the record" {
  with_receiver(() => {
    send_gapped_run()
    _ = ask(examples.fill_with(220, 1))
    power_loss()
    start([])
    wait(11s)
    expect stretches_of("east") == gapped_from(1099)
  })
}

test "a fill that loses its link gives up after --linger" {
  set_time_limit(120s)
  with_receiver(() => {
    run = run_of(send_run(dead_link))
    filler = start_fill(run, options: "--rate 50 --linger 12s")
    wait(2500ms)
    partition([host("depot")])
    expect filler.wait_for_exit(11900ms) is none and filler.wait_for_exit(300ms) == 1
    expect record_of(run) == dead_record(before_gap: 5150)
  })
}

test "a fill that loses its link at full rate still says that the receiver didn't answer" {
  set_time_limit(120s)
  with_receiver(() => {
    filler = start_fill(run_of(send_run(dead_link)), options: "--linger 2s")
    wait(2500ms)
    partition([host("depot")])
    expect filler.wait_for_exit(1900ms) is none and filler.wait_for_exit(300ms) == 1
    expect filler.stderr() == "sender: the receiver didn't answer\n"
  })
}

// ## Fills that get nowhere

// It gives up within half a second of `after`, and the record stays as it was.
fn expect_nowhere(filler: HostProcess, run: Str, after: Duration) {
  before = record_of(run)
  expect filler.wait_for_exit(after) is none and filler.wait_for_exit(500ms) == 1
  expect filler.stderr() == "sender: the fill is getting nowhere\n"
  wait(11s)
  expect record_of(run) == before
}

test "a fill over a link that drops long datagrams gives up, and a slow one over a good link doesn't" {
  set_time_limit(120s)
  with_receiver(() => {
    run = run_of(send_run(:drops_packets(100, 101)))
    network = start_relay(:drops_datagrams_over(576))
    expect_nowhere(start_fill(run, options: "--linger 2s", via: network), run, after: 2s)

    filler = start_fill(run, options: "--rate 10 --linger 1s")
    expect filler.wait_for_exit(5s) is none and filler.wait_for_exit(500ms) == 0
    expect_filled(filler, run, 100)
  })
}

// The run lacks 500 packets, so one pass over them would take 25 s, or 500 s at the slow rate.
test "a fill gives up in the middle of a pass, once it has used both --linger and 20 packets" {
  set_time_limit(120s)
  (options, after) = each(("--linger 2s", 2s), ("--linger 2s --rate 50", 19s))
  with_receiver(() => {
    run = run_of(send_run(dead_link))
    network = start_relay(:drops_datagrams_over(576))
    expect_nowhere(start_fill(run, options: options, via: network), run, after)
  })
}

test "a fill gives up if the receiver's disk is full" {
  set_time_limit(120s)
  route = each(Route.drops_packets(100, 101), dead_link)
  with_receiver(() => {
    run = run_of(send_run(route))
    set_disk_fault(:full)
    expect_nowhere(start_fill(run, options: "--linger 2s"), run, after: 2s)
  })
}

// ## Several senders at once

// The first sender's link comes back with a third of its run to go. The fastest fill gets ahead of
// it, and the slowest is still sending long after it has ended.
test "a first sender may come back during a fill" {
  set_time_limit(120s)
  rate = each(250, 1000, 7000)
  with_receiver(() => {
    car = start_sender("car", survey(), "--buffer 10")
    run = run_of(car)
    wait(4975ms)
    partition([host("car")])
    wait(12s)
    expect record_of(run) == dead_record()

    filler = start_fill(run, options: "--rate {rate}")
    wait(3s)
    heal_network()
    expect_filled(filler, run, 25_000)
    expect car.wait_for_exit(1m) == 0 and record_of(run) == whole_record()
  })
}

test "fills of one run at the same time all succeed, except the one with another survey" {
  set_time_limit(120s)
  with_receiver(() => {
    run = run_of(send_run(:drops_packets(1, 2), survey(200), "--buffer 1"))
    files = [survey(200), survey(200).replace(",2.000", ",2.001"), survey(200)]
    exit_codes = simulate(only: [], () => tasks.map_index(3, i => {
      start_sender("depot{i}", files[i], "--fill {run}").wait_for_exit(1m)
    }))

    expect exit_codes == [0, 2, 0] and record_of(run) == header + measured(0, 200)
  })
}

test "fills of one run that are saved together each get their own answer" {
  with_receiver(() => {
    send_gapped_run()
    for address in ["right", "wrong"] { udp_connect_to(address, 8090) }

    main_host().pause(1s)
    _ = ask(examples.fill_with(220, 1), from: "right")
    _ = ask(Fill { ..examples.fill_with(220, 2), fingerprint: 8 }, from: "wrong")
    wait(1s)
    expect wire.decode_answer("east", write_bytes("right", [], 50ms).bytes()) == :accepted(120)
    expect wire.decode_answer("east", write_bytes("wrong", [], 50ms).bytes())
      == :refused(:other_survey)
  })
}

// ## Any loss

type ShortRun = Int where 1 <= it <= 1500
type SmallBuffer = Int where 1 <= it <= 4
type Milliseconds = Int where 0 <= it <= 1500

test "a fill adds just what got through, whenever it's killed, and another completes the record" (
  seed: u16,
  sample_count: ShortRun,
  buffer_size: SmallBuffer,
  killed_after: Milliseconds,
) {
  set_time_limit(120s)
  file = survey(sample_count)
  with_receiver(() => {
    car = start_sender("car", file, "--buffer {buffer_size}", start_relay(:lossy(seed)))
    expect car.wait_for_exit(1m) == 0
    run = run_of(car)

    // The relay may still hold some of the run's packets, so the fill has another.
    host("relay").kill()
    wait(1s)
    var packets = packets_in(record_of(run) else "", survey_samples(sample_count))
    host("relay").start()
    network = start_relay(:lossy(Int(seed) + 1))
    _ = start_fill(run, file, via: network)
    wait(1ms * killed_after)
    host("depot").kill()
    wait(11s)
    for number in network.delivered() { packets.add(number) }

    expect without_reasons(record_of(run))
      == model(survey_samples(sample_count), index => packets.has(index / 50))

    host("depot").start()
    expect start_fill(run, file, via: network).wait_for_exit(5m) == 0
    expect record_of(run) == header + measured(0, sample_count)
  })
}
