// Rules 1, 2 and 4: a record has each sample that arrived, once, and the rest is uninspected.
import io
import tasks
import server/scenarios {
  HostProcess, checkpoint, heal_network, host, main_host, partition, power_loss, start, wait,
}
import /share/examples
import /share/track { SampleCount }
import /share/wire { Packet }
import ./rig/by_hand { send }
import ./rig/relay { start_relay, tunnel }
import ./rig/scenes { record_of, run_of, send_run, start_sender, stretches_of, with_receiver }
import ./rig/surveys { file_with, header, measured, model, plain, sample, without_reasons }

with scenarios

// ## Real runs

// The record of an example run has to have just the samples that `has_arrived` says.
fn expect_record(car: HostProcess, sample_count: SampleCount, has_arrived: fn(Int) -> Bool) {
  expect without_reasons(record_of(run_of(car)))
    == model(examples.samples(sample_count), has_arrived)
}

type ShortRun = Int where 1 <= it <= 600
type SmallBuffer = Int where 1 <= it <= 12

test "the record has just the samples that got through, and the rest is uninspected" (
  seed: u16,
  sample_count: ShortRun,
  buffer_size: SmallBuffer,
) {
  set_time_limit(120s)
  with_receiver(() => {
    network = start_relay(:lossy(seed))
    car = start_sender("car", examples.file(sample_count), "--buffer {buffer_size}", network)
    expect car.wait_for_exit(1m) == 0
    wait(1s)

    delivered = Set.of(network.delivered())
    expect_record(car, sample_count, index => delivered.has(index / 50))

    // What never left the sender's buffer was always repaired.
    packet_count = sample_count.ceil_div(50)
    for number in max(packet_count - buffer_size, 0)..packet_count { expect delivered.has(number) }
  })
}

test "cars that send at the same time, under one name, each get their own record" {
  set_time_limit(120s)
  with_receiver(() => {
    cars = simulate(only: [], () => tasks.map_index(3, i => {
      car = start_sender("car{i}", examples.file(60 + i))
      expect car.wait_for_exit(1m) == 0
      car
    }))

    for i, car in cars { expect_record(car, 60 + i, _ => true) }
  })
}

test "a car that passes through a tunnel loses only what its buffer couldn't hold" {
  with_receiver(() => {
    car = start_sender("car", examples.file(1000), "--rate 50 --buffer 4")
    wait(2500ms)
    partition([host("car")])
    wait(13s)
    expect_record(car, 1000, index => index < 150)

    heal_network()
    expect car.wait_for_exit(1m) == 0
    expect_record(car, 1000, index => index < 150 or index >= 600)
  })
}

test "a step of over --max-spacing in the car's own file is shown as not sampled" {
  with_receiver(() => {
    car = start_sender(
      "car",
      file_with(["0,1435,0", "0.25,1436,1", "0.501,1437,2"]),
      "--max-spacing 0.25",
    )
    expect car.wait_for_exit(1m) == 0
    expect record_of(run_of(car)) == """
      kind,chainage_m,to_chainage_m,gauge_mm,cant_mm,reason
      measured,0.000,0.250,,,
      sample,0.000,,1435.000,0.000,
      sample,0.250,,1436.000,1.000,
      uninspected,0.250,0.501,,,not sampled
      measured,0.501,0.501,,,
      sample,0.501,,1437.000,2.000,

      """
  })
}

test "a car that dies leaves the rest of its run uninspected" {
  with_receiver(() => {
    car = start_sender("car", examples.file(1000), "--rate 50")
    wait(2500ms)
    host("car").kill()
    wait(11s)
    expect_record(car, 1000, index => index < 150)
  })
}

test "each record's totals are logged" {
  set_time_limit(120s)
  (file, totals) = each(
    (plain(30_000), "27450 of 30000 samples; uninspected: 637.750 m, stretches: 1"),
    (
      file_with(["10,1435,2", "9.75,1435,2", "5,1435,2", "4.75,,2"]),
      "3 of 3 samples; uninspected: 5.000 m, stretches: 2",
    ),
  )
  with_receiver(() => {
    since = checkpoint()
    run = run_of(send_run(tunnel, file))
    expect since.was_logged("\"{run}\": recorded {totals}")
  })
}

test "a records folder that was removed is made again" {
  with_receiver(() => {
    main_host().run_function(() => io.remove("records"))
    expect record_of(run_of(send_run(:clear, plain(4)))) == header + measured(0, 4)
  })
}

test "the largest numbers are recorded as they are" {
  file = file_with(["1000000000,1000000,-1000000", "-1000000000,-1000000,1000000"])
  with_receiver(() => {
    expect record_of(run_of(send_run(:clear, file, "--max-spacing 1000000"))) == """
      kind,chainage_m,to_chainage_m,gauge_mm,cant_mm,reason
      measured,1000000000.000,1000000000.000,,,
      sample,1000000000.000,,1000000.000,-1000000.000,
      uninspected,1000000000.000,-1000000000.000,,,not sampled
      measured,-1000000000.000,-1000000000.000,,,
      sample,-1000000000.000,,-1000000.000,1000000.000,

      """
  })
}

test "a run is recorded with the longest --name, or the largest --buffer" {
  options = each("--name {"a".repeat(40)}", "--buffer 4096")
  with_receiver(() => {
    expect record_of(run_of(send_run(:clear, plain(4), options))) == header + measured(0, 4)
  })
}

// ## Runs that are sent by hand

test "runs whose long names differ only at the end each have their own record" {
  with_receiver(() => {
    for count in [2, 3] {
      _ = send(Packet { ..examples.packet(count, 0), run: "{"a".repeat(63)}{count}" })
    }

    expect stretches_of("{"a".repeat(63)}2") == ["measured,1000.000,1001.000,,,"]
    expect stretches_of("{"a".repeat(63)}3") == ["measured,1000.000,1002.000,,,"]
  })
}

test "a packet that left the sender's buffer is uninspected, unless it was only delayed" {
  with_receiver(() => {
    _ = send(examples.packet(120, 0))
    expect send(examples.packet(120, 2, oldest: 2)) is none
    expect stretches_of("east") == [
      "measured,1000.000,1049.000,,,",
      "uninspected,1049.000,1100.000,,,lost: left the sender's buffer",
      "measured,1100.000,1119.000,,,",
    ]

    expect send(examples.packet(120, 1)) is none
    expect stretches_of("east") == ["measured,1000.000,1119.000,,,"]
  })
}

test "a record has every stored sample, even if they take several turns to read" {
  with_receiver(() => {
    // Two packets in three arrive, which is one more than a turn reads.
    for number in 0..151 {
      if number % 3 != 1 { _ = send(examples.packet(7550, number, oldest: number)) }
    }

    expect send(examples.heartbeat(7550, 150, 151)) == :recorded(5050)
    record = record_of("east") else panic("it was confirmed")
    samples = record.lines().filter(line => line.starts_with("sample,"))
    expect samples.size == 5050 and samples.last() == "sample,8549.000,,1442.549,-7.549,"
  })
}

test "one heartbeat is enough for a record of the whole run" {
  with_receiver(() => {
    _ = send(examples.heartbeat(120, 0, 1))
    wait(11s)
    expect stretches_of("east") == ["uninspected,1000.000,1119.000,,,lost: the sender went silent"]
  })
}

test "a run that was open at a power cut still gets its record" {
  with_receiver(() => {
    _ = send(examples.packet(120, 1))
    power_loss()
    wait(1m)
    start([])
    wait(9s)
    expect stretches_of("east").is_empty()
    wait(2s)
    expect stretches_of("east") == [
      "uninspected,1000.000,1050.000,,,lost: the sender went silent",
      "measured,1050.000,1099.000,,,",
      "uninspected,1099.000,1119.000,,,lost: the sender went silent",
    ]
  })
}
