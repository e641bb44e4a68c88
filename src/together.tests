// These tests run the real sender and the real receiver together, with a bad network between them.
import net
import random
import tasks
import server/scenarios {
  HostProcess, host, partition, heal_network, power_loss, read_file, start_command, wait,
  write_file,
}
import /share/examples
import /share/track { SampleCount }
import /share/wire
import ./main
import ./sender/main as sender

with scenarios

fn with_receiver(scene: fn()) {
  settings: [Str] = ["--listen", "0.0.0.0:8090", "--data", "data", "--records", "records"]
  scenarios.run(
    main.main,
    settings: settings,
    other_programs: name => if name == "relay" { relay() } else { sender.main() },
    scene,
  )
}

// Passes datagrams between port 9000 and the receiver, and loses, repeats or delays some in each
// direction. It prints the number of each batch that it delivers.
fn relay() -> u8 {
  [seed] = Env.args() else panic("the relay needs a seed")
  var rng = random.new(seed.to_int() else panic("a seed is a number"))
  :ok(socket) = Udp.listen("127.0.0.1", 9000) else panic("the relay's port is free")
  var car: net.Peer? = none, held = List<List<u8>>()
  loop {
    var datagram = List<u8>()
    :ok(_, from) = Udp.receive(socket, edit datagram, wire.max_datagram_size) else return 0
    if car is none { car = from }
    for _ in 0..[0, 0, 0, 1, 1, 1, 1, 1, 2, 2][rng.below(10)] { held.push(datagram) }

    while not held.is_empty() and rng.below(4) > 0 {
      next = held.remove(rng.below(held.size))
      if wire.decode_packet(next) is some(packet) {
        if packet.batch is some(batch) { Console.print("{batch.number}") }
        _ = Udp.send(socket, "127.0.0.1", 8090, next)
      } else if car is some(address) {
        _ = Udp.reply(socket, address, next)
      }
    }
  }
}

fn start_sender(machine: Str, sample_count: SampleCount, options: Str) -> HostProcess {
  host(machine).write_file("in.csv", examples.file(sample_count))
  host(machine).start_command("in.csv {options}", program: "sender")
}

// The rows of the sender's record, without the header or the reasons.
fn record_of(car: HostProcess) -> List<Text> {
  (name, _) = car.stdout().cut(':')
  record = read_file("records/{name}.csv") else return []
  record.lines()[1..].map(line => "{line.cut_last(',').0}")
}

// Works out an example run's record from which of its samples arrived.
fn model(sample_count: Int, has_arrived: fn(Int) -> Bool) -> List<Text> {
  var rows = List<Text>(), first = 0
  for last in 0..sample_count {
    if last + 1 < sample_count and has_arrived(last + 1) == has_arrived(first) { continue }
    if has_arrived(first) {
      rows.push("measured,{1000 + first}.000,{1000 + last}.000,,")
      for index in first..=last {
        sample = examples.sample(index)
        rows.push("sample,{sample.chainage},,{sample.gauge},{sample.cant}")
      }
    } else {
      rows.push(
        "uninspected,{1000 + max(first - 1, 0)}.000,{1000 + min(last + 1, sample_count - 1)}.000,,"
      )
    }

    first = last + 1
  }

  rows
}

// The packets whose first sample is in an example run's record.
fn packets_in(record: [Text], sample_count: Int) -> Set<Int> {
  var found = Set<Int>()
  for index in 0..sample_count by 50 {
    if record.any(row => row.starts_with("sample,{1000 + index}.000,")) { found.add(index / 50) }
  }

  found
}

type ShortRun = Int where 1 <= it <= 600
type SmallBuffer = Int where 1 <= it <= 12

test "the record has just the samples that got through, and the rest is uninspected" (
  seed: u16,
  sample_count: ShortRun,
  buffer_size: SmallBuffer,
) {
  set_time_limit(120s)
  with_receiver(() => {
    network = start_command("{seed}", program: "relay")
    car = start_sender("server", sample_count, "--to 127.0.0.1:9000 --buffer {buffer_size}")
    expect car.wait_for_exit(1m) == 0
    wait(1s)

    delivered = Set.of(network.stdout().lines().map(line => line.to_int() else panic("a number")))
    expect record_of(car) == model(sample_count, index => delivered.has(index / 50))

    // What never left the sender's buffer was always repaired.
    packet_count = sample_count.ceil_div(50)
    for number in max(packet_count - buffer_size, 0)..packet_count { expect delivered.has(number) }
  })
}

test "cars that send at the same time, under one name, each get their own record" {
  set_time_limit(120s)
  with_receiver(() => {
    cars = simulate(only: [], () => tasks.map_index(3, i => {
      car = start_sender("car{i}", 60 + i, "--to server:8090")
      expect car.wait_for_exit(1m) == 0
      car
    }))

    for i, car in cars { expect record_of(car) == model(60 + i, _ => true) }
  })
}

test "a car that passes through a tunnel loses only what its buffer couldn't hold" {
  with_receiver(() => {
    car = start_sender("car", 1000, "--to server:8090 --rate 50 --buffer 4")
    wait(2500ms)
    partition([host("car")])
    wait(13s)
    expect record_of(car) == model(1000, index => index < 150)

    heal_network()
    expect car.wait_for_exit(1m) == 0
    expect record_of(car) == model(1000, index => index < 150 or index >= 600)
  })
}

test "a step of over --max-spacing in the car's own file is shown as not sampled" {
  with_receiver(() => {
    host("car")
      .write_file("in.csv", "chainage_m,gauge_mm,cant_mm\n0,1435,0\n0.25,1436,1\n0.501,1437,2\n")
    car = host("car").start_command("in.csv --to server:8090 --max-spacing 0.25", program: "sender")
    expect car.wait_for_exit(1m) == 0
    expect read_file("records/{car.stdout().cut(':').0}.csv") == """
      kind,chainage_m,to_chainage_m,gauge_mm,cant_mm,reason
      measured,0.000,0.250,,,
      sample,0.000,,1435.000,0.000,
      sample,0.250,,1436.000,1.000,
      uninspected,0.250,0.501,,,not sampled
      measured,0.501,0.501,,,
      sample,0.501,,1437.000,2.000,

      """
  })
}

test "a car that dies leaves the rest of its run uninspected" {
  with_receiver(() => {
    car = start_sender("car", 1000, "--to server:8090 --rate 50")
    wait(2500ms)
    host("car").kill()
    wait(11s)
    expect record_of(car) == model(1000, index => index < 150)
  })
}

test "whatever fails, a record is truthful, and one that was confirmed is on disk" {
  set_time_limit(120s)
  has_begun = each(false, true)
  with_receiver(() => {
    car = start_sender("car", 170, "--to server:8090 --rate 250 --linger 1m")
    if has_begun { wait(150ms) }
    simulate(() => wait(1s))
    exit_code = car.wait_for_exit(2m)

    // The car itself may be ended by SIGKILL or SIGTERM, or fail to read its file.
    has_car_failed =
      exit_code is some(137 | 143) or car.stderr().starts_with(`sender: "./in.csv": `)
    if has_car_failed { wait(20s) }
    power_loss()

    record = record_of(car)
    if not has_car_failed {
      // The sender's buffer holds the whole run, so nothing has to be lost.
      expect exit_code == 0 and record == model(170, _ => true)
    } else if has_begun or not record.is_empty() {
      arrived = packets_in(record, 170)
      expect record == model(170, index => arrived.has(index / 50))
      if has_begun { expect arrived.has(0) }
    }
  })
}
