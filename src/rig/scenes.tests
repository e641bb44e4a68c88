// Starts the real receiver and real senders on simulated machines, and reads the records.
import server/scenarios { HostProcess, host, read_file, udp_connect_to, wait }
import /src/main
import /src/sender/main as sender
import ./by_hand
import ./narrow_link
import ./relay { Relay, Route, first_line, start_relay }
import ./surveys { survey, whole_record }

// The scene can also send datagrams of its own, as "car".
pub fn with_receiver(options: [Str] = [], scene: fn()) {
  settings: [Str] = ["--listen", "0.0.0.0:8090", "--data", "data", "--records", "records"]
  scenarios.run(
    main.main,
    settings: settings + options,
    other_programs: name => run_program(name),
    () => {
      udp_connect_to("car", 8090)
      scene()
    },
  )
}

fn run_program(name: Str) -> u8 {
  match name {
    "sender" => sender.main()
    "relay" => relay.relay_main()
    "narrow_link" => narrow_link.narrow_link_main()
    "busy_car" => by_hand.busy_car_main()
    else => panic("there's no such program")
  }
}

// With no relay, it sends straight to the receiver.
pub fn start_sender(machine: Str, file: Str, options: Str = "", via: Relay? = none) -> HostProcess {
  address = if via is some(network) { "relay:{network.port}" } else { "server:8090" }
  host(machine).write_file("in.csv", file)
  host(machine).start_command("in.csv --to {address} {options}", program: "sender")
}

// Waits until the sender has begun, and returns its run's name.
pub fn run_of(car: HostProcess) -> Text { "{first_line(car).cut(':').0}" }

// Sends a run, and waits for its record.
pub fn send_run(route: Route, file: Str = survey(), options: Str = "") -> HostProcess {
  car = start_sender("car", file, options, start_relay(route))
  is_cut_off = route is :dies_after_packet(_) | :passes_one_heartbeat
  expect car.wait_for_exit(2m) == if is_cut_off { 1 } else { 0 }
  expect record_of(run_of(car)) is not none
  car
}

// A fill is sent from another machine than its run.
pub fn start_fill(
  run: Str,
  file: Str = survey(),
  options: Str = "",
  via: Relay? = none,
) -> HostProcess {
  start_sender("depot", file, "--fill {run} {options}", via)
}

pub fn expect_filled(filler: HostProcess, run: Str, lacking: Int) {
  expect filler.wait_for_exit(5m) == 0 and filler.stderr() == ""
  expect filler.stdout()
    == "{run}: filling {lacking} of 30000 samples\n{run}: 30000 of 30000 samples were recorded\n"
  expect record_of(run) == whole_record()
}

// Long after a refusal, the record is still as it was.
pub fn expect_refused(run: Str, file: Str, exit_code: Int, reason: Str) {
  before = record_of(run)
  filler = start_fill(run, file)
  expect filler.wait_for_exit(10s) == exit_code
  expect filler.stdout() == "" and filler.stderr() == "sender: {reason}\n"
  wait(11s)
  expect record_of(run) == before
}

pub fn record_of(run: Str) -> Text? { read_file("records/{run}.csv") }

pub fn stretches_of(run: Str) -> List<Text> {
  record = record_of(run) else return []
  record.lines()[1..].filter(line => not line.starts_with("sample,")).map(line => "{line}")
}
