// How the receiver starts and stops. AGENTS.md says where each rule's tests are.
import server/scenarios { checkpoint, run_command, send_sigterm, write_bytes }
import /share/examples
import ./rig/by_hand { send }
import ./rig/data_folder { cut_journal }
import ./rig/scenes { record_of, run_of, send_run, with_receiver }
import ./rig/surveys { plain }

with scenarios

test "a datagram that isn't a packet gets no reply" {
  with_receiver(() => expect write_bytes("car", "hello", 1s).bytes().is_empty())
}

test "a shutdown doesn't wait for a run to end" {
  with_receiver(() => {
    _ = send(examples.packet(120, 0))
    since = checkpoint()
    send_sigterm()
    expect since.exit_codes() == [0] and checkpoint().at - since.at < 1000
  })
}

test "a --silence of under a second is refused" {
  with_receiver(() => {
    outcome = run_command("--listen 127.0.0.1:8091 --data other --records records --silence 999ms")
    expect outcome.exit_code == 2 and outcome.stderr.contains("--silence: must be at least 1s")
  })
}

test "a second receiver can't use the data folder of one that's running" {
  with_receiver(() => {
    expect run_command("--listen 127.0.0.1:8091 --data data --records records").exit_code == 3
  })
}

test "a receiver doesn't start on data that was cut short after a clean stop" {
  set_time_limit(120s)
  with_receiver(() => {
    run = run_of(send_run(:clear, plain(30_000)))
    record = record_of(run)
    send_sigterm()
    cut_journal()
    expect run_command("--listen 127.0.0.1:8090 --data data --records records").exit_code == 4
    expect record_of(run) == record
  })
}
