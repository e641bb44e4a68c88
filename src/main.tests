// How the receiver starts and stops. AGENTS.md says where each rule's tests are.
import server/scenarios { checkpoint, send_sigterm, write_bytes }
import /share/examples
import ./rig/by_hand { send }
import ./rig/scenes { with_receiver }

with scenarios

test "a datagram that isn't a packet gets no reply" {
  with_receiver(() => expect write_bytes("car", "hello", 1s).bytes().is_empty())
}

test "a shutdown doesn't wait for a run to end" {
  with_receiver(() => {
    _ = send(examples.packet(120, 0))
    since = checkpoint()
    send_sigterm()
    expect since.exit_codes() == [0] and checkpoint().at - since.at < 1000
  })
}
