// The loop that reads the socket, and saves what arrives.
import net
import server/rules
import /share/wire { Packet }
import ./state { database }

// The datagrams that are waiting are saved in one change, so that they share one sync.
const max_datagrams_per_change = 2048

pub data SocketFailed {}

SocketFailed is Shown {
  fn text(self) -> LogLine { "the socket failed" }
}

// Returns when it's canceled.
pub fn serve(socket: net.Socket) {
  while next_packets(socket) is some(packets) {
    database.change(rules.no_caller(), (state, _) => {
      for packet in packets { state.receive(packet) }
    }) catch e {
      Log.line("couldn't save what arrived: {e}")
    }
  }
}

// Waits for a datagram, and returns the packets among those that have arrived by then. Returns none
// if it's canceled.
fn next_packets(socket: net.Socket) -> List<Packet>? {
  var packets = List<Packet>(), datagram = List<u8>()
  match Udp.receive(socket, edit datagram, wire.max_datagram_size) {
    :ok(_, _) => {}
    :refused | :timed_out => return packets
    :canceled => return none
    :closed | :malformed => fail SocketFailed {}
  }

  for count in 1..=max_datagrams_per_change {
    if wire.decode_packet(datagram) is some(packet) { packets.push(packet) }
    if count == max_datagrams_per_change { break }
    datagram.clear()
    :ok(_, _) = Udp.receive_now(socket, edit datagram, wire.max_datagram_size) else break
  }

  packets
}
