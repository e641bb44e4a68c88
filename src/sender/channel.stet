// What a run's link and a fill's have in common.
import net
import tasks
import /share/wire

pub const heartbeat_interval = 100ms

pub type Rate = Int where 1 <= it <= 10_000_000  // samples a second

// Returns the next datagram. With no time at all, it still takes one that's waiting.
pub fn receive_within(socket: net.Socket, limit: Duration) -> List<u8>? {
  var datagram = List<u8>()
  has_arrived = if limit > 0s {
    tasks.limit_waits(limit, () => Udp.receive(socket, edit datagram, wire.max_datagram_size))
      is :ok(_, _)
  } else {
    Udp.receive_now(socket, edit datagram, wire.max_datagram_size) is :ok(_, _)
  }

  if has_arrived { datagram } else { none }
}
