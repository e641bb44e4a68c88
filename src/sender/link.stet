// Sends a run's packets on time.
import net
import tasks
import /share/track { Plan, RunName }
import /share/wire { Batch, Packet, Window }

pub type Rate = Int where 1 <= it <= 10_000_000  // samples a second

pub type Link {
  socket: net.Socket,
  run: RunName,
  plan: Plan,
  rate: Rate,
  started_at: MonotonicTime,
}

pub fn Link.new(take socket: net.Socket, run: RunName, plan: Plan, rate: Rate) -> Link {
  Link { socket, run, plan, rate, started_at: Clock.monotonic() }
}

// Sends the run's next batch when it's due. That depends only on the rate, as the car never waits.
pub fn Link.stream(edit self, take batch: Batch) {
  due = @started_at + 1s * (batch.number * track.samples_per_packet) / @rate
  _ = tasks.sleep(due - Clock.monotonic())
  window = Window { oldest: batch.number, sent: batch.number + 1 }
  _ = Udp.write(@socket, wire.encode_packet(Packet { run: @run, plan: @plan, window, batch }))
}
