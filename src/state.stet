// The stored data, and the rules that every change to it has to follow.
import server/saved_state
import server/store
import /share/track { PacketNumber, Plan, RunName, Sample }
import /share/wire { Batch, Packet }
import ./run { Run }

data StoredBatch { samples: List<Sample> }

// A batch is stored under its packet's number, so the order in which packets arrive doesn't matter.
pub type State {
  runs: store.Table<RunName, Run, store.OnDisk> = store.Table(),
  batches: store.Table<(RunName, PacketNumber), StoredBatch, store.OnDisk> = store.Table(),
}

pub State is store.Tables

pub const database = saved_state.Database<State>.new()

pub State is saved_state.Stored {
  fn rules(before: State, after: State, edit tx: saved_state.Tx) {
    samples_are_fixed = after.batches.all_old_rows(before.batches, _ => false)
    tx.guard_rule("a stored sample is never changed or removed", samples_are_fixed)
  }
}

pub table Refusal | message: LogLine {
  other_plan      | "its plan isn't the one that the run began with"
  out_of_order    | "its chainages are out of order with those of the run's other packets"
}

// Takes in a packet, or else changes nothing and returns why it was refused.
pub fn State.receive(edit self, packet: Packet) -> Refusal? {
  var run = @runs.get(packet.run) else Run.new(packet.plan)
  if run.plan != packet.plan { return :other_plan }
  run.see_window(packet.window)
  if packet.batch is some(batch) and not @batches.has((packet.run, batch.number)) {
    if not @is_in_order(packet.run, run.plan, batch) { return :out_of_order }
    @batches.insert((packet.run, batch.number), StoredBatch { samples: batch.samples })
    run.see_arrival(batch.number)
  }

  @runs.put(packet.run, run)
  none
}

// Whether a new batch lies between the nearest ones that are stored on each side of it.
fn State.is_in_order(self, name: RunName, plan: Plan, batch: Batch) -> Bool {
  key = (name, batch.number)
  earlier = @batches.all().under(name).before(key).reversed().limit(1).values()
  later = @batches.all().under(name).after(key).limit(1).values()
  earlier.all(other => precedes(plan, other.samples, batch.samples))
    and later.all(other => precedes(plan, batch.samples, other.samples))
}

fn precedes(plan: Plan, first: [Sample], second: [Sample]) -> Bool {
  plan.distance(first[first.size - 1].chainage, second[0].chainage) > 0
}

pub fn State.run(self, name: RunName) -> Run? { @runs.get(name) }
