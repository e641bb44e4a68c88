// The stored data, and the rules that every change to it has to follow.
import server/saved_state
import server/store
import /share/track { PacketNumber, Plan, RunName, Sample }
import /share/wire { Batch, Packet }
import ./run { Phase, Run }
import ./stretches { Received }

pub const max_open_runs = 1000

data StoredBatch { samples: List<Sample> }

data RunIndexes { phase: store.Index<Text> }

RunIndexes is store.Indexes<RunName, Run> {
  fn add_keys(edit self, _name: RunName, run: Run) { @phase.add(run.phase.name) }
}

// A batch is stored under its packet's number, so the order in which packets arrive doesn't matter.
pub type State {
  runs: store.Table<RunName, Run, store.OnDisk, RunIndexes> = store.Table(),
  batches: store.Table<(RunName, PacketNumber), StoredBatch, store.OnDisk> = store.Table(),
}

pub State is store.Tables

pub const database = saved_state.Database<State>.new()

pub State is saved_state.Stored {
  fn rules(before: State, after: State, edit tx: saved_state.Tx) {
    samples_are_fixed = after.batches.all_old_rows(before.batches, _ => false)
    tx.guard_rule("a stored sample is never changed or removed", samples_are_fixed)
  }
}

pub table Refusal | message: LogLine {
  other_plan      | "its plan isn't the one that the run began with"
  out_of_order    | "its chainages are out of order with those of the run's other packets"
  too_many_runs   | "too many runs are being received"
}

// Takes in a packet, or else changes nothing and returns why it was refused.
pub fn State.receive(edit self, packet: Packet) -> Refusal? {
  var run = @runs.get(packet.run) else Run.new(packet.plan)
  if run.plan != packet.plan { return :other_plan }
  is_open = @runs.has(packet.run) and run.phase is :receiving
  if not is_open and not run.is_settled() and @open_run_count() >= max_open_runs {
    return :too_many_runs
  }

  is_new = packet.batch is some(batch) and not @batches.has((packet.run, batch.number))
  new_batch = if is_new { packet.batch } else { none }
  if new_batch is some(batch) {
    if not @is_in_order(packet.run, run.plan, batch) { return :out_of_order }
    @batches.insert((packet.run, batch.number), StoredBatch { samples: batch.samples })
  }

  run.hear(packet.window, new_batch)
  @runs.put(packet.run, run)
  none
}

fn State.open_run_count(self) -> Int { @runs.count_by(it => it.phase, Phase.receiving.name) }

// Whether a new batch lies between the nearest ones that are stored on each side of it.
fn State.is_in_order(self, name: RunName, plan: Plan, batch: Batch) -> Bool {
  key = (name, batch.number)
  earlier = @batches.all().under(name).before(key).reversed().limit(1).values()
  later = @batches.all().under(name).after(key).limit(1).values()
  earlier.all(other => precedes(plan, other.samples, batch.samples))
    and later.all(other => precedes(plan, batch.samples, other.samples))
}

fn precedes(plan: Plan, first: [Sample], second: [Sample]) -> Bool {
  plan.distance(first[first.size - 1].chainage, second[0].chainage) > 0
}

pub fn State.run(self, name: RunName) -> Run? { @runs.get(name) }

pub fn State.runs_in(self, phase: Phase) -> List<RunName> {
  @runs.all_with_key(it => it.phase, phase.name).keys()
}

// Returns the samples of the run's next `limit` stored packets, from number `first` on.
pub fn State.samples_from(self, name: RunName, first: PacketNumber, limit: Int) -> List<Received> {
  var received = List<Received>()
  for row in @batches.all().under(name).from((name, first)).limit(limit) {
    (_, number) = row.key()
    for offset, sample in row.value().samples {
      received.push(Received { index: number * track.samples_per_packet + offset, sample })
    }
  }

  received
}

pub fn State.give_up(edit self, name: RunName) {
  if not @runs.update(name, run => run.give_up()) { panic("a run is never removed") }
}

pub fn State.mark_recorded(edit self, name: RunName, written: Run) {
  if not @runs.update(name, run => run.mark_recorded(written)) { panic("a run is never removed") }
}
