// The stored data, and the rules that every change to it has to follow.
import server/saved_state
import server/store
import /share/track { PacketNumber, RunName, Sample }
import /share/wire { Packet }

data StoredBatch { samples: List<Sample> }

// A batch is stored under its packet's number, so the order in which packets arrive doesn't matter.
pub type State {
  batches: store.Table<(RunName, PacketNumber), StoredBatch, store.OnDisk> = store.Table(),
}

pub State is store.Tables

pub const database = saved_state.Database<State>.new()

pub State is saved_state.Stored {
  fn rules(before: State, after: State, edit tx: saved_state.Tx) {
    samples_are_fixed = after.batches.all_old_rows(before.batches, _ => false)
    tx.guard_rule("a stored sample is never changed or removed", samples_are_fixed)
  }
}

pub fn State.receive(edit self, packet: Packet) {
  batch = packet.batch else return
  key = (packet.run, batch.number)
  if not @batches.has(key) { @batches.insert(key, StoredBatch { samples: batch.samples }) }
}

pub fn State.batch_count(self, name: RunName) -> Int { @batches.count_under(name) }
