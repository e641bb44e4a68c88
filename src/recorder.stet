// Writes the record of each run that has ended, beside the loop that receives.
import io
import tasks
import server/rules
import server/store
import /share/track { Meters, PacketNumber, Plan, RunName }
import ./rows
import ./run { Run }
import ./state { State, database }
import ./stretches { Received, Stretch }

const retry_interval = 5s

// A run's samples are read this many packets at a time, so that other runs are served meanwhile.
const packets_per_turn = 100

// Returns when it's canceled.
pub fn write_records(folder: Path) {
  while not tasks.is_canceled() {
    all_written = write_next_records(folder) catch e {
      if not tasks.is_canceled() { Log.line("couldn't find the runs that have ended: {e}") }
      false
    }

    if not all_written { _ = tasks.sleep(retry_interval) }
  }
}

// Waits for a run to end, and returns whether every record that was due has been written.
fn write_next_records(folder: Path) -> Bool {
  news = database.watch(state => not state.runs_in(:ended).is_empty())
  if not news.key.wait_until(() => news.is_due()) { return false }

  var all_written = true
  for name in store.read_state(database.state(), state => state.runs_in(:ended)) {
    tasks.isolated(() => write_record(folder, name)) catch e {
      if tasks.is_canceled() { return false }
      Log.line("{name}: couldn't write its record, and will try again: {e}")
      all_written = false
    }
  }

  all_written
}

fn write_record(folder: Path, name: RunName) {
  // A run only counts as recorded once its record is on disk.
  claim before mark_recorded(_, _) { io.save_with returned _ }

  snapshot = database.state()
  run = store.read_state(snapshot, state => state.run(name)) else panic("a run is never removed")
  if run.phase is not :ended { return }
  received = read_samples(snapshot, name, run)
  buffer_start = run.progress.window.oldest * track.samples_per_packet
  divided = stretches.divide(run.plan, received, buffer_start)

  io.make_folders(folder)
  io.save_with("{folder}/{name}.csv", add => { _ = rows.write(divided, received, add) })
  mark_recorded(name, run)

  gaps = divided.filter(stretch => stretch.status is :uninspected(_))
  length = gaps.sum(gap => run.plan.distance(gap.from, gap.to))
  Log.line(
    "{name}: recorded {received.size} of {run.plan.sample_count} samples; uninspected: {length} m, stretches: {gaps.size}"
  )
}

fn mark_recorded(name: RunName, written: Run) {
  database.change(rules.no_caller(), (state, _) => state.mark_recorded(name, written))
}

fn read_samples(snapshot: Frozen<State>, name: RunName, run: Run) -> List<Received> {
  proved require snapshot.stored_run(name) == run

  // Stopping at the run's count leaves nothing out.
  claim if succeeds and snapshot.is_valid() { result == snapshot.stored_samples(name) }

  var received = List<Received>(), next: PacketNumber = 0
  received.reserve(run.samples_received)
  while received.size < run.samples_received {
    invariant received == snapshot.samples_before(name, next)

    first = next
    (more, end) =
      store.read_state(snapshot, state => state.samples_from(name, first, packets_per_turn))
    if more.is_empty() { panic("a run has as many stored samples as it counted") }
    received.append(more)
    next = end
    _ = tasks.yield_now()
  }

  proof state.earlier_samples_come_first(snapshot, name, next, track.max_packets)
  received
}
