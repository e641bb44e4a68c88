// Writes the record of each run that has ended, beside the loop that receives.
import io
import tasks
import server/saved_state
import server/store
import /share/track { Meters, PacketNumber, Plan, RunName }
import ./changes
import ./rows
import ./run { Run }
import ./state { State, database }
import ./stretches { Received, Stretch }

const retry_interval = 5s

// A run's samples are read this many packets at a time, so that other runs are served meanwhile.
const packets_per_turn = 100

// Why a run that has ended isn't tried again yet. If its record couldn't be written, it waits a
// while. If that would have lost samples, it waits until the run is no longer as it was.
type Hold = until(MonotonicTime) | unchanged(Run)
type Holds = Map<RunName, Hold>

data WouldLoseSamples {}

// Returns when it's canceled.
pub fn write_records(folder: Path) {
  // Saving one is all that's ever done to a record.
  claim never uses files except [files.read, save_record, saved_state.Store]

  var holds: Holds = Map()
  while not tasks.is_canceled() {
    write_next_records(folder, edit holds) catch e {
      if not tasks.is_canceled() { Log.line("couldn't find the runs that have ended: {e}") }
      _ = tasks.sleep(retry_interval)
    }
  }
}

// Waits until a record is due or a hold runs out, and writes those that are due.
fn write_next_records(folder: Path, edit holds: Holds) {
  now = Clock.monotonic()
  holds.retain((_, hold) => not (hold is :until(time) and time <= now))
  waits = holds.filter_map((_, hold) => if hold is :until(time) { time - now } else { none })
  news = database.watch(state => not due_runs(state, holds).is_empty())
  if not news.key.wait_until(waits.min() else forever, () => news.is_due()) { return }

  for name in store.read_state(database.state(), state => due_runs(state, holds)) {
    withheld = tasks.isolated(() => write_record(folder, name)) catch e {
      if tasks.is_canceled() { return }
      Log.line("{name}: couldn't write its record, and will try again: {e}")
      holds[name] = :until(Clock.monotonic() + retry_interval)
      continue
    }

    if withheld is some(run) { holds[name] = :unchanged(run) } else { _ = holds.swap_remove(name) }
  }
}

fn due_runs(state: State, holds: Holds) -> List<RunName> {
  state.runs_in(:ended).filter(name => match holds.get(name) {
    none => true
    some(:until(_)) => false
    some(:unchanged(run)) => state.run(name) != run
  })
}

// Returns the run if its record has to be withheld.
fn write_record(folder: Path, name: RunName) -> Run? {
  // A run only counts as recorded once the record of that very run is on disk.
  claim before State.mark_recorded(_, marked, written) {
    marked == name and any save_record(to, _, saved, run) returned _ {
      to == folder and saved == name and run == written
    }
  }

  snapshot = database.state()
  run = store.read_state(snapshot, state => state.run(name)) else panic("a run is never removed")
  if run.phase is not :ended { return none }
  divided = save_record(folder, snapshot, name, run) catch WouldLoseSamples(_) {
    Log.line(
      "{name}: WARNING: its record has samples that the data folder lacks, so it's left as it is; a fill can complete the run"
    )
    return run
  }

  mark_recorded(name, run)

  gaps = divided.filter(stretch => stretch.status is :uninspected(_))
  length = gaps.sum(gap => run.plan.distance(gap.from, gap.to))
  Log.line(
    "{name}: recorded {run.samples_received} of {run.plan.sample_count} samples; uninspected: {length} m, stretches: {gaps.size}"
  )
  none
}

// Returns the stretches that it saved.
fn save_record(folder: Path, snapshot: Frozen<State>, name: RunName, run: Run) -> List<Stretch> {
  proved require snapshot.stored_run(name) == run

  // The stretches are worked out from all of the run's stored samples.
  claim before stretches.divide(plan, received, buffer_start) {
    plan == run.plan
      and buffer_start == run.progress.window.oldest * track.samples_per_packet
      and if snapshot.is_valid() {
        received == snapshot.stored_samples(name) and received.size == run.samples_received
      }
  }

  // The rows are those of the same samples and their stretches.
  claim before rows.write(divided, received, _) {
    any stretches.divide(_, input, _) returned output { received == input and divided == output }
  }

  // They're written once, to the run's own file, which is synced.
  claim rows.write.calls.size <= 1 and io.save_with.calls.size <= 1
  claim never uses files except [files.read, io.make_folders, io.save_with]
  claim before io.save_with(path, durable, _) { path == record_path(folder, name) and durable }

  claim if succeeds { rows.write returned _ and io.save_with returned _ }

  // The data folder may be older than the record. So unless the run has every sample, the file is
  // only replaced if it has been found to have no others.
  claim before io.save_with(path, _, _) {
    run.samples_received >= run.plan.sample_count
      or any can_replace(compared, received) returned true {
        compared == path and if snapshot.is_valid() { received == snapshot.stored_samples(name) }
      }
  }

  claim if fails WouldLoseSamples(_) { run.samples_received < run.plan.sample_count }

  received = read_samples(snapshot, name, run)
  if not run.is_complete() and not can_replace(record_path(folder, name), received) {
    fail WouldLoseSamples {}
  }

  // So `divide` never refuses them.
  prove if snapshot.is_valid() { stretches.are_in_order(run.plan, received) } by {
    state.stored_samples_are_in_order(snapshot, name, run)
  }

  buffer_start = run.progress.window.oldest * track.samples_per_packet
  divided = stretches.divide(run.plan, received, buffer_start)

  io.make_folders(folder)
  io.save_with(record_path(folder, name), add => { _ = rows.write(divided, received, add) })
  divided
}

// It fails if there's a record that can't be read, since that may have any sample.
fn can_replace(path: Path, received: [Received]) -> Bool {
  record = io.open(path) catch io.Error { reason: :missing, .. } { return true }
  rows.has_only(record, received)
}

fn record_path(folder: Path, name: RunName) -> Path { "{folder}/{name}.csv" }

fn mark_recorded(name: RunName, written: Run) {
  changes.make((state, _) => state.mark_recorded(name, written))
}

fn read_samples(snapshot: Frozen<State>, name: RunName, run: Run) -> List<Received> {
  proved require snapshot.stored_run(name) == run

  // Stopping at the run's count leaves nothing out.
  claim if succeeds and snapshot.is_valid() { result == snapshot.stored_samples(name) }

  var received = List<Received>(), next: PacketNumber = 0
  received.reserve(run.samples_received)
  while received.size < run.samples_received {
    invariant received == snapshot.samples_before(name, next)

    first = next
    (more, end) =
      store.read_state(snapshot, state => state.samples_from(name, first, packets_per_turn))
    if more.is_empty() { panic("a run has as many stored samples as it counted") }
    received.append(more)
    next = end
    _ = tasks.yield_now()
  }

  proof state.earlier_samples_come_first(snapshot, name, next, track.max_packets)
  received
}
