// Writes the record of each run that has ended, beside the loop that receives.
import io
import tasks
import server/saved_state
import server/store
import /share/track { Meters, PacketNumber, Plan, RunName }
import ./changes
import ./rows
import ./run { Run }
import ./state { State, database }
import ./stretches { Received, Stretch }

const retry_interval = 5s

// A run's samples are read this many packets at a time, so that other runs are served meanwhile.
const packets_per_turn = 100

// What came of trying to write a run's record.
type Outcome =
  | written
  | no_longer_due  // The run has been heard from since it ended.
  | withheld(Run)  // It would have lost samples, so the run has to change first.
  | failed(retry_at: MonotonicTime)

// The runs that aren't to be tried again yet, each with the outcome that says until when.
type Holds = Map<RunName, Outcome>

// Returns when it's canceled.
pub fn write_records(folder: Path) {
  // Saving one is all that's ever done to a record.
  claim never uses files except [files.read, save_record, saved_state.Store]
  claim never uses save_record except [write_record]

  var holds: Holds = Map()
  while not tasks.is_canceled() {
    write_next_records(folder, edit holds) catch e {
      if not tasks.is_canceled() { Log.line("couldn't find the runs that have ended: {e}") }
      _ = tasks.sleep(retry_interval)
    }
  }
}

// Waits until a record is due or a hold runs out, and writes those that are due.
fn write_next_records(folder: Path, edit holds: Holds) {
  now = Clock.monotonic()
  holds.retain((_, hold) => not (hold is :failed(time) and time <= now))
  waits = holds.filter_map((_, hold) => if hold is :failed(time) { time - now } else { none })
  news = database.watch(state => not due_runs(state, holds).is_empty())
  if not news.key.wait_until(waits.min() else forever, () => news.is_due()) { return }

  for name in store.read_state(database.state(), state => due_runs(state, holds)) {
    outcome = tasks.isolated(() => write_record(folder, name)) catch e {
      if tasks.is_canceled() { return }
      Log.line("{name}: couldn't write its record, and will try again: {e}")
      Outcome.failed(Clock.monotonic() + retry_interval)
    }

    match outcome {
      :written | :no_longer_due => _ = holds.swap_remove(name)
      :withheld(_) | :failed(_) => holds[name] = outcome
    }
  }
}

fn due_runs(state: State, holds: Holds) -> List<RunName> {
  state.runs_in(:ended).filter(name => {
    hold = holds.get(name) else return true
    hold is :withheld(run) and state.run(name) != run
  })
}

fn write_record(folder: Path, name: RunName) -> Outcome {
  // A run only counts as recorded once the record of that very run is on disk.
  claim before State.mark_recorded(_, marked, written) {
    marked == name and any save_record(to, _, saved, run, _) returned _ {
      to == folder and saved == name and run == written
    }
  }

  // The data folder may be older than the record. So unless the run has every sample, the file is
  // only replaced if it has been found to have no others than those that are saved.
  claim before save_record(to, _, saved, run, received) {
    run.samples_received >= run.plan.sample_count
      or any can_replace(compared, samples) returned true {
        compared == record_path(to, saved) and samples == received
      }
  }

  claim if succeeds and result is :withheld(run) { run.samples_received < run.plan.sample_count }

  snapshot = database.state()
  run = store.read_state(snapshot, state => state.run(name)) else panic("a run is never removed")
  if run.phase is not :ended { return :no_longer_due }

  received = read_samples(snapshot, name, run)
  if not run.is_complete() and not can_replace(record_path(folder, name), received) {
    Log.line(
      "{name}: WARNING: its record has samples that the data folder lacks, so it's left as it is; a fill can complete the run"
    )
    return :withheld(run)
  }

  divided = save_record(folder, snapshot, name, run, received)
  mark_recorded(name, run)
  log_totals(name, run, divided)
  :written
}

fn log_totals(name: RunName, run: Run, divided: [Stretch]) {
  gaps = divided.filter(stretch => stretch.status is :uninspected(_))
  length = gaps.sum(gap => run.plan.distance(gap.from, gap.to))
  Log.line(
    "{name}: recorded {run.samples_received} of {run.plan.sample_count} samples; uninspected: {length} m, stretches: {gaps.size}"
  )
}

// Returns the stretches that it saved.
fn save_record(
  folder: Path,
  snapshot: Frozen<State>,
  name: RunName,
  run: Run,
  samples: [Received],
) -> List<Stretch> {
  proved require snapshot.stored_run(name) == run
  proved require if snapshot.is_valid() { samples == snapshot.stored_samples(name) }

  // The stretches are worked out from all of the run's stored samples.
  claim before stretches.divide(plan, received, buffer_start) {
    plan == run.plan
      and buffer_start == run.progress.window.oldest * track.samples_per_packet
      and if snapshot.is_valid() {
        received == snapshot.stored_samples(name) and received.size == run.samples_received
      }
  }

  // The rows are those of the same samples and their stretches.
  claim before rows.write(divided, received, _) {
    any stretches.divide(_, input, _) returned output { received == input and divided == output }
  }

  // They're written once, to the run's own file, which is synced.
  claim rows.write.calls.size <= 1 and io.save_with.calls.size <= 1
  claim never uses files except [files.read, io.make_folders, io.save_with]
  claim before io.save_with(path, durable, _) { path == record_path(folder, name) and durable }

  claim if succeeds { rows.write returned _ and io.save_with returned _ }

  // So `divide` never refuses them.
  prove if snapshot.is_valid() { stretches.are_in_order(run.plan, samples) } by {
    state.stored_samples_are_in_order(snapshot, name, run)
  }

  buffer_start = run.progress.window.oldest * track.samples_per_packet
  divided = stretches.divide(run.plan, samples, buffer_start)

  io.make_folders(folder)
  io.save_with(record_path(folder, name), add => { _ = rows.write(divided, samples, add) })
  divided
}

// It fails if there's a record that can't be read, since that may have any sample.
fn can_replace(path: Path, received: [Received]) -> Bool {
  record = io.open(path) catch io.Error { reason: :missing, .. } { return true }
  rows.has_only_samples_among(record, received)
}

fn record_path(folder: Path, name: RunName) -> Path { "{folder}/{name}.csv" }

fn mark_recorded(name: RunName, written: Run) {
  changes.make((state, _) => state.mark_recorded(name, written))
}

fn read_samples(snapshot: Frozen<State>, name: RunName, run: Run) -> List<Received> {
  proved require snapshot.stored_run(name) == run

  // Stopping at the run's count leaves nothing out.
  claim if succeeds and snapshot.is_valid() { result == snapshot.stored_samples(name) }

  var received = List<Received>(), next: PacketNumber = 0
  received.reserve(run.samples_received)
  while received.size < run.samples_received {
    invariant received == snapshot.samples_before(name, next)

    first = next
    (more, end) =
      store.read_state(snapshot, state => state.samples_from(name, first, packets_per_turn))
    if more.is_empty() { panic("a run has as many stored samples as it counted") }
    received.append(more)
    next = end
    _ = tasks.yield_now()
  }

  proof state.earlier_samples_come_first(snapshot, name, next, track.max_packets)
  received
}
