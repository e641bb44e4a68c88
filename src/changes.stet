// Changes the stored data so that trouble reading one run's rows stops nothing else.
import error
import tasks
import server/rules
import server/saved_state
import /share/track { RunName }
import ./state { State, database }

// A sender repeats itself many times a second, and the store logs each read that it has to stop. So
// nothing more is tried for an unreadable run until this has passed.
const retry_interval = 1s

pub data Unreadable { why: LogLine }

Unreadable is Shown {
  fn text(self) -> LogLine { @why }
}

// The store may stop the task of a change whose rows are damaged or slow, so each has its own.
pub inline fn make<T: Copy + Owned>(change: saved_state.Edit<State, T>) -> T {
  tasks.isolated(() => database.change(rules.no_caller(), change)) catch e {
    match e {
      tasks.StopReport(stop) => fail Unreadable { why: reason_for(stop) }
      error.Error { cause: :damaged | :slow, .. } => fail Unreadable { why: "{e}" }
      else => fail e
    }
  }
}

fn reason_for(stop: tasks.StopReport) -> LogLine {
  code = stop.code else return "{stop}"
  if code == "damaged_row" { "the data is damaged" } else { "the store gave up, with {code}" }
}

// The runs that couldn't be read just now, each with when that was.
pub type Trouble { met_at: Map<RunName, MonotonicTime> = Map() }

pub fn Trouble.new() -> Trouble { Trouble {} }

fn Trouble.has(self, name: RunName) -> Bool { @met_at.has(name) }

// Calls `save` with all of the items, so that they share one sync. If it can't read something, it's
// called with those of half of their runs, and then with the rest, and so on. A run that can't be
// read even on its own is logged, and its items are dropped.
pub fn Trouble.save_readable<T: Copy, E>(
  edit self,
  items: [T],
  run_of: fn(T) -> RunName,
  save: fn([T]) fails Unreadable | E,
) {
  now = Clock.monotonic()
  @met_at.retain((_, then) => now - then < retry_interval)

  var groups: List<List<T>> = [items.filter(item => not @has(run_of(item)))]
  while groups.pop() is some(group) and not group.is_empty() {
    // `save` is only ever called with some of the items.
    invariant every part in groups {
      every item in part {
        any given in items { identical(given, item) }
      }
    }

    save(group) catch Unreadable(why) {
      if tasks.is_canceled() { return }
      names = Set.of(group.map(run_of)).keys()
      if names is [name] {
        Log.line("{name}: couldn't read its data: {why}")
        @met_at[name] = Clock.monotonic()
      } else {
        half = Set.of(names[..names.size / 2])
        groups.push(group.filter(item => not half.has(run_of(item))))
        groups.push(group.filter(item => half.has(run_of(item))))
      }
    }
  }
}
