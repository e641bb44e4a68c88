// The stored data, and the rules that every change to it has to follow.
part state_fill, state_validity

import server/saved_state
import server/store
import /share/track { PacketNumber, Plan, RunName, Sample }
import /share/wire { Answer, Batch, Fill, FillRefusal, Packet, Page }
import ./run { Phase, Run }
import ./stretches { Received }

const max_open_runs = 1000

data StoredBatch { samples: List<Sample> }

data RunIndexes { phase: store.Index<Text> }

RunIndexes is store.Indexes<RunName, Run> {
  fn add_keys(edit self, _name: RunName, run: Run) { @phase.add(run.phase.name) }
}

// A batch is stored under its packet's number, so the order in which packets arrive doesn't matter.
pub type State {
  runs: store.Table<RunName, Run, store.OnDisk, RunIndexes> = store.Table(),
  batches: store.Table<(RunName, PacketNumber), StoredBatch, store.OnDisk> = store.Table(),
}

pub State is store.Tables

pub const database = saved_state.Database<State>.new()

pub State is saved_state.Stored {
  fn rules(before: State, after: State, edit tx: saved_state.Tx) {
    samples_are_fixed = after.batches.all_old_rows(before.batches, _ => false)
    kept_samples = tx.keeps_rule("a stored sample is never changed or removed", samples_are_fixed)
    proved require kept_samples

    runs_stay =
      after.runs.all_changes(before.runs, (_, was, now) => was is none or now?.plan == was?.plan)
    kept_runs = tx.keeps_rule("a run is never removed, and keeps its plan", runs_stay)
    proved require kept_runs

    surveys_stay = after.runs.all_changes(
      before.runs,
      (_, was, now) => was is none or now?.fingerprint == was?.fingerprint,
    )
    kept_surveys = tx.keeps_rule("a run keeps the fingerprint that it began with", surveys_stay)
    proved require kept_surveys

    ends_in_time = after.runs.all_changes(before.runs, (_, was, now) => may_have_ended(was, now))
    kept_ends = tx.keeps_rule("a run receives until it's settled or given up on", ends_in_time)
    proved require kept_ends

    records_are_current =
      after.runs.all_changes(before.runs, (_, was, now) => may_be_recorded(was, now))
    kept_records = tx.keeps_rule("a run is recorded only as it had ended", records_are_current)
    proved require kept_records

    // This one would take too long to check as the receiver runs.
    proved require if before.is_valid() { after.is_valid() }
  }
}

// A run that still awaits a packet only stops receiving in a change that brings no news of it.
// That's giving up, which main.stet leaves to the check for silence. A fill may add to it after
// that.
fn may_have_ended(was: Run?, now: Run?) -> Bool {
  run = now else return true
  if run.phase is :receiving or run.is_settled() { return true }
  if run.phase is :filling { return was?.phase is some(:filling | :ended | :recorded) }
  was?.progress == run.progress and was?.samples_received == run.samples_received
}

// The record was made from the run as it was before this change, so it has no samples since.
fn may_be_recorded(was: Run?, now: Run?) -> Bool {
  run = now else return true
  if run.phase is not :recorded { return true }
  was?.phase is some(:ended | :recorded) and was?.samples_received == run.samples_received
}

pub table Refusal | message: LogLine {
  other_plan      | "its plan isn't the one that the run began with"
  out_of_order    | "its chainages are out of order with those of the run's other packets"
  too_many_runs   | "too many runs are being received"
}

// Takes in a packet, or else changes nothing and returns why it was refused.
pub fn State.receive(edit self, packet: Packet) -> Refusal? {
  claim if result is not none { identical(self, old self) }
  claim @has_only_heard_since(old self)
  claim if (old self).is_valid() { @is_valid() }

  // A packet is accepted unless it contradicts what's stored, or would open one run too many.
  claim match result {
    some(:other_plan) => @stored_run(packet.run) is some(run) and run.plan != packet.plan
    some(:out_of_order) => packet.batch is some(batch)
      and @stored_batch(packet.run, batch.number) is none
      and any other: PacketNumber { @contradicts(packet.run, packet.plan, batch, other) }
    some(:too_many_runs) => @stored_run(packet.run)?.phase != :receiving
      and @stored_run(packet.run)?.is_settled() != true
      and (last State.open_run_count returned count and count >= 1000)
    none => @stored_run(packet.run)?.plan == packet.plan
  }

  // Its samples are stored under its own number, unless it's a repeat, and no others are touched.
  claim if result is none {
    every name: RunName {
      every number: PacketNumber {
        earlier = (old self).stored_batch(name, number)
        is_new = name == packet.run and packet.batch?.number == number and earlier is none
        @stored_batch(name, number) == if is_new { packet.batch?.samples } else { earlier }
      }
    }
  }

  claim every name: RunName {
    if name != packet.run { @stored_run(name) == (old self).stored_run(name) }
  }

  // A run's first packet says which survey it is.
  claim if result is none and (old self).stored_run(packet.run) is none {
    @stored_run(packet.run)?.fingerprint == packet.fingerprint
  }

  // All that's known of a sender's buffer is what its packets have said.
  claim if result is none {
    earlier = (old self).stored_run(packet.run)?.progress.window.oldest else 0
    @stored_run(packet.run)?.progress.window.oldest == max(earlier, packet.window.oldest)
  }

  var run = @runs.get(packet.run) else Run.new(packet.plan, packet.fingerprint)
  if run.plan != packet.plan { return :other_plan }
  is_open = @runs.has(packet.run) and run.phase is :receiving
  if not is_open and not run.is_settled() and @open_run_count() >= max_open_runs {
    return :too_many_runs
  }

  // A fill may have got ahead of the first sender.
  filled = @stored_between(
    packet.run,
    max(run.progress.window.sent, packet.window.oldest),
    packet.window.sent,
  )

  is_new = packet.batch is some(batch) and not @batches.has((packet.run, batch.number))
  new_batch = if is_new { packet.batch } else { none }
  if new_batch is some(batch) {
    if not @is_in_order(packet.run, run.plan, batch) { return :out_of_order }
    @batches.insert((packet.run, batch.number), StoredBatch { samples: batch.samples })
  }

  run.hear(packet.window, new_batch, filled)
  @runs.put(packet.run, run)
  proof counts_follow(old self, self, new_batch?.number else 0)
  none
}

fn State.open_run_count(self) -> Int { @runs.count_by(it => it.phase, Phase.receiving.name) }

// The numbers of the run's stored packets, from `first` up to but not including `end`.
fn State.stored_between(self, name: RunName, first: PacketNumber, end: PacketNumber) -> Set<Int> {
  claim every number: PacketNumber {
    result.has(number) == (first <= number < end and @stored_batch(name, number) is not none)
  }

  if first >= end { return Set() }
  Set.of(@batches.keys_in(:between((name, first), (name, end))).map(key => Int(key.1)))
}

// Whether a new batch lies between the nearest ones that are stored on each side of it.
fn State.is_in_order(self, name: RunName, plan: Plan, batch: Batch) -> Bool {
  claim result or any other: PacketNumber { @contradicts(name, plan, batch, other) }

  // It's enough to compare it with those two, since the others are in order with them.
  claim if result and @is_in_order_for(name, plan) {
    every other: PacketNumber { not @contradicts(name, plan, batch, other) }
  }

  if @batch_before(name, batch.number) is some(earlier) {
    if not precedes(plan, earlier.samples, batch.samples) { return false }
  }

  later = @batch_after(name, batch.number) else return true
  precedes(plan, batch.samples, later.samples)
}

// Returns the run's nearest stored batch before this number.
fn State.batch_before(self, name: RunName, number: PacketNumber) -> Batch? {
  claim if result is some(found) {
    found.number < number and @stored_batch(name, found.number) == found.samples
  }

  claim every other: PacketNumber {
    if other < number and @stored_batch(name, other) is not none {
      result is some(found) and other <= found.number
    }
  }

  rows = @batches.all().under(name).before((name, number)).reversed().limit(1).to_list()
  ((_, found), stored) = try rows.first()
  Batch { number: found, samples: stored.samples }
}

// Returns the run's nearest stored batch after this number.
fn State.batch_after(self, name: RunName, number: PacketNumber) -> Batch? {
  claim if result is some(found) {
    found.number > number and @stored_batch(name, found.number) == found.samples
  }

  claim every other: PacketNumber {
    if other > number and @stored_batch(name, other) is not none {
      result is some(found) and other >= found.number
    }
  }

  rows = @batches.all().under(name).after((name, number)).limit(1).to_list()
  ((_, found), stored) = try rows.first()
  Batch { number: found, samples: stored.samples }
}

fn precedes(plan: Plan, first: [Sample], second: [Sample]) -> Bool {
  plan.distance(first[first.size - 1].chainage, second[0].chainage) > 0
}

pub fn State.run(self, name: RunName) -> Run? { @runs.get(name) }

pub fn State.runs_in(self, phase: Phase) -> List<RunName> {
  @runs.all_with_key(it => it.phase, phase.name).keys()
}

// Returns the samples of the run's next `limit` stored packets, from number `first` on, and the
// number to go on from.
pub fn State.samples_from(
  self,
  name: RunName,
  first: PacketNumber,
  limit: Int,
) -> (List<Received>, PacketNumber) {
  claim @samples_before(name, result.1) == @samples_before(name, first) + result.0

  var received = List<Received>(), next: PacketNumber = first
  batches = @batches_from(name, first, limit)
  for at, Batch { number, samples } in batches {
    invariant next == if at == 0 { first } else { batches[at - 1].number + 1 }

    // `received` has all that's stored from `first` up to `next`.
    invariant @samples_before(name, next) == @samples_before(name, first) + received

    proof gap_adds_nothing(self, name, next, number)
    spec earlier = received
    for offset, sample in samples {
      invariant received == earlier + @samples_in(name, number)[..offset]

      received.push(Received { index: number * track.samples_per_packet + offset, sample })
    }

    next = number + 1
  }

  (received, next)
}

fn State.batches_from(self, name: RunName, first: PacketNumber, limit: Int) -> List<Batch> {
  // They're stored, they're in order, and none is skipped.
  claim every batch in result { @stored_batch(name, batch.number) == batch.samples }
  claim every at in 0..result.size {
    next = if at == 0 { first } else { result[at - 1].number + 1 }
    next <= result[at].number
      and every skipped in next..result[at].number { @stored_batch(name, skipped) is none }
  }

  rows = @batches.all().under(name).from((name, first)).limit(limit).to_list()

  // The keys rise, and have every stored packet up to the last of them.
  prove every at in 0..rows.size { rows[at].0.0 == name and rows[at].0.1 >= first }
  prove every at in 1..rows.size { rows[at - 1].0.1 < rows[at].0.1 }
  prove every j in 0..rows.size {
    every i in 0..j { rows[i].0.1 < rows[j].0.1 }
  }

  spec keys = rows.map(row => row.0)
  prove every number: PacketNumber {
    if number >= first
        and @batches.row((name, number)) is not none
        and rows.size > 0
        and number < keys[keys.size - 1].1 {
      keys.has((name, number))
    }
  }

  prove every at in 0..rows.size {
    every number in first..rows[at].0.1 {
      @stored_batch(name, number) is none or any i in 0..at { rows[i].0.1 == number }
    }
  }

  rows.map((((_, number), stored)) => Batch { number, samples: stored.samples })
}

pub fn State.give_up(edit self, name: RunName) {
  claim @has_only_ended_runs_since(old self)
  claim if (old self).is_valid() { @is_valid() }
  claim @stored_run(name) is some(run) and run.phase is not :receiving
  claim every other: RunName {
    if other != name { @stored_run(other) == (old self).stored_run(other) }
  }

  if not @runs.update(name, run => run.give_up()) { panic("a run is never removed") }
}

pub fn State.mark_recorded(edit self, name: RunName, written: Run) {
  claim every other: RunName {
    was = (old self).stored_run(other)
    if other == name and was == written and written.phase is :ended {
      @stored_run(other)?.phase == :recorded
    } else {
      @stored_run(other) == was
    }
  }

  if not @runs.update(name, run => run.mark_recorded(written)) { panic("a run is never removed") }
}

// ## Terms for the claims

pub spec fn State.stored_run(self, name: RunName) -> Run? { @runs.row(name) }

pub spec fn State.stored_batch(self, name: RunName, number: PacketNumber) -> List<Sample>? {
  @batches.row((name, number))?.samples
}

// What any number of packets can do. A run that they've touched is receiving unless it's settled.
pub spec fn State.has_only_heard_since(self, before: State) -> Bool {
  keeps_batches = every key: (RunName, PacketNumber) {
    before.batches.row(key) is none or identical(@batches.row(key), before.batches.row(key))
  }

  keeps_batches and every name: RunName {
    was = before.runs.row(name)
    identical(@runs.row(name), was)
      or (@runs.row(name) is some(run)
        and (was is none or (was?.plan == run.plan and was?.fingerprint == run.fingerprint))
        and (run.phase is :receiving or run.is_settled())
        and if run.phase is :recorded {
          was?.phase == :recorded and was?.samples_received == run.samples_received
        })
  }
}

// What giving up on any number of runs or fills can do.
pub spec fn State.has_only_ended_runs_since(self, before: State) -> Bool {
  identical(@batches, before.batches) and every name: RunName {
    identical(@runs.row(name), before.runs.row(name))
      or (before.runs.row(name) is some(was)
        and @runs.row(name) is some(run)
        and was.phase is :receiving | :filling
        and run.phase is :ended
        and run.plan == was.plan
        and run.fingerprint == was.fingerprint
        and run.progress == was.progress
        and run.samples_received == was.samples_received)
  }
}

// Whether the car would have had to stop or turn back between a batch and the stored packet
// `other`.
spec fn State.contradicts(
  self,
  name: RunName,
  plan: Plan,
  batch: Batch,
  other: PacketNumber,
) -> Bool {
  samples = @stored_batch(name, other) else return false
  if other < batch.number { return turns_back(plan, samples, batch.samples) }
  other > batch.number and turns_back(plan, batch.samples, samples)
}

spec fn turns_back(plan: Plan, first: [Sample], second: [Sample]) -> Bool {
  first.last() is some(left)
    and second.first() is some(reached)
    and not plan.is_behind(left.chainage, reached.chainage)
}
