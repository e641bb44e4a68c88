// Divides a run into the stretches that were measured and those that weren't.
import /share/track { Chainage, Plan, Sample }

// `index` is the sample's place in its run, counting from 0.
pub data Received { index: Size, sample: Sample }

pub table Cause | text: Str {
  buffer_moved  | "lost: left the sender's buffer"
  sender_silent | "lost: the sender went silent"
  not_sampled   | "not sampled"
}

pub type Status = measured | uninspected(Cause)

// The stretch has the received samples from position `first` up to but not including `end`. So a
// measured one may be a single point, and an uninspected one has `first == end`.
pub data Stretch { from: Chainage, to: Chainage, status: Status, first: Size, end: Size }

// Returns the run's stretches in the order that the car passed them. The sender's buffer is known
// to have moved past the samples before index `buffer_start`.
pub fn divide(plan: Plan, received: [Received], buffer_start: Int) -> List<Stretch> {
  require is_in_order(plan, received)

  // The stretches run from the start to the end, with no hole between them and no overlap.
  claim result.size > 0 and result[0].from == plan.start and result[result.size - 1].to == plan.end
  claim every i in 1..result.size { result[i - 1].to == result[i].from }
  claim every stretch in result { not plan.is_behind(stretch.to, stretch.from) }

  // Each received sample is in exactly one of them.
  claim result[0].first == 0 and result[result.size - 1].end == received.size
  claim every i in 1..result.size { result[i - 1].end == result[i].first }

  claim every stretch in result { is_truthful(plan, received, stretch) }
  claim every stretch in result { has_true_cause(plan, received, buffer_start, stretch) }

  var stretches = List<Stretch>()
  if received.is_empty() {
    return [uninspected(plan.start, plan.end, cause_of_loss(plan.sample_count, buffer_start), 0)]
  }

  if received[0].index > 0 {
    cause = cause_of_loss(received[0].index, buffer_start)
    stretches.push(uninspected(plan.start, received[0].sample.chainage, cause, 0))
  } else if plan.is_start_skipped {
    stretches.push(uninspected(plan.start, received[0].sample.chainage, :not_sampled, 0))
  }

  var first = 0
  for at in 1..received.size {
    // The samples from `first` on are the measured stretch that's still growing.
    invariant first < at
    invariant every i in first + 1..at { are_neighbors(plan, received[i - 1], received[i]) }

    // Those before it are finished.
    invariant every stretch in stretches { is_truthful(plan, received, stretch) }

    before = received[at - 1]
    after = received[at]
    cause = cause_between(plan, before, after, buffer_start) else continue
    stretches.push(measured(received, first, at))
    stretches.push(uninspected(before.sample.chainage, after.sample.chainage, cause, at))
    first = at
  }

  stretches.push(measured(received, first, received.size))
  last = received[received.size - 1]
  if last.index < plan.sample_count - 1 {
    cause = cause_of_loss(plan.sample_count, buffer_start)
    stretches.push(uninspected(last.sample.chainage, plan.end, cause, received.size))
  } else if plan.is_end_skipped {
    stretches.push(uninspected(last.sample.chainage, plan.end, :not_sampled, received.size))
  }

  stretches
}

fn measured(received: [Received], first: Size, end: Size) -> Stretch {
  from = received[first].sample.chainage
  Stretch { from, to: received[end - 1].sample.chainage, status: :measured, first, end }
}

fn uninspected(from: Chainage, to: Chainage, cause: Cause, at: Size) -> Stretch {
  Stretch { from, to, status: :uninspected(cause), first: at, end: at }
}

// Returns none if the track between these two was measured.
fn cause_between(plan: Plan, before: Received, after: Received, buffer_start: Int) -> Cause? {
  if after.index > before.index + 1 { return cause_of_loss(after.index, buffer_start) }
  is_too_far = plan.distance(before.sample.chainage, after.sample.chainage) > plan.max_spacing
  if is_too_far or after.sample.follows_skip { :not_sampled } else { none }
}

// Why the receiver gave up on a gap that ends just before the sample with this index.
fn cause_of_loss(next_index: Int, buffer_start: Int) -> Cause {
  if next_index <= buffer_start { :buffer_moved } else { :sender_silent }
}

// Whether these could be some of the run's samples, each once and in order.
fn is_in_order(plan: Plan, received: [Received]) -> Bool {
  claim result == are_in_order(plan, received)

  (received.all(each => is_placed(plan, each))) and every i in 1..received.size {
    received[i - 1].index < received[i].index
      and plan.distance(received[i - 1].sample.chainage, received[i].sample.chainage) > 0
  }
}

fn is_placed(plan: Plan, received: Received) -> Bool {
  from_start = plan.distance(plan.start, received.sample.chainage)
  to_end = plan.distance(received.sample.chainage, plan.end)
  is_at_start = received.index == 0 and not plan.is_start_skipped
  is_at_end = received.index == plan.sample_count - 1 and not plan.is_end_skipped
  received.index < plan.sample_count
    and (if is_at_start { from_start == 0 } else { from_start > 0 })
    and (if is_at_end { to_end == 0 } else { to_end > 0 })
}

// Whatever was lost, no stretch that's shown as measured has the place of a lost sample in it.
// `driven` has the chainage of every sample that the car took, and `index` is any one of them.
pub proof fn hides_no_loss(
  plan: Plan,
  driven: [Chainage],
  received: [Received],
  stretch: Stretch,
  index: Int,
) {
  require every j in 0..driven.size {
    every i in 0..j { plan.is_behind(driven[i], driven[j]) }
  }

  require every one in received {
    one.index < driven.size and one.sample.chainage == driven[one.index]
  }

  require 0 <= index < driven.size
  require stretch.status is :measured and is_truthful(plan, received, stretch)
  require not plan.is_behind(driven[index], stretch.from)
    and not plan.is_behind(stretch.to, driven[index])
  claim any one in received { one.index == index }

  neighbors_skip_nothing(plan, received, stretch.first, stretch.end - 1, index)
}

// Whatever was lost, no stretch that's shown as measured has the place of a skipped row in it.
// `driven` has every sample that the car took, and the row is at `skipped`, just before the one
// with this index, or else after them all.
pub proof fn hides_no_skip(
  plan: Plan,
  driven: [Sample],
  received: [Received],
  stretch: Stretch,
  index: Int,
  skipped: Chainage,
) {
  require 0 <= index <= driven.size
  require every i in 0..index { plan.is_behind(driven[i].chainage, skipped) }
  require every i in index..driven.size { plan.is_behind(skipped, driven[i].chainage) }
  require if 0 < index < driven.size { driven[index].follows_skip }
  require every one in received { one.index < driven.size and one.sample == driven[one.index] }
  require stretch.status is :measured and is_truthful(plan, received, stretch)
  claim plan.is_behind(skipped, stretch.from) or plan.is_behind(stretch.to, skipped)

  if received[stretch.first].index < index <= received[stretch.end - 1].index {
    neighbors_follow_no_skip(plan, received, stretch.first, stretch.end - 1, index)
  }
}

// If every sample from `buffer_start` on has arrived, no stretch says that the sender went silent.
pub proof fn silence_is_not_blamed(
  plan: Plan,
  received: [Received],
  buffer_start: Int,
  stretch: Stretch,
) {
  require are_in_order(plan, received) and stretch.first <= received.size
  require has_true_cause(plan, received, buffer_start, stretch)
  require every index in buffer_start..plan.sample_count {
    any one in received { one.index == index }
  }

  claim stretch.status != :uninspected(:sender_silent)

  last_lost = (received.get(stretch.first)?.index else plan.sample_count) - 1
  prove last_lost < buffer_start or any one in received { one.index == last_lost }
}

// A run that has as many samples as its plan has each of them, so a fill can go by the count.
pub proof fn full_count_has_every_sample(plan: Plan, received: [Received], index: Int) {
  require are_in_order(plan, received) and received.size >= plan.sample_count
  require 0 <= index < plan.sample_count
  claim received[index].index == index

  // The samples before this one leave it no lower index, and those after it no higher one.
  indexes_rise(plan, received, 0, index)
  indexes_rise(plan, received, index, received.size - 1)
}

// The record of such a run shows nothing as lost, wherever its first sender's buffer had got to.
pub proof fn full_count_shows_no_loss(
  plan: Plan,
  received: [Received],
  buffer_start: Int,
  stretch: Stretch,
) {
  require are_in_order(plan, received) and received.size == plan.sample_count
  require stretch.first <= received.size and has_true_cause(plan, received, buffer_start, stretch)
  claim stretch.status is :measured | :uninspected(:not_sampled)

  if stretch.first > 0 {
    full_count_has_every_sample(plan, received, stretch.first - 1)
  }

  if stretch.first < received.size { full_count_has_every_sample(plan, received, stretch.first) }
}

proof fn indexes_rise(plan: Plan, received: [Received], first: Int, last: Int) {
  require are_in_order(plan, received) and 0 <= first <= last < received.size
  claim received[last].index - received[first].index >= last - first

  if first < last { indexes_rise(plan, received, first, last - 1) }
}

proof fn neighbors_skip_nothing(
  plan: Plan,
  received: [Received],
  first: Int,
  last: Int,
  index: Int,
) {
  require 0 <= first <= last < received.size
  require every i in first + 1..last + 1 { are_neighbors(plan, received[i - 1], received[i]) }
  require received[first].index <= index <= received[last].index
  claim any one in received { one.index == index }

  if index < received[last].index {
    neighbors_skip_nothing(plan, received, first, last - 1, index)
  }
}

proof fn neighbors_follow_no_skip(
  plan: Plan,
  received: [Received],
  first: Int,
  last: Int,
  index: Int,
) {
  require 0 <= first <= last < received.size
  require every i in first + 1..last + 1 { are_neighbors(plan, received[i - 1], received[i]) }
  require received[first].index < index <= received[last].index
  claim any one in received { one.index == index and not one.sample.follows_skip }

  if index < received[last].index {
    neighbors_follow_no_skip(plan, received, first, last - 1, index)
  }
}

// ## Terms for the claims

pub spec fn are_in_order(plan: Plan, received: [Received]) -> Bool {
  (every one in received { plan.could_be_at(one.index, one.sample.chainage) })
    and every i in 1..received.size {
      received[i - 1].index < received[i].index
        and plan.is_behind(received[i - 1].sample.chainage, received[i].sample.chainage)
    }
}

// No sample is missing between these two, no row was skipped, and they're close enough together.
spec fn are_neighbors(plan: Plan, a: Received, b: Received) -> Bool {
  b.index == a.index + 1
    and not b.sample.follows_skip
    and -plan.max_spacing.units
      <= b.sample.chainage.units - a.sample.chainage.units
      <= plan.max_spacing.units
}

// A measured stretch goes from one received sample to another, by neighbors all the way. An
// uninspected one is where the run's first or last row is missing or skipped, or between two
// samples that aren't neighbors.
spec fn is_truthful(plan: Plan, received: [Received], stretch: Stretch) -> Bool {
  Stretch { from, to, status, first, end } = stretch
  if end > received.size { return false }
  if status is :measured {
    return first < end
      and from == received[first].sample.chainage
      and to == received[end - 1].sample.chainage
      and every i in first + 1..end { are_neighbors(plan, received[i - 1], received[i]) }
  }

  if first != end { return false }
  if received.size == 0 { return true }
  if first == 0 { return received[0].index > 0 or plan.is_start_skipped }
  if first == received.size {
    return received[first - 1].index < plan.sample_count - 1 or plan.is_end_skipped
  }

  not are_neighbors(plan, received[first - 1], received[first])
}

// An uninspected stretch reaches from the received sample before it to the one after it, or to the
// run's own start or end. It's only "not sampled" if no sample in it was lost, and the buffer is
// only blamed if it has moved past every one.
pub spec fn has_true_cause(
  plan: Plan,
  received: [Received],
  buffer_start: Int,
  stretch: Stretch,
) -> Bool {
  :uninspected(cause) = stretch.status else return true
  before = received.get(stretch.first - 1)
  after = received.get(stretch.first)
  first_lost = (before?.index else -1) + 1
  last_lost = (after?.index else plan.sample_count) - 1
  stretch.from == (before?.sample.chainage else plan.start)
    and stretch.to == (after?.sample.chainage else plan.end)
    and match cause {
      :not_sampled => last_lost < first_lost
      :buffer_moved => first_lost <= last_lost < buffer_start
      :sender_silent => first_lost <= last_lost and last_lost >= buffer_start
    }
}
