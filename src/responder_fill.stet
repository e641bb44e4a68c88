// Saves and answers what fills send.
part of responder

pub data FillArrival { from: net.Peer, fill: Fill }

// Each datagram has its own answer, since several senders may be trying to fill one run.
data Answered { to: net.Peer, run: RunName, id: FillId?, answer: Answer }

// Returns the runs for which every one of them was refused. If they can't be saved, they're as good
// as lost, and the fill will find that the run lacks them.
pub fn Responder.save_and_answer(edit self, arrivals: [FillArrival]) -> Set<RunName> {
  claim identical(@rounds, old @rounds)

  // Every answer comes from a change that has been synced, and is sent as it was made.
  claim before Responder.send_answer(_, answered) {
    any saved_state.Database<State>.change<List<Answered>>(_, _) returned answers {
      (any save_fills(_, _) returned made { identical(made, answers) }) and answers.has(answered)
    }
  }

  answers = changes.make((state, _) => save_fills(edit state, arrivals)) catch error.Error(e) {
    @complain("couldn't save what a fill sent: {e}")
    return Set()
  }

  for answered in answers { @send_answer(answered) }

  only_refused(answers)
}

fn only_refused(answers: [Answered]) -> Set<RunName> {
  var refused = Set<RunName>()
  for answered in answers {
    if answered.answer is :refused(_) { refused.add(answered.run) }
  }

  for answered in answers {
    if answered.answer is not :refused(_) { _ = refused.swap_remove(answered.run) }
  }

  refused
}

fn save_fills(edit state: State, arrivals: [FillArrival]) -> List<Answered> {
  claim state.has_only_filled_since(old state)
  claim if (old state).is_valid() { state.is_valid() }

  // A fill is only confirmed if the run has its fingerprint, and is recorded with every sample.
  claim result.size == arrivals.size
    and every at in 0..result.size { is_truthful(state, arrivals[at].fill, result[at]) }

  var refusals = List<FillRefusal?>()
  for done, arrival in arrivals {
    invariant state.has_only_filled_since(old state)
    invariant if (old state).is_valid() { state.is_valid() }
    invariant refusals.size == done and every at in 0..done {
      refusals[at] is not none or is_same_survey(state, arrivals[at].fill)
    }

    refusals.push(state.fill(arrival.fill))
  }

  // Answers are made from the runs as this change leaves them.
  var answers = List<Answered>()
  for done, FillArrival { from, fill } in arrivals {
    answer: Answer = if refusals[done] is some(refusal) {
      :refused(refusal)
    } else {
      state.answer(fill)
    }

    answers.push(Answered { to: from, run: fill.run, id: fill.id, answer })
  }

  answers
}

// If this is lost, the fill asks again.
fn Responder.send_answer(self, answered: Answered) {
  claim before Udp.reply(_, _, datagram) {
    last wire.encode_answer(name, answer, id) returned encoded
      and datagram == encoded
      and name == answered.run
      and answer == answered.answer
      and id == answered.id
  }

  _ = Udp.reply(
    @socket,
    answered.to,
    wire.encode_answer(answered.run, answered.answer, answered.id),
  )
}

// ## Terms for the claims

spec fn is_same_survey(state: State, fill: Fill) -> Bool {
  state.stored_run(fill.run)?.fingerprint == fill.fingerprint
}

spec fn is_truthful(state: State, fill: Fill, answered: Answered) -> Bool {
  answered.run == fill.run
    and answered.id == fill.id
    and if answered.answer is :recorded(count) {
      state.stored_run(fill.run) is some(run)
        and run.fingerprint == fill.fingerprint
        and run.phase is :recorded
        and count == run.samples_received == run.plan.sample_count
    }
}
