import /share/examples

test "a packet is stored once, however often it arrives" {
  var state = State {}
  for number in [2, 0, 2, 0] { expect state.receive(examples.packet(120, number)) is none }

  expect state.batches.size() == 2
  expect state.run("east")?.progress.missing == [1]
}

test "a packet that contradicts what's stored is refused, and changes nothing" {
  var state = State {}
  expect state.receive(examples.packet(500, 4)) is none
  before = state.run("east")

  expect state.receive(examples.packet(501, 5)) == :other_plan
  (number, source) = each((2, 4), (2, 6), (6, 4), (6, 2))
  batch = Batch { number, samples: examples.batch(500, source).samples }
  expect state.receive(Packet { ..examples.packet(500, number), batch }) == :out_of_order
  expect state.run("east") == before and state.batches.size() == 1
}

test "only so many runs are received at once" {
  var state = State {}
  first = examples.packet(120, 0)
  for i in 0..max_open_runs {
    expect state.receive(Packet { ..first, run: "run-{i}" }) is none
  }

  expect state.receive(first) == :too_many_runs
  expect state.receive(Packet { ..examples.packet(120, 1), run: "run-0" }) is none
  state.give_up("run-0")
  expect state.receive(first) is none
}
