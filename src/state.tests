import /share/examples

test "a packet is stored once, however often it arrives" {
  var state = State {}
  for number in [2, 0, 2, 0] { state.receive(examples.packet(120, number)) }

  expect state.batch_count("east") == 2
}
