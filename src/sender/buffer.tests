import /share/examples

test "a request is served once, and only while its packet is in the buffer" {
  var buffer = Buffer.new(3)
  for number in 0..4 { buffer.push(examples.batch(500, number)) }

  expect buffer.window() == Window { oldest: 1, sent: 4 }
  for number in [0, 1, 3, 2, 3, 4] { buffer.request(number) }

  buffer.push(examples.batch(500, 4))
  expect buffer.next_repair() == examples.batch(500, 3)
  expect buffer.next_repair() == examples.batch(500, 2)
  expect buffer.next_repair() is none
}
