import /share/examples

const fifth = Stamp { sent: 5, beat: 2 }

test "a request is served once, and only while its packet is in the buffer" {
  var buffer = Buffer.new(3)
  for number in 0..4 { buffer.push(examples.batch(500, number)) }

  expect buffer.window() == Window { oldest: 1, sent: 4 }
  for number in [0, 1, 3, 2, 3, 4] { buffer.request(number, none) }

  buffer.push(examples.batch(500, 4))
  buffer.release()
  expect buffer.next_repair(fifth) == examples.batch(500, 3)
  expect buffer.next_repair(fifth) == examples.batch(500, 2)
  expect buffer.next_repair(fifth) is none
}

// Releases what's waiting, and returns the numbers of the repairs that are then sent.
fn Buffer.repairs(edit self) -> List<Int> {
  @release()
  var numbers = List<Int>()
  while @next_repair(fifth) is some(batch) { numbers.push(batch.number) }

  numbers
}

fn buffer_of_five() -> Buffer {
  var buffer = Buffer.new(5)
  for number in 0..5 { buffer.push(examples.batch(500, number)) }

  buffer
}

test "a repair is only repeated once something that followed it has arrived" {
  (as_of, is_repeated) = each<(Stamp?, Bool)>(
    (Stamp { sent: 4, beat: 2 }, false),
    (Stamp { sent: 5, beat: 0 }, false),
    (fifth, false),
    (Stamp { sent: 5, beat: 3 }, true),
    (Stamp { sent: 6, beat: 0 }, true),
    (none, true),
  )
  var buffer = buffer_of_five()
  buffer.request(2, Stamp { sent: 4, beat: 0 })
  expect buffer.repairs() == [2]
  buffer.request(2, as_of)
  expect buffer.repairs() == if is_repeated { [2] } else { [] }
}

test "first repairs are released all at once, and later ones two at a time" {
  var buffer = buffer_of_five()
  for number in 0..5 { buffer.request(number, none) }

  // The oldest can't wait.
  expect buffer.next_repair(fifth)?.number == 0 and not buffer.has_due()
  expect buffer.repairs() == [1, 2, 3, 4]

  for number in 0..5 { buffer.request(number, none) }

  expect buffer.repairs() == [0, 1] and buffer.repairs() == [2, 3] and buffer.repairs() == [4]
}
