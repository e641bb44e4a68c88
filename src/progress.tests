test "a packet is missing from when a later one is sent, until it arrives or leaves the buffer" {
  var progress = Progress.new()
  progress.see_window(Window { oldest: 0, sent: 4 })
  progress.see_arrival(1)
  expect progress.missing == [0, 2, 3]

  progress.see_window(Window { oldest: 3, sent: 6 })
  expect progress.missing == [3, 4, 5]

  progress.see_window(Window { oldest: 0, sent: 2 })
  expect progress.missing == [3, 4, 5]

  progress.see_window(Window { oldest: 9000, sent: 9002 })
  expect progress.missing == [9000, 9001]
}
