fn hub_after(changes: Int) -> Hub {
  var hub = Hub {}, tx = Tx.for_test()
  for _ in 0..changes { hub.play(edit tx, 0, :start(0, 60, 100)) }
  hub
}

test "a box gets each version in turn, unless it's too far behind" {
  hub = hub_after(200)
  for number in 71..200 { expect hub.version_after(number)?.number == number + 1 }
  expect hub.version_after(each(0, 70))?.number == 200
  expect hub.version_after(none)?.number == 200
  expect hub.version_after(200) is none
}
