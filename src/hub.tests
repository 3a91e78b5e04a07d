import ./music { no_shifts }

fn hub_after(changes: Int) -> Hub {
  var hub = Hub {}, tx = Tx.for_test()
  player = hub.join() else panic("a new hub has room")
  for _ in 0..changes { hub.play(edit tx, player, :start(0, 60, 100), no_shifts) }
  hub
}

test "a box gets each version in turn, unless it's too far behind" {
  hub = hub_after(200)
  for number in 71..200 { expect hub.version_after(number)?.number == number + 1 }
  expect hub.version_after(each(0, 70))?.number == 200
  expect hub.version_after(none)?.number == 200
  expect hub.version_after(200) is none
}

test "a version is the jam as it was then" {
  var hub = Hub {}, tx = Tx.for_test()
  ann = hub.join() else panic("a new hub has room")
  hub.play(edit tx, ann, :start(0, 60, 100), no_shifts)
  hub.play(edit tx, ann, :start(0, 64, 100), no_shifts)
  hub.leave(edit tx, ann)
  expect [0, 1, 2].map(number => hub.version_after(number)?.jam.notes.size) == [1, 2, 0]
}
