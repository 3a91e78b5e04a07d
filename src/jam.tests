import ./music { Shift }
import ./stage { ann, bob }

fn Jam.held(self) -> List<(Int, Pitch)> { @notes.map(note => (note.player, note.pitch)) }

test "a release ends only that player's note, on that part" {
  var jam = Jam()
  jam.play(ann, :start(0, 60, 100))
  jam.play(bob, :start(0, 60, 100))
  jam.play(ann, :release(1, 60))
  expect jam.held() == [(ann, 60), (bob, 60)]
  jam.play(ann, :release(0, 60))
  jam.play(ann, :release(0, 60))
  expect jam.held() == [(bob, 60)]
}

test "a key that's struck twice becomes the newest note, and needs one release" {
  var jam = Jam()
  for pitch in [Pitch(60), 64, 60] { jam.play(ann, :start(0, pitch, 100)) }
  expect jam.held() == [(ann, 64), (ann, 60)]
  jam.play(ann, :release(0, 60))
  expect jam.held() == [(ann, 64)]
}

test "a player who leaves takes only their own notes" {
  var jam = Jam()
  jam.play(ann, :start(0, 60, 100))
  jam.play(ann, :start(3, 62, 100))
  jam.play(bob, :start(0, 60, 100))
  jam.leave(ann)
  expect jam.held() == [(bob, 60)]
}

test "each player may hold 256 notes" {
  var jam = Jam()
  for i in 0..256 { jam.play(ann, :start(Part(i / 128), Pitch(i % 128), 100)) }
  jam.play(ann, :start(0, 60, 100))
  jam.play(bob, :start(2, 60, 100))
  expect jam.play(ann, :start(2, 60, 100)) fails TooManyNotes {}
}

test "a pedal holds only its own player's notes, on its own part" {
  var jam = Jam()
  jam.play(ann, :pedal_down(0))
  for (player, part, pitch) in [(ann, Part(0), Pitch(60)), (ann, 1, 62), (bob, 0, 64)] {
    jam.play(player, :start(part, pitch, 100))
    jam.play(player, :release(part, pitch))
  }

  jam.play(bob, :pedal_up(0))
  jam.play(ann, :pedal_up(1))
  expect jam.held() == [(ann, 60)]
}

test "lifting the pedal leaves the keys that are down, even one that it had been holding" {
  var jam = Jam()
  jam.play(ann, :pedal_down(0))
  for pitch in [Pitch(60), 64] {
    jam.play(ann, :start(0, pitch, 100))
    jam.play(ann, :release(0, pitch))
  }

  jam.play(ann, :start(0, 60, 100))
  jam.play(ann, :pedal_up(0))
  expect jam.held() == [(ann, 60)]
  jam.play(ann, :release(0, 60))
  expect jam.held().is_empty()
}

test "a player who leaves with the pedal down leaves nothing behind" {
  var jam = Jam()
  jam.play(ann, :pedal_down(0))
  jam.play(ann, :start(0, 60, 100))
  jam.play(ann, :release(0, 60))
  jam.leave(ann)
  expect jam.notes.is_empty() and jam.pedals.is_empty()
}

fn every_part(shift: Shift) -> Shifts { [shift; 16] }

test "a strike goes by its own part's shift" {
  var jam = Jam(), shifts = no_shifts
  shifts[1] = 52
  for part in [Part(0), 1] { jam.play(ann, :start(part, 60, 100), shifts) }
  expect jam.held() == [(ann, 60), (ann, 48)]
}

test "a release ends the note that its key started, whatever the shift is by then" {
  var jam = Jam()
  jam.play(ann, :start(0, 100, 100), every_part(66))
  later = every_part(each(16, 64, 66, 112))
  jam.play(ann, :release(0, 102), later)
  expect jam.held() == [(ann, 102)]
  jam.play(ann, :release(0, 100), later)
  expect jam.held().is_empty()
}

test "two keys that are down on one pitch each need their own release" {
  var jam = Jam()
  jam.play(ann, :start(0, 60, 100), every_part(66))
  jam.play(ann, :start(0, 62, 100))
  (first, second) = each((Pitch(60), Pitch(62)), (62, 60))
  jam.play(ann, :release(0, first))
  expect jam.held() == [(ann, 62)]
  jam.play(ann, :release(0, second))
  expect jam.held().is_empty()
}

test "a key that's struck again under another shift moves its note, and needs one release" {
  var jam = Jam()
  jam.play(ann, :start(0, 60, 100))
  jam.play(ann, :start(0, 60, 100), every_part(66))
  expect jam.held() == [(ann, 62)]
  jam.play(ann, :release(0, 60), every_part(66))
  expect jam.held().is_empty()
}

test "a pedal keeps each pitch once, whichever keys have played it" {
  var jam = Jam()
  jam.play(ann, :pedal_down(0))
  for (key, shift) in [(Pitch(60), Shift(40)), (60, 64), (58, 66)] {
    jam.play(ann, :start(0, key, 100), every_part(shift))
    jam.play(ann, :release(0, key), every_part(shift))
  }

  expect jam.held() == [(ann, 36), (ann, 60)]
  jam.play(ann, :pedal_up(0))
  expect jam.held().is_empty()
}

test "a strike off the scale leaves its key's earlier note until the release" {
  var jam = Jam()
  (key, shift) = each((Pitch(80), Shift(112)), (127, 112), (47, 16), (0, 16))
  jam.play(ann, :start(0, key, 100))
  jam.play(ann, :start(0, key, 100), every_part(shift))
  expect jam.held() == [(ann, key)]
  jam.play(ann, :release(0, key), every_part(shift))
  expect jam.held().is_empty()
}

test "a strike off the scale doesn't count toward a player's 256 notes" {
  var jam = Jam()
  jam.play(ann, :start(2, 127, 100), every_part(65))
  for i in 0..256 { jam.play(ann, :start(Part(i / 128), Pitch(i % 128), 100)) }
  jam.play(ann, :start(3, 127, 100), every_part(65))
  expect jam.play(ann, :start(3, 126, 100), every_part(65)) fails TooManyNotes {}
}
