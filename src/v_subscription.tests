pub fn role(job: VJob, low: Pitch = 0, high: Pitch = 127, parts: u16 = 1) -> VRole {
  VRole { job, parts, range: PitchRange { low, high } }
}

// Where each of the voices plays a note.
fn places(roles: [VRole], pitch: Pitch, part: Part = 0) -> List<Pitch?> {
  VSubscription { roles }.voices().map(voice => voice.place(part, pitch))
}

test "a voice plays only its own parts, in its own range" {
  roles = [role(:melody, 60, 96), role(:harmony, 48, 59, parts: 0x8002)]
  expect places(roles, 55) == [67, none]
  expect places(roles, 67, part: each(1, 15)) == [none, 55]
  expect places(roles, 67, part: 2) == [none, none]
}

test "ranges split a keyboard" {
  roles = [role(:melody, 72, 96), role(:harmony, 48, 96), role(:bass, 24, 47)]
  expect places(roles, 36) == [none, 48, 36]
  expect places(roles, 64) == [none, 64, none]
  expect places(roles, 100) == [88, 88, none]
}

test "the melody still folds down, and the bass up, though another voice fits better" {
  roles = [role(:melody, 60, 71), role(:harmony, 0, 127), role(:bass, 48, 59)]
  expect places(roles, 96) == [60, 96, none]
  expect places(roles, 12) == [none, 12, 48]
}

test "a voice gives way only to one that needs fewer octaves" {
  roles = [role(:melody, 72, 83), role(:bass, 36, 48)]
  expect places(roles, 60) == [72, 48]
  expect places(roles, 61) == [73, none]
  expect places(roles, 59) == [none, 47]
}

test "a voice doesn't give way to a nearer one that no octave of the note fits" {
  roles = [role(:melody, 84, 96), role(:harmony, 60, 67)]
  expect places(roles, 57) == [93, none]
  expect places(roles, 55) == [none, 67]
}

test "a voice gives way only on the parts that the other has" {
  roles = [role(:melody, 72, 96, parts: 0b11), role(:harmony, 0, 127, parts: 0b10)]
  expect places(roles, 60, part: 0) == [72, none]
  expect places(roles, 60, part: 1) == [none, 60]
}
