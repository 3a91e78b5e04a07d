import ./b_voices { BVoiceCount }
import ./pitch_range { PitchRange }
import ./stage { Stage, ann, bob, off, on }

// The box plays part 0, from C3 to C5.
fn b_stage(voices: BVoiceCount, arpeggio_step: Duration? = none) -> Stage {
  range = PitchRange { low: 48, high: 72 }
  Stage(:b_box(BBox(BSubscription { parts: 1, range, voices, arpeggio_step })))
}

fn Stage.sounding(self) -> List<Pitch> {
  :b_box(box) = @box else panic("these tests have only `B` boxes")
  box.voices.pitches.filter_map(pitch => pitch).sorted()
}

test "a box keeps the melody, then the bass, then the newest notes" {
  expected: List<List<Pitch>> = [[72], [48, 72], [48, 55, 72], [48, 55, 64, 72]]
  voices = each(1..=4)
  var stage = b_stage(BVoiceCount(voices))
  stage.press_each(ann, [60, 72, 48, 64, 55])
  expect stage.sounding() == expected[voices - 1]
}

test "a note that lost its voice comes back when one is free" {
  var stage = b_stage(1)
  stage.press_each(ann, [60, 67])
  expect stage.lift(ann, 67) == [off(0, 67), on(0, 60)]
}

test "the melody is the highest note played, even if it folds below another" {
  var stage = b_stage(1)
  stage.press_each(ann, [73, 71])
  expect stage.sounding() == [61]
}

test "a note on another part neither sounds nor counts as the melody" {
  var stage = b_stage(1)
  expect stage.press(bob, 72, part: 1).is_empty()
  stage.press_each(ann, [64, 60])
  expect stage.sounding() == [64]
}

test "a pitch that two players hold sounds until both release it" {
  var stage = b_stage(2)
  stage.press(ann, 72)
  stage.press(bob, each(72, 84))
  expect stage.lift(ann, 72).is_empty()
  stage.jam.leave(bob)
  expect stage.catch_up() == [off(0, 72)]
}

test "a release doesn't cost another player's note its voice by making it older" {
  var stage = b_stage(3)
  stage.press_each(bob, [48, 72, 60, 64])
  stage.press(ann, 60)
  expect stage.lift(ann, 60).is_empty()
  expect stage.sounding() == [48, 60, 72]
}

test "the melody's release doesn't silence another player's note that it was folded onto" {
  var stage = b_stage(1)
  stage.press_each(bob, [61, 67])
  stage.press(ann, 73)
  expect stage.lift(ann, 73).is_empty()
  expect stage.sounding() == [61]
}

test "a strike on a part that the box doesn't play takes no voice from a held note" {
  var stage = b_stage(1)
  stage.press_each(bob, [61, 67])
  stage.press(ann, 73)
  stage.lift(ann, 73)
  expect stage.press(ann, 72, part: 1).is_empty()
  expect stage.sounding() == [61]
}

test "under the pedal a falling tune is heard, over the bass that the pedal holds" {
  var stage = b_stage(2)
  stage.play(ann, :pedal_down(0))
  stage.press(ann, 48)
  stage.lift(ann, 48)
  for pitch in [Pitch(72), 71, 69] {
    stage.press(ann, pitch)
    expect stage.lift(ann, pitch).is_empty()
    expect stage.sounding() == [48, pitch]
  }
}

test "an arpeggio runs upward on one voice, while the others hold the melody and the bass" {
  expected: List<List<List<Pitch>>> = [
    [[48], [60], [64], [72], [48]],
    [[60, 72], [64, 72], [48, 72], [60, 72]],
    [[48, 60, 72], [48, 64, 72], [48, 60, 72]],
  ]
  voices = each(1..=3)
  var stage = b_stage(BVoiceCount(voices), 20ms)
  stage.press_each(ann, [72, 48, 60, 64])
  for pitches in expected[voices - 1] {
    expect stage.wait(19ms).is_empty()
    stage.wait(1ms)
    expect stage.sounding() == pitches
  }
}

test "there's no arpeggio once the chord fits, or for a box that didn't ask" {
  var plain = b_stage(2), stage = b_stage(2, 20ms)
  plain.press_each(ann, [48, 60, 72])
  expect plain.box.next_step() is none

  stage.press_each(ann, [48, 60, 72])
  expect stage.box.next_step() == stage.now + 20ms
  stage.lift(ann, 60)
  expect stage.box.next_step() is none
  expect stage.sounding() == [48, 72]
}

test "fast playing doesn't hold an arpeggio back" {
  var stage = b_stage(1, 20ms), heard = List<Pitch>()
  stage.press_each(ann, [72, 60, 64])
  for _ in 0..6 {
    stage.wait(10ms)
    stage.press(bob, 72)
    heard.extend(stage.sounding())
  }

  expect heard == [72, 60, 60, 64, 64, 72]
}

test "a late step keeps the beat, and missed steps aren't made up" {
  var stage = b_stage(1, 20ms)
  stage.press_each(ann, [72, 60])
  stage.wait(25ms)
  expect stage.box.next_step() == stage.now + 15ms
  stage.wait(1s)
  expect stage.box.next_step() == stage.now + 20ms
}

test "a new note waits for its turn, even if the turn's own note has been released" {
  var stage = b_stage(3, 20ms)
  stage.press_each(ann, [72, 48, 60, 64, 67])
  expect stage.lift(ann, 64) == [off(2, 64), on(2, 67)]
  expect stage.press(bob, 62).is_empty()
}

test "a new note waits for its turn, even if the turn's own note has become the melody" {
  var stage = b_stage(2, 20ms)
  stage.press_each(ann, [72, 55, 60, 64])
  stage.wait(20ms)
  stage.wait(20ms)
  stage.lift(ann, 72)
  expect stage.sounding() == [55, 64]
  expect stage.press(bob, 48).is_empty()
}

test "a new melody takes the old one's voice, and not the turn's" {
  var stage = b_stage(2, 20ms)
  stage.press_each(ann, [67, 48, 60])
  expect stage.press(bob, 72) == [off(0, 67), on(0, 72)]
}
