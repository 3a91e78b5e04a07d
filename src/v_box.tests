import ./stage { Stage, ann, bob, off, on }
import ./v_subscription { VRole, role }

fn v_stage(roles: [VRole], arpeggio_step: Duration? = none) -> Stage {
  Stage(:v_box(VBox(VSubscription { roles, arpeggio_step })))
}

fn split_keyboard() -> Stage {
  v_stage([role(:melody, 72, 96), role(:harmony, 48, 96), role(:bass, 24, 47)])
}

test "melody voices choose before bass voices, each by number" {
  var stage = v_stage([role(:bass), role(:melody), role(:bass), role(:melody)])
  expect stage.press(ann, 60) == [on(1, 60)]
  expect stage.press(ann, 48) == [on(3, 48)]
  expect stage.press(ann, 72) == [off(1, 60), off(3, 48), on(0, 48), on(1, 72), on(3, 60)]
  expect stage.press(ann, 55) == [on(2, 55)]
  expect stage.box.silence() == [off(0, 48), off(1, 72), off(2, 55), off(3, 60)]
}

test "a lead is heard under somebody's chord on another part" {
  var stage = v_stage([role(:melody), role(:bass, parts: 2)])
  stage.press_each(ann, [72, 76, 79], part: 1)
  expect stage.press(bob, 60) == [on(0, 60)]
}

test "a lead keeps its pitch until there's a note that some voice can play" {
  var stage = v_stage([role(:melody, 60, 71), role(:bass, parts: 2)])
  stage.press_each(ann, [61, 67, 73])
  expect stage.lift(ann, 73).is_empty()
  expect stage.press(bob, 40, part: 2).is_empty()
  expect stage.press(bob, 40, part: 1) == [off(0, 61), on(0, 67), on(1, 40)]
}

test "a release doesn't give the melody voice the note that the bass voice has" {
  var stage = v_stage([role(:melody), role(:bass)])
  stage.press(ann, 72)
  stage.press(bob, 48)
  expect stage.lift(ann, 72) == [off(0, 72)]
}

test "for a melody voice, a key that's down beats a note on the pedal" {
  var stage = v_stage([role(:melody)])
  stage.play(ann, :pedal_down(0))
  stage.press(ann, 72)
  expect stage.lift(ann, 72).is_empty()
  expect stage.press(ann, 71) == [off(0, 72), on(0, 71)]
}

test "two voices may sound one pitch" {
  var stage = v_stage([role(:bass), role(:bass, parts: 0x200)])
  expect stage.press(ann, 36) == [on(0, 36)]
  expect stage.press(ann, 36, part: 9) == [on(1, 36)]
  expect stage.lift(ann, 36) == [off(0, 36)]
}

test "a voice is as loud as its newest note" {
  var stage = v_stage([role(:melody, 60, 71)])
  stage.press(ann, 72, velocity: 10)
  expect stage.press(bob, 60, velocity: 20) == [:restrike(0, 60, 20)]
  stage.press(ann, 74)
  expect stage.lift(ann, 74) == [off(0, 62), :start(0, 60, 20)]
}

test "a split keyboard" {
  var stage = split_keyboard()
  expect stage.press(ann, 36) == [on(2, 36)]
  expect stage.press(ann, 64) == [on(1, 64)]
  expect stage.press(ann, 100) == [on(0, 88)]
  expect stage.lift(ann, 100) == [off(0, 88)]
  expect stage.lift(ann, 36) == [off(2, 36)]
}

test "a falling tune moves to the melody voice, and a shared pitch outlasts one of its players" {
  var stage = split_keyboard()
  expect stage.press(ann, 76) == [on(0, 76)]
  expect stage.press(ann, 74) == [on(1, 74)]
  expect stage.lift(ann, 76) == [off(0, 76), off(1, 74), on(0, 74)]
  expect stage.press(bob, 74) == [:restrike(0, 74, 100)]
  stage.jam.leave(ann)
  expect stage.catch_up().is_empty()
  expect stage.lift(bob, 74) == [off(0, 74)]
}

test "harmony keeps the newest" {
  var stage = v_stage([role(:harmony), role(:harmony)])
  expect stage.press(ann, 60) == [on(0, 60)]
  expect stage.press(ann, 64) == [on(1, 64)]
  expect stage.press(ann, 62) == [off(0, 60), on(0, 62)]
  expect stage.lift(ann, 64) == [off(1, 64), on(1, 60)]
}

test "a release doesn't cost another player's note its harmony voice by making it older" {
  var stage = v_stage([role(:harmony)])
  stage.press_each(bob, [60, 64])
  stage.press(ann, 60)
  expect stage.lift(ann, 60).is_empty()
}

test "a note that loses its harmony voice takes another, if that's silent or older" {
  var stage = v_stage([role(:harmony, parts: 0b011), role(:harmony, parts: 0b101)])
  expect stage.press(ann, 60) == [on(0, 60)]
  expect stage.press(ann, 62, part: 1) == [off(0, 60), on(0, 62), on(1, 60)]

  stage.lift(ann, 62, part: 1)
  stage.press(ann, 64)
  expect stage.press(ann, 65, part: 1) == [off(0, 64), off(1, 60), on(0, 65), on(1, 64)]
}

test "of two harmony voices with the same newest note, the first is taken" {
  var stage = v_stage([role(:harmony, parts: 0b01), role(:harmony, parts: 0b11)])
  stage.press(ann, 60)
  stage.press(ann, 60, part: 1)
  expect stage.press(bob, 60) == [:restrike(0, 60, 100), :restrike(1, 60, 100)]
  expect stage.press(bob, 64) == [off(0, 60), on(0, 64)]
}

test "a harmony voice is struck again by a lead's note, but isn't kept for it" {
  var stage = v_stage([role(:melody), role(:harmony, parts: 0b11)])
  stage.press(ann, 60, part: 1)
  expect stage.press(bob, 60) == [on(0, 60), :restrike(1, 60, 100)]
  expect stage.lift(ann, 60, part: 1) == [off(1, 60)]
}

test "an arpeggio stays on its voice" {
  var stage = v_stage([role(:melody, 72, 96), role(:arpeggio, 48, 71), role(:bass, 24, 47)], 50ms)
  expect stage.press(ann, 36) == [on(2, 36)]
  expect stage.press(ann, 84) == [on(0, 84)]
  expect stage.press(ann, 60) == [on(1, 60)]
  expect stage.box.next_step() is none

  expect stage.press(ann, 64) == [off(1, 60), on(1, 64)]
  expect stage.press(ann, 67).is_empty()
  for (ended, begun) in [(Pitch(64), Pitch(67)), (67, 60), (60, 64)] {
    expect stage.wait(49ms).is_empty()
    expect stage.wait(1ms) == [off(1, ended), on(1, begun)]
  }

  expect stage.lift(ann, 84) == [off(0, 84)]
  expect stage.wait(50ms) == [off(1, 64), on(1, 67)]
  expect stage.lift(ann, 64).is_empty()
  expect stage.lift(ann, 67) == [off(1, 67), on(1, 60)]
  expect stage.box.next_step() is none
}

test "a lone pitch on the arpeggio voice can be struck again" {
  var stage = v_stage([role(:arpeggio)], 20ms)
  stage.press(ann, 60)
  expect stage.press(bob, 60, velocity: 5) == [:restrike(0, 60, 5)]
  expect stage.box.next_step() is none
}

test "an arpeggio keeps its beat through strikes, releases and late steps" {
  var stage = v_stage([role(:arpeggio)], 20ms)
  stage.press_each(ann, [60, 64, 72])
  stage.wait(5ms)
  expect stage.press(bob, 67).is_empty()
  expect stage.lift(ann, 64) == [off(0, 64), on(0, 67)]
  expect stage.box.next_step() == stage.now + 15ms

  expect stage.wait(20ms) == [off(0, 67), on(0, 72)]
  expect stage.box.next_step() == stage.now + 15ms
  expect stage.wait(1s) == [off(0, 72), on(0, 60)]
  expect stage.box.next_step() == stage.now + 20ms
}

test "a box that joins in mid-chord starts its arpeggio on the lowest pitch" {
  var stage = v_stage([role(:arpeggio)], 20ms)
  for pitch in [Pitch(64), 60, 67] { stage.jam.play(ann, :start(0, pitch, 100)) }
  expect stage.catch_up() == [on(0, 60)]
  expect stage.box.silence() == [off(0, 60)]
  expect stage.wait(20ms).is_empty()
}

test "a voice that comes free takes a note from the arpeggio voice" {
  var stage = v_stage([role(:arpeggio), role(each(:melody, :harmony))], 20ms)
  stage.press_each(ann, [60, 64])
  expect stage.lift(ann, 64) == [off(0, 60), off(1, 64), on(1, 60)]
}
