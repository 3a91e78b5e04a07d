import ./jam { Gesture }
import ./music { Pitch }
import ./subscription { PitchRange }
import ./voices { VoiceCount }

const ann = 1
const bob = 2

// One box that follows a jam. It plays part 0, from C3 to C5.
type Stage { jam: Jam, box: SoundBox }

fn Stage.new(voices: VoiceCount) -> Stage {
  range = PitchRange { low: 48, high: 72 }
  Stage { jam: Jam(), box: SoundBox(Subscription { parts: 1, range, voices }) }
}

fn Stage.play(edit self, player: Int, gesture: Gesture) -> ignorable List<Command> {
  @jam.play(player, gesture)
  @box.follow(@jam)
}

fn Stage.press(edit self, player: Int, pitches: [Pitch]) {
  for pitch in pitches { @play(player, :start(0, pitch, 100)) }
}

fn Stage.lift(edit self, player: Int, pitch: Pitch) -> ignorable List<Command> {
  @play(player, :release(0, pitch))
}

fn Stage.sounding(self) -> List<Pitch> { @box.voices.pitches.filter_map(pitch => pitch).sorted() }

test "a box keeps the melody, then the bass, then the newest notes" {
  expected: List<List<Pitch>> = [[72], [48, 72], [48, 55, 72], [48, 55, 64, 72]]
  voices = each(1..=4)
  var stage = Stage(VoiceCount(voices))
  stage.press(ann, [60, 72, 48, 64, 55])
  expect stage.sounding() == expected[voices - 1]
}

test "a note that lost its voice comes back when one is free" {
  var stage = Stage(1)
  stage.press(ann, [60, 67])
  expect stage.lift(ann, 67) == [:release(0, 67), :start(0, 60, 100)]
}

test "the melody is the highest note played, even if it folds below another" {
  var stage = Stage(1)
  stage.press(ann, [73, 71])
  expect stage.sounding() == [61]
}

test "a note on another part neither sounds nor counts as the melody" {
  var stage = Stage(1)
  expect stage.play(bob, :start(1, 72, 100)).is_empty()
  stage.press(ann, [64, 60])
  expect stage.sounding() == [64]
}

test "a pitch that two players hold sounds until both release it" {
  var stage = Stage(2)
  stage.press(ann, [72])
  stage.press(bob, [each(72, 84)])
  expect stage.lift(ann, 72).is_empty()
  stage.jam.leave(bob)
  expect stage.box.follow(stage.jam) == [:release(0, 72)]
}

test "a release doesn't cost another player's note its voice by making it older" {
  var stage = Stage(3)
  stage.press(bob, [48, 72, 60, 64])
  stage.press(ann, [60])
  expect stage.lift(ann, 60).is_empty()
  expect stage.sounding() == [48, 60, 72]
}

test "the melody's release doesn't silence another player's note that it was folded onto" {
  var stage = Stage(1)
  stage.press(bob, [61, 67])
  stage.press(ann, [73])
  expect stage.lift(ann, 73).is_empty()
  expect stage.sounding() == [61]
}

test "under the pedal a falling tune is heard, over the bass that the pedal holds" {
  var stage = Stage(2)
  stage.play(ann, :pedal_down(0))
  stage.press(ann, [48])
  stage.lift(ann, 48)
  for pitch in [Pitch(72), 71, 69] {
    stage.press(ann, [pitch])
    expect stage.lift(ann, pitch).is_empty()
    expect stage.sounding() == [48, pitch]
  }
}
