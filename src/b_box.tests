import ./b_voices { BVoiceCount }
import ./jam { Gesture }
import ./pitch_range { PitchRange }

const ann = 1
const bob = 2

// One box that follows a jam. It plays part 0, from C3 to C5.
type Stage { jam: Jam, box: BBox, now: MonotonicTime }

fn Stage.new(voices: BVoiceCount, arpeggio_step: Duration? = none) -> Stage {
  range = PitchRange { low: 48, high: 72 }
  Stage {
    jam: Jam(),
    box: BBox(BSubscription { parts: 1, range, voices, arpeggio_step }),
    now: Clock.monotonic(),
  }
}

fn Stage.play(edit self, player: Int, gesture: Gesture) -> ignorable List<Command> {
  @jam.play(player, gesture)
  @box.follow(@jam, @now)
}

fn Stage.press(edit self, player: Int, pitches: [Pitch]) {
  for pitch in pitches { @play(player, :start(0, pitch, 100)) }
}

fn Stage.lift(edit self, player: Int, pitch: Pitch) -> ignorable List<Command> {
  @play(player, :release(0, pitch))
}

fn Stage.wait(edit self, time: Duration) -> ignorable List<Command> {
  @now += time
  @box.step_arpeggio(@now)
}

fn Stage.sounding(self) -> List<Pitch> { @box.voices.pitches.filter_map(pitch => pitch).sorted() }

test "a box keeps the melody, then the bass, then the newest notes" {
  expected: List<List<Pitch>> = [[72], [48, 72], [48, 55, 72], [48, 55, 64, 72]]
  voices = each(1..=4)
  var stage = Stage(BVoiceCount(voices))
  stage.press(ann, [60, 72, 48, 64, 55])
  expect stage.sounding() == expected[voices - 1]
}

test "a note that lost its voice comes back when one is free" {
  var stage = Stage(1)
  stage.press(ann, [60, 67])
  expect stage.lift(ann, 67) == [:release(0, 67), :start(0, 60, 100)]
}

test "the melody is the highest note played, even if it folds below another" {
  var stage = Stage(1)
  stage.press(ann, [73, 71])
  expect stage.sounding() == [61]
}

test "a note on another part neither sounds nor counts as the melody" {
  var stage = Stage(1)
  expect stage.play(bob, :start(1, 72, 100)).is_empty()
  stage.press(ann, [64, 60])
  expect stage.sounding() == [64]
}

test "a pitch that two players hold sounds until both release it" {
  var stage = Stage(2)
  stage.press(ann, [72])
  stage.press(bob, [each(72, 84)])
  expect stage.lift(ann, 72).is_empty()
  stage.jam.leave(bob)
  expect stage.box.follow(stage.jam, stage.now) == [:release(0, 72)]
}

test "a release doesn't cost another player's note its voice by making it older" {
  var stage = Stage(3)
  stage.press(bob, [48, 72, 60, 64])
  stage.press(ann, [60])
  expect stage.lift(ann, 60).is_empty()
  expect stage.sounding() == [48, 60, 72]
}

test "the melody's release doesn't silence another player's note that it was folded onto" {
  var stage = Stage(1)
  stage.press(bob, [61, 67])
  stage.press(ann, [73])
  expect stage.lift(ann, 73).is_empty()
  expect stage.sounding() == [61]
}

test "a strike on a part that the box doesn't play takes no voice from a held note" {
  var stage = Stage(1)
  stage.press(bob, [61, 67])
  stage.press(ann, [73])
  stage.lift(ann, 73)
  expect stage.play(ann, :start(1, 72, 100)).is_empty()
  expect stage.sounding() == [61]
}

test "under the pedal a falling tune is heard, over the bass that the pedal holds" {
  var stage = Stage(2)
  stage.play(ann, :pedal_down(0))
  stage.press(ann, [48])
  stage.lift(ann, 48)
  for pitch in [Pitch(72), 71, 69] {
    stage.press(ann, [pitch])
    expect stage.lift(ann, pitch).is_empty()
    expect stage.sounding() == [48, pitch]
  }
}

test "an arpeggio runs upward on one voice, while the others hold the melody and the bass" {
  expected: List<List<List<Pitch>>> = [
    [[48], [60], [64], [72], [48]],
    [[60, 72], [64, 72], [48, 72], [60, 72]],
    [[48, 60, 72], [48, 64, 72], [48, 60, 72]],
  ]
  voices = each(1..=3)
  var stage = Stage(BVoiceCount(voices), 20ms)
  stage.press(ann, [72, 48, 60, 64])
  for pitches in expected[voices - 1] {
    expect stage.wait(19ms).is_empty()
    stage.wait(1ms)
    expect stage.sounding() == pitches
  }
}

test "there's no arpeggio once the chord fits, or for a box that didn't ask" {
  var plain = Stage(2), stage = Stage(2, 20ms)
  plain.press(ann, [48, 60, 72])
  expect plain.box.next_step() is none

  stage.press(ann, [48, 60, 72])
  expect stage.box.next_step() == stage.now + 20ms
  stage.lift(ann, 60)
  expect stage.box.next_step() is none
  expect stage.sounding() == [48, 72]
}

test "fast playing doesn't hold an arpeggio back" {
  var stage = Stage(1, 20ms), heard = List<Pitch>()
  stage.press(ann, [72, 60, 64])
  for _ in 0..6 {
    stage.wait(10ms)
    stage.press(bob, [72])
    heard.extend(stage.sounding())
  }

  expect heard == [72, 60, 60, 64, 64, 72]
}

test "a late step keeps the beat, and missed steps aren't made up" {
  var stage = Stage(1, 20ms)
  stage.press(ann, [72, 60])
  stage.wait(25ms)
  expect stage.box.next_step() == stage.now + 15ms
  stage.wait(1s)
  expect stage.box.next_step() == stage.now + 20ms
}

test "a new note waits for its turn, even if the turn's own note has been released" {
  var stage = Stage(3, 20ms)
  stage.press(ann, [72, 48, 60, 64, 67])
  expect stage.lift(ann, 64) == [:release(2, 64), :start(2, 67, 100)]
  expect stage.play(bob, :start(0, 62, 100)).is_empty()
}

test "a new note waits for its turn, even if the turn's own note has become the melody" {
  var stage = Stage(2, 20ms)
  stage.press(ann, [72, 55, 60, 64])
  stage.wait(20ms)
  stage.wait(20ms)
  stage.lift(ann, 72)
  expect stage.sounding() == [55, 64]
  expect stage.play(bob, :start(0, 48, 100)).is_empty()
}

test "a new melody takes the old one's voice, and not the turn's" {
  var stage = Stage(2, 20ms)
  stage.press(ann, [67, 48, 60])
  expect stage.play(bob, :start(0, 72, 100)) == [:release(0, 67), :start(0, 72, 100)]
}
