fn tones(pitches: [Pitch]) -> List<Tone> { pitches.map(pitch => Tone { pitch, velocity: 100 }) }

test "a pitch that goes on keeps its voice, and a voice is released before it's reused" {
  var voices = BVoices(2)
  expect voices.sound(tones([60, 64])) == [:start(0, 60, 100), :start(1, 64, 100)]
  expect voices.sound(tones([64, 60])).is_empty()
  expect voices.sound(tones([64, 67])) == [:release(0, 60), :start(0, 67, 100)]
  expect voices.sound([]) == [:release(0, 67), :release(1, 64)]
}

test "two tones of one pitch share a voice" {
  var voices = BVoices(2)
  expect voices.sound(tones([60, 60])) == [:start(0, 60, 100)]
}

test "the largest box can sound every pitch" {
  var voices = BVoices(255)
  expect voices.sound(tones(List.filled_by(128, i => Pitch(i)))).size == 128
  expect voices.sound([]).size == 128
}

test "a tone that's sounding keeps its voice when there are too many" {
  var voices = BVoices(2)
  _ = voices.sound(tones([60]))
  expect voices.sound(tones([72, 48, 60])) == [:start(1, 72, 100)]
}
