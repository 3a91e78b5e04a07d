// The pitches that a `B` box, or one voice of a `V` box, can play.
import ./music { Pitch }

const octave = 12

pub data PitchRange { low: Pitch, high: Pitch } where low <= high

// Whether `other` is in the range, and a whole number of octaves from `pitch`.
pub spec fn PitchRange.is_octave_of(self, pitch: Pitch, other: Pitch) -> Bool {
  @low <= other <= @high and other % 12 == pitch % 12
}

// Moves a pitch into the range by as few octaves as it takes. Returns none if no octave of it fits,
// which can only happen in a range of fewer than 12 pitches.
pub fn PitchRange.fold(self, pitch: Pitch) -> Pitch? {
  // Rule "only held notes": a note is moved only by whole octaves, and into the range.
  claim if result is some(placed) { @is_octave_of(pitch, placed) }
  claim if @low <= pitch <= @high { result == pitch }
  claim if @high - @low >= octave - 1 { result is not none }
  claim every other: Pitch {
    if @is_octave_of(pitch, other) {
      result is some(placed) and (Int(placed) - pitch).abs() <= (Int(other) - pitch).abs()
    }
  }

  low = Int(@low)
  high = Int(@high)
  folded: Int = if pitch < low {
    low + (pitch - low).floor_mod(octave)
  } else if pitch > high {
    high - (high - pitch).floor_mod(octave)
  } else {
    pitch
  }

  if low <= folded <= high { Pitch(folded) } else { none }
}
