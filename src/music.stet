// The numbers that describe a note. They have the same ranges as in MIDI.

pub type Part = u8 where it <= 15
pub type Pitch = u8 where it <= 127  // in semitones, with middle C at 60
pub type Velocity = u8 where 1 <= it <= 127
pub type Shift = u8 where 16 <= it <= 112  // `no_shift` plus a number of semitones

pub const no_shift: Shift = 64

// How one keyboard has transposed each part.
pub type Shifts = [Shift; 16]

pub const no_shifts: Shifts = [no_shift; 16]

// Returns the pitch that a key plays, or none if that's off either end of the scale.
pub fn shifted(key: Pitch, shift: Shift) -> Pitch? { Pitch.of(Int(key) + shift - no_shift) }

// A pitch as a box plays it.
pub data Tone {
  pitch: Pitch,
  velocity: Velocity,
  is_new: Bool = false,  // whether it was struck since the box last followed the jam
}

pub spec fn has_pitch(tones: [Tone], pitch: Pitch) -> Bool {
  any tone in tones { tone.pitch == pitch }
}

pub spec fn are_distinct(tones: [Tone]) -> Bool { tones.all_distinct(tone => tone.pitch) }
