// The numbers that describe a note. They have the same ranges as in MIDI.

pub type Part = u8 where it <= 15
pub type Pitch = u8 where it <= 127  // in semitones, with middle C at 60
pub type Velocity = u8 where 1 <= it <= 127

// A pitch as a box plays it.
pub data Tone {
  pitch: Pitch,
  velocity: Velocity,
  is_new: Bool = false,  // whether it was struck since the box last followed the jam
}
