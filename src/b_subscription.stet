// What a `B` box asks for, and so which notes it can play.
import ./b_voices { BVoiceCount }
import ./music { Part, Pitch }
import ./pitch_range { PitchRange }

pub data BSubscription {
  parts: u16,  // Bit n is set if the box plays part n.
  range: PitchRange,
  voices: BVoiceCount,
  // how long each note of an arpeggio lasts, if the box wants them
  arpeggio_step: Duration? = none,
}

// Returns the pitch at which the box plays a note, or none if it doesn't play it.
pub fn BSubscription.place(self, part: Part, pitch: Pitch) -> Pitch? {
  claim result == if (@parts & (u16(1) << part)) != 0 { @range.fold(pitch) } else { none }

  if ((@parts >> part) & 1) == 1 { @range.fold(pitch) } else { none }
}
