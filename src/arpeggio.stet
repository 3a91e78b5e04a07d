// The order and the beat in which pitches take turns on one voice.
import ./music { Pitch, Tone }

// Returns the next tone up, or the lowest after the highest pitch or after silence.
pub fn next_up(tones: [Tone], ended: Pitch?) -> Tone? {
  tones.min_by(tone => (ended is some(pitch) and tone.pitch <= pitch, tone.pitch))
}

// When a turn that begins now ends, if it was due earlier. A step that's a little late keeps the
// beat. Steps that were missed altogether aren't made up.
pub fn next_beat(due: MonotonicTime, now: MonotonicTime, step: Duration) -> MonotonicTime {
  (if now < due + step { due } else { now }) + step
}
