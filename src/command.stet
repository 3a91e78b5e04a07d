// What the hub tells a box of either kind to do with its voices.
import ./music { Pitch, Velocity }

pub type Command =
  | start(voice: u8, pitch: Pitch, velocity: Velocity)
  | release(voice: u8, pitch: Pitch)
  | restrike(voice: u8, pitch: Pitch, velocity: Velocity)  // a new attack on a pitch that goes on

// What a box's voices sound after it obeys the commands. It's none if one of them names a voice
// that the box doesn't have, starts a voice that's busy, or names a pitch that its voice isn't
// sounding.
pub spec fn obeyed(pitches: [Pitch?], commands: [Command]) -> [Pitch?]? {
  command = commands.last() else return pitches
  before = try obeyed(pitches, commands[..commands.size - 1])
  match command {
    :start(voice, pitch, _) => changed(before, voice, none, pitch)
    :release(voice, pitch) => changed(before, voice, pitch, none)
    :restrike(voice, pitch, _) => changed(before, voice, pitch, pitch)
  }
}

spec fn changed(pitches: [Pitch?], voice: u8, from: Pitch?, to: Pitch?) -> [Pitch?]? {
  if voice >= pitches.size or pitches[voice] != from { return none }
  pitches[..voice] + [to] + pitches[voice + 1..]
}
