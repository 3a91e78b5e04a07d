// A box's voices, and the commands that change what they sound.
import ./music { Pitch, Tone, Velocity }

pub type VoiceCount = u8 where it >= 1

pub type Command =
  | start(voice: u8, pitch: Pitch, velocity: Velocity)
  | release(voice: u8, pitch: Pitch)
  | restrike(voice: u8, pitch: Pitch, velocity: Velocity)  // a new attack on a pitch that goes on

// The pitch that each voice is sounding, or none if it's silent.
pub type Voices { pub readonly pitches: List<Pitch?> } where 1 <= pitches.size <= 255

pub fn Voices.new(count: VoiceCount) -> Voices { Voices { pitches: List.filled(count, none) } }

pub fn Voices.count(self) -> Size { @pitches.size }

pub fn Voices.is_sounding(self, pitch: Pitch) -> Bool { @pitches.has(pitch) }

// Releases each pitch that isn't among the tones, and gives the free voices to the tones in order.
// A pitch that's already sounding stays on its voice. Returns the commands that tell the box so.
pub fn Voices.sound(edit self, tones: [Tone]) -> List<Command> {
  var commands = List<Command>()
  for voice in 0..@pitches.size {
    if @pitches[voice] is some(pitch) and not tones.any(tone => tone.pitch == pitch) {
      @pitches[voice] = none
      commands.push(:release(u8(voice), pitch))
    }
  }

  for tone in tones {
    if @pitches.find(tone.pitch) is some(voice) {
      if tone.is_new {
        commands.push(:restrike(u8(voice), tone.pitch, tone.velocity))
      }
    } else if @pitches.find(none) is some(voice) {
      @pitches[voice] = tone.pitch
      commands.push(:start(u8(voice), tone.pitch, tone.velocity))
    }
  }

  commands
}
