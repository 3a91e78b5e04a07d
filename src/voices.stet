// A box's voices, and the commands that change what they sound.
import ./music { Pitch, Tone, Velocity }

pub type VoiceCount = u8 where it >= 1

pub type Command =
  | start(voice: u8, pitch: Pitch, velocity: Velocity)
  | release(voice: u8, pitch: Pitch)

// The pitch that each voice is sounding, or none if it's silent.
pub type Voices { pub readonly pitches: List<Pitch?> } where 1 <= pitches.size <= 255

pub fn Voices.new(count: VoiceCount) -> Voices { Voices { pitches: List.filled(count, none) } }

pub fn Voices.count(self) -> Size { @pitches.size }

pub fn Voices.is_sounding(self, pitch: Pitch) -> Bool { @pitches.has(pitch) }

// Returns the commands that make the box sound just these tones. A pitch that's already sounding
// stays on its voice. Releases come first, so the box is never over its count, even for an instant.
pub fn Voices.sound(edit self, tones: [Tone]) -> List<Command> {
  require tones.size <= @pitches.size

  var commands = List<Command>()
  for voice in 0..@pitches.size {
    if @pitches[voice] is some(pitch) and not tones.any(tone => tone.pitch == pitch) {
      @pitches[voice] = none
      commands.push(:release(u8(voice), pitch))
    }
  }

  for tone in tones {
    if @is_sounding(tone.pitch) { continue }
    voice = @pitches.find(none) else panic("there are more tones than voices")
    @pitches[voice] = tone.pitch
    commands.push(:start(u8(voice), tone.pitch, tone.velocity))
  }

  commands
}
