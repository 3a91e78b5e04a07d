// What each of a `B` box's voices is sounding.
import ./command { Command, obeyed }
import ./music { Pitch, Tone, are_distinct, has_pitch }

pub type BVoiceCount = u8 where it >= 1

// The pitch that each voice is sounding, or none if it's silent.
pub type BVoices { pub readonly pitches: List<Pitch?> } where 1 <= pitches.size <= 255
  // No pitch takes up two voices.
  claim is_each_pitch_once(@pitches)

spec fn is_each_pitch_once(pitches: [Pitch?]) -> Bool {
  every a in 0..pitches.size {
    every b in 0..pitches.size { a == b or pitches[a] is none or pitches[a] != pitches[b] }
  }
}

pub fn BVoices.new(count: BVoiceCount) -> BVoices { BVoices { pitches: List.filled(count, none) } }

pub fn BVoices.count(self) -> Size { @pitches.size }

pub fn BVoices.is_sounding(self, pitch: Pitch) -> Bool { @pitches.has(pitch) }

// Whether no pitch that ends up sounding was released on the way, which a listener would hear.
pub spec fn has_no_gap(commands: [Command], after: [Pitch?]) -> Bool {
  every command in commands {
    if command is :release(_, pitch) { not after.has(pitch) }
  }
}

// Whether each tone that has gained a voice left no earlier tone waiting.
pub spec fn is_filled_in_order(before: [Pitch?], after: [Pitch?], tones: [Tone]) -> Bool {
  every later in 0..tones.size {
    if after.has(tones[later].pitch) and not before.has(tones[later].pitch) {
      every earlier in 0..later { after.has(tones[earlier].pitch) }
    }
  }
}

// Releases each pitch that isn't among the tones, and gives the free voices to the tones in order.
// A pitch that's already sounding stays on its voice. Returns the commands that tell the box so.
pub fn BVoices.sound(edit self, tones: [Tone]) -> List<Command> {
  claim @pitches.size == old @pitches.size
  claim obeyed(old @pitches, result) == @pitches
  claim has_no_gap(result, @pitches)
  claim every slot in @pitches {
    if slot is some(pitch) { has_pitch(tones, pitch) }
  }

  claim every voice, slot in old @pitches {
    if slot is some(pitch) and has_pitch(tones, pitch) { @pitches[voice] == slot }
  }

  claim if tones.size <= @pitches.size or @pitches.has(none) {
    every tone in tones { @pitches.has(tone.pitch) }
  }

  claim if are_distinct(tones) and tones.size >= @pitches.size { not @pitches.has(none) }
  claim if are_distinct(tones) { is_filled_in_order(old @pitches, @pitches, tones) }

  var commands = List<Command>()
  for voice in 0..@pitches.size {
    invariant obeyed(old @pitches, commands) == @pitches

    if @pitches[voice] is some(pitch) and not tones.any(tone => tone.pitch == pitch) {
      @pitches[voice] = none
      commands.push(:release(u8(voice), pitch))
    }
  }

  for at, tone in tones {
    invariant every command in commands {
      if command is :release(_, pitch) { not has_pitch(tones, pitch) }
    }

    invariant every slot in @pitches {
      if slot is some(pitch) { has_pitch(tones, pitch) }
    }

    invariant if tones.size <= @pitches.size or @pitches.has(none) {
      every done in tones[..at] { @pitches.has(done.pitch) }
    }

    invariant obeyed(old @pitches, commands) == @pitches

    if @pitches.find(tone.pitch) is some(voice) {
      if tone.is_new {
        commands.push(:restrike(u8(voice), tone.pitch, tone.velocity))
      }
    } else if @pitches.find(none) is some(voice) {
      @pitches[voice] = tone.pitch
      commands.push(:start(u8(voice), tone.pitch, tone.velocity))
    } else {
      // Every voice has another of the tones, so there are more tones than voices.
      proof pigeonhole(@pitches + [tone.pitch], slot => slot else 0, tones.map(each => each.pitch))
    }
  }

  // If a voice is left over, every tone has one of the others, so there are fewer tones than
  // voices.
  proof {
    if @pitches.find(none) is some(free) and are_distinct(tones) {
      pigeonhole(tones, tone => tone.pitch, @pitches.without(free).map(slot => slot else 0))
    }
  }

  commands
}
