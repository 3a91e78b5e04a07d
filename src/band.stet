// Follows the jam for a box that has given each of its voices a job.
import ./casting
import ./jam { Jam, Note }
import ./lineup { Lineup, Voice }
import ./music { Pitch, Tone }
import ./voices { Command }

pub type Band {
  voices: List<Voice>,
  pitches: List<Pitch?>,  // what each voice is sounding, or none if it's silent
  last_strike: Int = 0,   // the jam's latest strike when the box last followed it
}

pub fn Band.new(wanted: Lineup) -> Band {
  Band { voices: wanted.voices(), pitches: List.filled(wanted.roles.size, none) }
}

// Returns the commands that bring the box up to date with the jam, however much has happened.
pub fn Band.follow(edit self, jam: Jam) -> List<Command> {
  notes = jam.notes
  has_new_note = notes.any(note => {
    note.strike > @last_strike and @voices.any(voice => voice.can_play(note))
  })

  var next = copy @pitches
  casting.cast(@voices, edit next, notes, has_new_note)
  tones = List.filled_by(next.size, at => tone_on(@voices[at], next[at], notes, @last_strike))
  @last_strike = jam.last_strike
  sound(edit @pitches, tones)
}

// A voice's velocity and attack are those of the newest note that's heard on it.
fn tone_on(voice: Voice, sounding: Pitch?, notes: [Note], last_strike: Int) -> Tone? {
  pitch = try sounding
  newest = notes.last_where(note => voice.carries(note, pitch))
    else panic("a voice only sounds a note that's held")
  Tone { pitch, velocity: newest.velocity, is_new: newest.strike > last_strike }
}

// Returns the commands that release everything, for when the box is about to be disconnected.
pub fn Band.silence(edit self) -> List<Command> {
  sound(edit @pitches, List.filled(@pitches.size, none))
}

// Gives each voice its tone, and returns the difference: the releases, and then the attacks.
fn sound(edit pitches: List<Pitch?>, tones: [Tone?]) -> List<Command> {
  var commands = List<Command>()
  for voice, tone in tones {
    if pitches[voice] is some(pitch) and tone?.pitch != pitch {
      pitches[voice] = none
      commands.push(:release(u8(voice), pitch))
    }
  }

  for voice, wanted in tones {
    tone = wanted else continue
    if pitches[voice] is none {
      pitches[voice] = tone.pitch
      commands.push(:start(u8(voice), tone.pitch, tone.velocity))
    } else if tone.is_new {
      commands.push(:restrike(u8(voice), tone.pitch, tone.velocity))
    }
  }

  commands
}
