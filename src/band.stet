// Follows the jam for a box that has given each of its voices a job.
import ./arpeggio { next_beat, next_up }
import ./casting
import ./jam { Jam, Note }
import ./lineup { Lineup, Voice }
import ./music { Pitch, Tone }
import ./voices { Command }

type Arpeggio {
  voice: Size,
  step: Duration,
  tones: List<Tone> = [],            // the pitches that it has
  turn_ends: MonotonicTime? = none,  // none unless there are several
}

pub type Band {
  voices: List<Voice>,
  pitches: List<Pitch?>,  // what each voice is sounding, or none if it's silent
  last_strike: Int = 0,   // the jam's latest strike when the box last followed it
  arpeggio: Arpeggio?,    // none if no voice has that job
}

pub fn Band.new(wanted: Lineup) -> Band {
  Band {
    voices: wanted.voices(),
    pitches: List.filled(wanted.roles.size, none),
    arpeggio: arpeggio_of(wanted),
  }
}

fn arpeggio_of(wanted: Lineup) -> Arpeggio? {
  voice = try wanted.roles.find_where(role => role.job == :arpeggio)
  Arpeggio { voice, step: try wanted.arpeggio_step }
}

// Returns the commands that bring the box up to date with the jam, however much has happened.
pub fn Band.follow(edit self, jam: Jam, now: MonotonicTime) -> List<Command> {
  notes = without_doubles(jam.notes)
  has_new_note = notes.any(note => {
    note.strike > @last_strike and @voices.any(voice => voice.can_play(note))
  })

  var next = copy @pitches
  casting.cast(@voices, edit next, notes, has_new_note)
  if edit @arpeggio is some(arpeggio) {
    at = arpeggio.voice
    next[at] =
      arpeggio.follow(casting.left_over(@voices, next, notes, at), next[at], has_new_note, now)
  }

  tones = List.filled_by(next.size, at => tone_on(@voices[at], next[at], notes, @last_strike))
  @last_strike = jam.last_strike
  sound(edit @pitches, tones)
}

// Leaves out each note that a newer one stands for, with the same part and pitch. Every voice goes
// through these notes, and a full jam has each of them four times over.
fn without_doubles(notes: [Note]) -> List<Note> {
  // 0 if no newer note is held there, 1 if only by a pedal, and 2 if by a key.
  var holds = [[u8(0); 128]; 16], kept = List<Note>()
  for note in reverse notes {
    hold: u8 = if note.is_key_down { 2 } else { 1 }
    if hold > holds[note.part][note.pitch] {
      holds[note.part][note.pitch] = hold
      kept.push(note)
    }
  }

  kept.reverse()
  kept
}

// Takes the tones that are left for the arpeggio's voice, and returns the pitch that it should
// sound.
fn Arpeggio.follow(
  edit self,
  take tones: List<Tone>,
  sounding: Pitch?,
  has_new_note: Bool,
  now: MonotonicTime,
) -> Pitch? {
  // A new note that makes a lone pitch into an arpeggio needn't wait. One that joins a running
  // arpeggio does, and leaves the beat alone.
  is_beginning = has_new_note and @turn_ends is none
  @turn_ends = if tones.size > 1 { @turn_ends else now + @step } else { none }
  @tones = tones
  if not is_beginning and @tones.any(tone => tone.pitch == sounding) { return sounding }
  next_up(@tones, sounding)?.pitch
}

// When to call `step_arpeggio` next, or none if no arpeggio is running.
pub fn Band.next_step(self) -> MonotonicTime? { @arpeggio?.turn_ends }

// If a turn is over, gives the next one to the next pitch up, or after the highest to the lowest.
pub fn Band.step_arpeggio(edit self, now: MonotonicTime) -> List<Command> {
  edit arpeggio = @arpeggio else return []
  due = arpeggio.turn_ends else return []
  if now < due { return [] }
  at = arpeggio.voice
  ended = @pitches[at] else panic("a running arpeggio is never silent")
  next = next_up(arpeggio.tones, ended) else panic("a running arpeggio has tones")
  arpeggio.turn_ends = next_beat(due, now, arpeggio.step)
  @pitches[at] = next.pitch
  [:release(u8(at), ended), :start(u8(at), next.pitch, next.velocity)]
}

// A voice's velocity and attack are those of the newest note that's heard on it.
fn tone_on(voice: Voice, sounding: Pitch?, notes: [Note], last_strike: Int) -> Tone? {
  pitch = try sounding
  newest = notes.last_where(note => voice.carries(note, pitch))
    else panic("a voice only sounds a note that's held")
  Tone { pitch, velocity: newest.velocity, is_new: newest.strike > last_strike }
}

// Returns the commands that release everything, for when the box is about to be disconnected.
pub fn Band.silence(edit self) -> List<Command> {
  if edit @arpeggio is some(arpeggio) {
    arpeggio.tones = []
    arpeggio.turn_ends = none
  }

  sound(edit @pitches, List.filled(@pitches.size, none))
}

// Gives each voice its tone, and returns the difference: the releases, and then the attacks.
fn sound(edit pitches: List<Pitch?>, tones: [Tone?]) -> List<Command> {
  var commands = List<Command>()
  for voice, tone in tones {
    if pitches[voice] is some(pitch) and tone?.pitch != pitch {
      pitches[voice] = none
      commands.push(:release(u8(voice), pitch))
    }
  }

  for voice, wanted in tones {
    tone = wanted else continue
    if pitches[voice] is none {
      pitches[voice] = tone.pitch
      commands.push(:start(u8(voice), tone.pitch, tone.velocity))
    } else if tone.is_new {
      commands.push(:restrike(u8(voice), tone.pitch, tone.velocity))
    }
  }

  commands
}
