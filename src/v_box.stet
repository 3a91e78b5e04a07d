// Chooses which of the jam's notes a `V` box plays.
import ./arpeggio { next_beat, next_up }
import ./command { Command, obeyed }
import ./jam { Jam, Note, is_oldest_first }
import ./music { Part, Pitch, Tone, are_distinct, has_pitch }
import ./v_casting { is_carrying, is_first_melody_voice, is_heard_steadily, is_melody }
import ./v_subscription { VSubscription, VVoice }

type Arpeggio {
  voice: Size,
  step: Duration,
  tones: List<Tone> = [],            // the pitches that it has
  turn_ends: MonotonicTime? = none,  // none unless there are several
}
  claim are_distinct(@tones) and (@turn_ends is not none) == (@tones.size > 1)

// Whether the voice sounds one of the tones, or is silent because there are none.
spec fn Arpeggio.allows(self, sounding: Pitch?) -> Bool {
  if sounding is some(pitch) { has_pitch(@tones, pitch) } else { @tones.is_empty() }
}

pub type VBox {
  voices: List<VVoice>,
  pitches: List<Pitch?>,  // what each voice is sounding, or none if it's silent
  last_strike: Int = 0,   // the jam's latest strike when the box last followed it
  arpeggio: Arpeggio?,    // none if no voice has that job
}
  // Rule "voice limit": a box never has more sounding notes than it has voices.
  claim @pitches.size == @voices.size and @voices.size <= v_subscription.max_voices
  claim every at, voice in @voices { (voice.job == :arpeggio) == (@arpeggio?.voice == at) }
  claim if @arpeggio is some(arpeggio) {
    arpeggio.voice < @pitches.size and arpeggio.allows(@pitches[arpeggio.voice])
  }

spec fn VBox.is_heard(self, note: Note) -> Bool {
  any at in 0..@voices.size {
    at < @pitches.size and @voices[at].carries(note, @pitches[at])
  }
}

spec fn is_any_new(voices: [VVoice], notes: [Note], last_strike: Int) -> Bool {
  any note in notes {
    note.strike > last_strike and any voice in voices { voice.can_play(note) }
  }
}

pub fn VBox.new(wanted: VSubscription) -> VBox {
  claim result.voices.size == wanted.roles.size and result.last_strike == 0
  claim every at, role in wanted.roles { wanted.describes(role, result.voices[at]) }
  claim every slot in result.pitches { slot is none }

  VBox {
    voices: wanted.voices(),
    pitches: List.filled(wanted.roles.size, none),
    arpeggio: arpeggio_of(wanted),
  }
}

fn arpeggio_of(wanted: VSubscription) -> Arpeggio? {
  voice = try wanted.roles.find_where(role => role.job == :arpeggio)
  Arpeggio { voice, step: try wanted.arpeggio_step }
}

// Returns the commands that bring the box up to date with the jam, however much has happened.
pub fn VBox.follow(edit self, jam: Jam, now: MonotonicTime) -> List<Command> {
  claim never panics
  claim obeyed(old @pitches, result) == @pitches
  claim identical(@voices, old @voices) and @last_strike == jam.last_strike

  // Rules "no stuck notes" and "only held notes": a voice only sounds a note that somebody holds,
  // and that it can play.
  claim every at, voice in @voices {
    @pitches[at] is none or is_carrying(voice, @pitches[at], jam.notes)
  }

  // The arpeggio voice has the notes that it can play and that no other voice has.
  claim if @arpeggio is some(arpeggio) {
    every pitch: Pitch {
      has_pitch(arpeggio.tones, pitch) == any note in jam.notes {
        @voices[arpeggio.voice].carries(note, pitch)
          and not is_heard_steadily(@voices, @pitches, note)
      }
    }
  }

  // Rule "only held notes": no voice is silent while a note that it can play goes unheard, or waits
  // for its turn.
  claim every at, voice in @voices {
    every note in jam.notes {
      if @pitches[at] is none and voice.can_play(note) {
        is_heard_steadily(@voices, @pitches, note)
      }
    }
  }

  // Rule "melody first": after a new note, the first melody voice sounds the melody of the notes
  // that it can play.
  spec is_struck = is_any_new(old @voices, jam.notes, old @last_strike)
  claim every at, voice in @voices {
    if is_struck and is_first_melody_voice(@voices, at) {
      is_melody(voice, @pitches[at], jam.notes)
    }
  }

  // Rule "shared pitches": nothing else silences a note that was heard and is still held.
  claim is_struck or every note in jam.notes {
    if (old self).is_heard(note) { @is_heard(note) }
  }

  notes = without_doubles(jam.notes)
  has_new_note = notes.any(note => {
    note.strike > @last_strike and @voices.any(voice => voice.can_play(note))
  })

  var next = copy @pitches
  v_casting.cast(@voices, edit next, notes, has_new_note)
  spec steady = next

  // `cast` saw only the notes without doubles, and their melody is the whole jam's too.
  prove every at, voice in @voices {
    if is_struck and is_first_melody_voice(@voices, at) { is_melody(voice, next[at], jam.notes) }
  } by {
    same_melody(voice, next[at], notes, jam.notes)
  }

  if edit @arpeggio is some(arpeggio) {
    at = arpeggio.voice
    next[at] =
      arpeggio.follow(v_casting.left_over(@voices, next, notes, at), next[at], has_new_note, now)
  }

  // Moving the arpeggio voice changed no other, so what `cast` claims about those still holds.
  prove every note: Note {
    is_heard_steadily(@voices, next, note) == is_heard_steadily(@voices, steady, note)
  }

  // The arpeggio has each note that it can play and that's on no other voice. So if its voice is
  // silent, no note is waiting for it.
  prove if @arpeggio is some(arpeggio) {
    every note in notes {
      if @voices[arpeggio.voice].place(note.part, note.pitch) is some(pitch) {
        has_pitch(arpeggio.tones, pitch) or is_heard_steadily(@voices, steady, note)
      }
    }
  }

  tones = List.filled_by(next.size, at => tone_on(@voices[at], next[at], notes, @last_strike))
  @last_strike = jam.last_strike
  commands = sound(edit @pitches, tones)

  // The box now sounds just what was chosen, so all that was shown of `next` is true of it.
  prove @pitches == next
  commands
}

// How firmly a part's pitch is held. A variant would cost a few more instructions for every note.
type Hold = u8 where it <= 2

const unheld: Hold = 0
const held_by_pedal: Hold = 1
const held_by_key: Hold = 2

// Leaves out each note that a newer one stands for, with the same part and pitch. Every voice goes
// through these notes, and a full jam has each of them four times over.
fn without_doubles(notes: [Note]) -> List<Note> {
  proved require is_oldest_first(notes)
  claim is_oldest_first(result) and every note in result { notes.has(note) }
  claim every note in notes {
    any other in result { stands_for(other, note) }
  }

  var newer_holds = [[unheld; 128]; 16], kept = List<Note>()
  for at, note in reverse notes {
    invariant every other in kept { notes[at..].has(other) }

    invariant every part: Part {
      every pitch: Pitch {
        newer_holds[part][pitch] == unheld or any other in kept {
          other.part == part
            and other.pitch == pitch
            and (other.is_key_down or newer_holds[part][pitch] == held_by_pedal)
        }
      }
    }

    // A newer note that only a pedal holds can't stand for a key, which beats it for the melody.
    hold: Hold = if note.is_key_down { held_by_key } else { held_by_pedal }
    if hold > newer_holds[note.part][note.pitch] {
      newer_holds[note.part][note.pitch] = hold
      kept.push(note)
    }
  }

  kept.reverse()
  kept
}

spec fn stands_for(newer: Note, note: Note) -> Bool {
  newer.part == note.part
    and newer.pitch == note.pitch
    and newer.strike >= note.strike
    and (newer.is_key_down or not note.is_key_down)
}

proof fn same_melody(voice: VVoice, sounding: Pitch?, kept: [Note], notes: [Note]) {
  require every note in kept { notes.has(note) }
  require every note in notes {
    any other in kept { stands_for(other, note) }
  }

  claim if is_melody(voice, sounding, kept) { is_melody(voice, sounding, notes) }
}

// Takes the tones that are left for the arpeggio's voice, and returns the pitch that it should
// sound.
fn Arpeggio.follow(
  edit self,
  take tones: List<Tone>,
  sounding: Pitch?,
  has_new_note: Bool,
  now: MonotonicTime,
) -> Pitch? {
  proved require are_distinct(tones)
  claim @tones == old tones and @voice == old @voice and @allows(result)
  claim if not has_new_note and sounding is some(pitch) and has_pitch(@tones, pitch) {
    result == pitch
  }

  // A new note that makes a lone pitch into an arpeggio needn't wait. One that joins a running
  // arpeggio does, and leaves the beat alone.
  is_beginning = has_new_note and @turn_ends is none
  @turn_ends = if tones.size > 1 { @turn_ends else now + @step } else { none }
  @tones = tones
  if not is_beginning and @tones.any(tone => tone.pitch == sounding) { return sounding }
  next_up(@tones, sounding)?.pitch
}

// When to call `step_arpeggio` next, or none if no arpeggio is running.
pub fn VBox.next_step(self) -> MonotonicTime? { @arpeggio?.turn_ends }

// If a turn is over, gives the next one to the next pitch up, or after the highest to the lowest.
pub fn VBox.step_arpeggio(edit self, now: MonotonicTime) -> List<Command> {
  claim never panics
  claim obeyed(old @pitches, result) == @pitches
  claim identical(@voices, old @voices) and @last_strike == old @last_strike
  claim @arpeggio?.tones == (old @arpeggio)?.tones

  // A step moves only the arpeggio voice, and only when it's due.
  claim every at, voice in @voices { voice.job == :arpeggio or @pitches[at] == (old @pitches)[at] }
  spec is_due = (old self).next_step() is some(end) and now >= end
  claim is_due or (result.is_empty() and identical(self, old self))

  // No tone is passed over.
  claim if is_due {
    @arpeggio is some(after)
      and (old @pitches)[after.voice] is some(ended)
      and @pitches[after.voice] is some(begun)
      and begun != ended
      and every tone in after.tones {
        if tone.pitch > ended {
          ended < begun <= tone.pitch
        } else {
          begun > ended or begun <= tone.pitch
        }
      }
  }

  edit arpeggio = @arpeggio else return []
  due = arpeggio.turn_ends else return []
  if now < due { return [] }
  at = arpeggio.voice
  ended = @pitches[at] else panic("a running arpeggio is never silent")
  next = next_up(arpeggio.tones, ended) else panic("a running arpeggio has tones")
  arpeggio.turn_ends = next_beat(due, now, arpeggio.step)
  @pitches[at] = next.pitch
  [:release(u8(at), ended), :start(u8(at), next.pitch, next.velocity)]
}

// A voice's velocity and attack are those of the newest note that's heard on it.
fn tone_on(voice: VVoice, sounding: Pitch?, notes: [Note], last_strike: Int) -> Tone? {
  pitch = try sounding
  newest = notes.last_where(note => voice.carries(note, pitch))
    else panic("a voice only sounds a note that's held")
  Tone { pitch, velocity: newest.velocity, is_new: newest.strike > last_strike }
}

// Returns the commands that release everything, for when the box is about to be disconnected.
pub fn VBox.silence(edit self) -> List<Command> {
  claim never panics
  claim obeyed(old @pitches, result) == @pitches
  claim every slot in @pitches { slot is none }

  if edit @arpeggio is some(arpeggio) {
    arpeggio.tones = []
    arpeggio.turn_ends = none
  }

  sound(edit @pitches, List.filled(@pitches.size, none))
}

// Gives each voice its tone, and returns the difference: the releases, and then the attacks.
fn sound(edit pitches: List<Pitch?>, tones: [Tone?]) -> List<Command> {
  proved require tones.size == pitches.size <= v_subscription.max_voices
  claim obeyed(old pitches, result) == pitches
  claim pitches.size == tones.size and every voice, tone in tones { pitches[voice] == tone?.pitch }

  var commands = List<Command>()
  for voice, tone in tones {
    invariant obeyed(old pitches, commands) == pitches and pitches.size == tones.size

    if pitches[voice] is some(pitch) and tone?.pitch != pitch {
      pitches[voice] = none
      commands.push(:release(u8(voice), pitch))
    }
  }

  for voice, wanted in tones {
    invariant obeyed(old pitches, commands) == pitches and pitches.size == tones.size

    tone = wanted else continue
    if pitches[voice] is none {
      pitches[voice] = tone.pitch
      commands.push(:start(u8(voice), tone.pitch, tone.velocity))
    } else if tone.is_new {
      commands.push(:restrike(u8(voice), tone.pitch, tone.velocity))
    }
  }

  commands
}
