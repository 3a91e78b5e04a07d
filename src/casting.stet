// Decides which pitch each voice of a lineup sounds. The melody and bass voices are its leads.
import ./chord { bass_score, melody_score }
import ./jam { Note }
import ./lineup { Job, Voice }
import ./music { Pitch, Tone, Velocity }

// Changes what the leads and the harmony voices sound, to suit the notes that are now held.
pub fn cast(voices: [Voice], edit pitches: [Pitch?], notes: [Note], has_new_note: Bool) {
  var unheard = keep_leads(voices, edit pitches, notes, has_new_note)
  choose_leads(voices, edit pitches, edit unheard, :melody)
  choose_leads(voices, edit pitches, edit unheard, :bass)
  choose_harmony(voices, edit pitches, unheard, has_new_note)
}

// Silences the leads that have to choose again, and returns the notes that aren't on the others.
fn keep_leads(
  voices: [Voice],
  edit pitches: [Pitch?],
  notes: [Note],
  has_new_note: Bool,
) -> List<Note> {
  var unheard = copy notes
  for at, voice in voices {
    if not voice.job.is_lead { continue }
    if not has_new_note and notes.any(note => voice.carries(note, pitches[at])) {
      unheard.retain(note => not voice.carries(note, pitches[at]))
    } else {
      pitches[at] = none
    }
  }

  unheard
}

// Has each silent voice with this job take its pick of the notes that no lead has.
fn choose_leads(voices: [Voice], edit pitches: [Pitch?], edit unheard: List<Note>, job: Job) {
  for at, voice in voices {
    if voice.job == job and pitches[at] is none {
      pitches[at] = pick(voice, unheard)
      unheard.retain(note => not voice.carries(note, pitches[at]))
    }
  }
}

// Returns a lead's pitch for the melody or the bass of the notes that it can play.
fn pick(voice: Voice, notes: [Note]) -> Pitch? {
  var best: Pitch? = none, best_score = 0
  for note in notes {
    score = if voice.job == :melody { melody_score(note) } else { bass_score(note) }
    if best is not none and score <= best_score { continue }
    if voice.place(note.part, note.pitch) is some(pitch) {
      best = pitch
      best_score = score
    }
  }

  best
}

// Shares out the notes that no lead has among the harmony voices, newest first.
fn choose_harmony(voices: [Voice], edit pitches: [Pitch?], notes: [Note], has_new_note: Bool) {
  // The strike of each voice's newest note. It's 0 for a silent voice, so those are taken first.
  var newest = List.filled(voices.size, 0)
  for at, voice in voices {
    if voice.job != :harmony { continue }
    if notes.last_where(note => voice.carries(note, pitches[at])) is some(note) {
      newest[at] = note.strike
    } else {
      pitches[at] = none
    }
  }

  // A note only loses its voice to a newer one, so its own turn is still to come.
  for note in reverse notes {
    at = harmony_voice_for(note, voices, pitches, newest) else continue
    if pitches[at] is none or (has_new_note and newest[at] < note.strike) {
      pitches[at] = voices[at].place(note.part, note.pitch)
      newest[at] = note.strike
    }
  }
}

// Of the harmony voices that can play a note, returns the first of those whose newest note is
// oldest. Returns none if there aren't any, or if the note is heard on one already.
fn harmony_voice_for(note: Note, voices: [Voice], pitches: [Pitch?], newest: [Int]) -> Size? {
  var oldest: Size? = none
  for at, voice in voices {
    if voice.job != :harmony or not voice.can_play(note) { continue }
    if voice.carries(note, pitches[at]) { return none }
    if oldest is some(other) and newest[other] <= newest[at] { continue }
    oldest = at
  }

  oldest
}

// Returns a tone for each pitch at which voice `at` can play a note that no other voice has. It's
// as loud as the newest note that would be heard on it, even one that another voice has too.
pub fn left_over(voices: [Voice], pitches: [Pitch?], notes: [Note], at: Size) -> List<Tone> {
  var tones = List<Tone>(), is_listed = [false; 128], newest: [Velocity?; 128] = [none; 128]
  for note in reverse notes {
    pitch = voices[at].place(note.part, note.pitch) else continue
    velocity = newest[pitch] else note.velocity
    newest[pitch] = velocity
    if not is_listed[pitch] and not is_heard_elsewhere(voices, pitches, note, at) {
      is_listed[pitch] = true
      tones.push(Tone { pitch, velocity })
    }
  }

  tones
}

fn is_heard_elsewhere(voices: [Voice], pitches: [Pitch?], note: Note, at: Size) -> Bool {
  for other, voice in voices {
    if other != at and voice.carries(note, pitches[other]) { return true }
  }

  false
}
