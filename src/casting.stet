// Decides which pitch each voice of a lineup sounds. The melody and bass voices are its leads.
import ./chord { bass_score, melody_score }
import ./jam { Note }
import ./lineup { Job, Voice }
import ./music { Pitch }

// Changes what the voices sound to suit the notes that are now held.
pub fn cast(voices: [Voice], edit pitches: [Pitch?], notes: [Note], has_new_note: Bool) {
  var unheard = keep_leads(voices, edit pitches, notes, has_new_note)
  choose_leads(voices, edit pitches, edit unheard, :melody)
  choose_leads(voices, edit pitches, edit unheard, :bass)
}

// Silences the leads that have to choose again, and returns the notes that aren't on the others.
fn keep_leads(
  voices: [Voice],
  edit pitches: [Pitch?],
  notes: [Note],
  has_new_note: Bool,
) -> List<Note> {
  var unheard = copy notes
  for at, voice in voices {
    if not voice.job.is_lead { continue }
    if not has_new_note and notes.any(note => voice.carries(note, pitches[at])) {
      unheard.retain(note => not voice.carries(note, pitches[at]))
    } else {
      pitches[at] = none
    }
  }

  unheard
}

// Has each silent voice with this job take its pick of the notes that no lead has.
fn choose_leads(voices: [Voice], edit pitches: [Pitch?], edit unheard: List<Note>, job: Job) {
  for at, voice in voices {
    if voice.job == job and pitches[at] is none {
      pitches[at] = pick(voice, unheard)
      unheard.retain(note => not voice.carries(note, pitches[at]))
    }
  }
}

// Returns a lead's pitch for the melody or the bass of the notes that it can play.
fn pick(voice: Voice, notes: [Note]) -> Pitch? {
  var best: Pitch? = none, best_score = 0
  for note in notes {
    score = if voice.job == :melody { melody_score(note) } else { bass_score(note) }
    if best is not none and score <= best_score { continue }
    if voice.place(note.part, note.pitch) is some(pitch) {
      best = pitch
      best_score = score
    }
  }

  best
}
