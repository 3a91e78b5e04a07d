// Decides which pitch each voice of a `V` box sounds. The melody and bass voices are its leads.
import ./jam { Note, is_oldest_first }
import ./leads { bass_score, melody_score }
import ./music { Pitch, Tone, Velocity, are_distinct, has_pitch }
import ./v_subscription { VJob, VVoice }

// Whether one of the notes is heard on the voice while it sounds this pitch.
pub spec fn is_carrying(voice: VVoice, sounding: Pitch?, notes: [Note]) -> Bool {
  any note in notes { voice.carries(note, sounding) }
}

// Whether the note is heard on a lead or a harmony voice, where no arpeggio's step can end it.
pub spec fn is_heard_steadily(voices: [VVoice], pitches: [Pitch?], note: Note) -> Bool {
  any at in 0..voices.size {
    at < pitches.size and voices[at].job != :arpeggio and voices[at].carries(note, pitches[at])
  }
}

spec fn is_on_lead(voices: [VVoice], pitches: [Pitch?], note: Note) -> Bool {
  any at in 0..voices.size {
    at < pitches.size and voices[at].job.is_lead and voices[at].carries(note, pitches[at])
  }
}

// Whether the voice sounds the highest key that's down, or if none is, the highest note that a
// pedal holds, of the notes that it can play.
pub spec fn is_melody(voice: VVoice, sounding: Pitch?, notes: [Note]) -> Bool {
  if sounding is none {
    return every note in notes { not voice.can_play(note) }
  }

  any top in notes {
    voice.carries(top, sounding) and every note in notes {
      if voice.can_play(note) {
        if note.is_key_down == top.is_key_down { note.pitch <= top.pitch } else { top.is_key_down }
      }
    }
  }
}

pub spec fn is_first_melody_voice(voices: [VVoice], at: Int) -> Bool {
  0 <= at < voices.size
    and voices[at].job == :melody
    and every earlier in 0..at { voices[earlier].job != :melody }
}

// Changes what the leads and the harmony voices sound, to suit the notes that are now held.
pub fn cast(voices: [VVoice], edit pitches: [Pitch?], notes: [Note], has_new_note: Bool) {
  proved require pitches.size == voices.size
  proved require is_oldest_first(notes) and every note in notes { note.strike >= 1 }
  claim every at, voice in voices {
    if voice.job == :arpeggio {
      pitches[at] == (old pitches)[at]
    } else if pitches[at] is none {
      every note in notes {
        not voice.can_play(note) or is_heard_steadily(voices, pitches, note)
      }
    } else {
      is_carrying(voice, pitches[at], notes)
    }
  }

  claim has_new_note or every note in notes {
    if is_heard_steadily(voices, old pitches, note) { is_heard_steadily(voices, pitches, note) }
  }

  claim every at, voice in voices {
    if has_new_note and is_first_melody_voice(voices, at) { is_melody(voice, pitches[at], notes) }
  }

  var unheard = keep_leads(voices, edit pitches, notes, has_new_note)
  choose_leads(voices, edit pitches, edit unheard, :melody)
  choose_leads(voices, edit pitches, edit unheard, :bass)
  choose_harmony(voices, edit pitches, unheard, has_new_note)
}

// Silences the leads that have to choose again, and returns the notes that aren't on the others.
fn keep_leads(
  voices: [VVoice],
  edit pitches: [Pitch?],
  notes: [Note],
  has_new_note: Bool,
) -> List<Note> {
  proved require pitches.size == voices.size and is_oldest_first(notes)
  claim every at, voice in voices {
    is_kept =
      not voice.job.is_lead or (not has_new_note and is_carrying(voice, (old pitches)[at], notes))
    pitches[at] == if is_kept { (old pitches)[at] } else { none }
  }

  claim is_oldest_first(result) and every note in result { notes.has(note) }
  claim every note in notes { result.has(note) or is_on_lead(voices, pitches, note) }
  claim if has_new_note { result == notes }

  var unheard = copy notes
  for at, voice in voices {
    invariant every other in 0..voices.size {
      is_kept = other >= at
        or not voices[other].job.is_lead
        or (not has_new_note and is_carrying(voices[other], (old pitches)[other], notes))
      pitches[other] == if is_kept { (old pitches)[other] } else { none }
    }

    invariant is_oldest_first(unheard) and every note in unheard { notes.has(note) }
    invariant every note in notes {
      unheard.has(note) or any done in 0..at {
        voices[done].job.is_lead and voices[done].carries(note, pitches[done])
      }
    }

    invariant if has_new_note { unheard == notes }

    if not voice.job.is_lead { continue }
    if not has_new_note and notes.any(note => voice.carries(note, pitches[at])) {
      unheard.retain(note => not voice.carries(note, pitches[at]))
    } else {
      pitches[at] = none
    }
  }

  unheard
}

// Has each silent voice with this job take its pick of the notes that no lead has.
fn choose_leads(voices: [VVoice], edit pitches: [Pitch?], edit unheard: List<Note>, job: VJob) {
  proved require pitches.size == voices.size and job.is_lead and is_oldest_first(unheard)
  claim is_oldest_first(unheard) and every note in unheard { (old unheard).has(note) }
  claim every note in old unheard { unheard.has(note) or is_on_lead(voices, pitches, note) }
  claim every at, voice in voices {
    if voice.job != job or (old pitches)[at] is not none {
      pitches[at] == (old pitches)[at]
    } else if pitches[at] is none {
      every note in unheard { not voice.can_play(note) }
    } else {
      is_carrying(voice, pitches[at], old unheard)
    }
  }

  claim every at, voice in voices {
    if job == :melody and is_first_melody_voice(voices, at) and (old pitches)[at] is none {
      is_melody(voice, pitches[at], old unheard)
    }
  }

  for at, voice in voices {
    invariant is_oldest_first(unheard) and every note in unheard { (old unheard).has(note) }
    invariant every note in old unheard { unheard.has(note) or is_on_lead(voices, pitches, note) }
    invariant every other in 0..voices.size {
      if other >= at or voices[other].job != job or (old pitches)[other] is not none {
        pitches[other] == (old pitches)[other]
      } else if pitches[other] is none {
        every note in unheard { not voices[other].can_play(note) }
      } else {
        is_carrying(voices[other], pitches[other], old unheard)
      }
    }

    invariant unheard == old unheard or any done in 0..at { voices[done].job == job }
    invariant every done in 0..at {
      if job == :melody and is_first_melody_voice(voices, done) and (old pitches)[done] is none {
        is_melody(voices[done], pitches[done], old unheard)
      }
    }

    if voice.job == job and pitches[at] is none {
      pitches[at] = pick(voice, unheard)
      unheard.retain(note => not voice.carries(note, pitches[at]))
    }
  }
}

// Returns a lead's pitch for the melody or the bass of the notes that it can play.
fn pick(voice: VVoice, notes: [Note]) -> Pitch? {
  claim (result is none) == notes.all(note => not voice.can_play(note))
  claim result is none or is_carrying(voice, result, notes)
  claim if voice.job == :melody { is_melody(voice, result, notes) }

  leads.place_best(
    notes,
    note => voice.place(note.part, note.pitch),
    note => score_for(voice.job, note),
  )
}

fn score_for(job: VJob, note: Note) -> Int {
  if job == :melody { melody_score(note) } else { bass_score(note) }
}

// Shares out the notes that no lead has among the harmony voices, newest first.
fn choose_harmony(voices: [VVoice], edit pitches: [Pitch?], notes: [Note], has_new_note: Bool) {
  proved require pitches.size == voices.size
  proved require is_oldest_first(notes) and every note in notes { note.strike >= 1 }
  claim every at, voice in voices {
    if voice.job != :harmony
        or (not has_new_note and is_carrying(voice, (old pitches)[at], notes)) {
      pitches[at] == (old pitches)[at]
    }
  }

  claim every at, voice in voices {
    if voice.job == :harmony and pitches[at] is not none { is_carrying(voice, pitches[at], notes) }
  }

  claim every at, voice in voices {
    if voice.job == :harmony and pitches[at] is none {
      every note in notes {
        not voice.can_play(note) or is_heard_steadily(voices, pitches, note)
      }
    }
  }

  // The strike of each voice's newest note. It's 0 for a silent voice, so those are taken first.
  var newest = List.filled(voices.size, 0)
  for at, voice in voices {
    if voice.job != :harmony { continue }
    if notes.last_where(note => voice.carries(note, pitches[at])) is some(note) {
      newest[at] = note.strike
    } else {
      pitches[at] = none
    }
  }

  // A note only loses its voice to a newer one, so its own turn is still to come.
  for cursor, note in reverse notes {
    invariant every at, voice in voices {
      voice.job != :harmony or is_dated(voice, pitches[at], newest[at], notes[..cursor])
    }

    invariant every at, voice in voices {
      every done in cursor..notes.size {
        if voice.job == :harmony and pitches[at] is none and voice.can_play(notes[done]) {
          any other in 0..voices.size {
            voices[other].job == :harmony
              and voices[other].carries(notes[done], pitches[other])
              and newest[other] >= notes[done].strike
          }
        }
      }
    }

    at = harmony_voice_for(note, voices, pitches, newest) else continue
    if pitches[at] is none or (has_new_note and newest[at] < note.strike) {
      pitches[at] = voices[at].place(note.part, note.pitch)
      newest[at] = note.strike
    }
  }
}

// Whether `newest` is 0 just for a silent voice, and is as late as any of these notes that it has.
spec fn is_dated(voice: VVoice, sounding: Pitch?, newest: Int, notes: [Note]) -> Bool {
  newest >= 0 and (newest == 0) == (sounding is none) and every note in notes {
    if voice.carries(note, sounding) { note.strike <= newest }
  }
}

// Of the harmony voices that can play a note, returns the first of those whose newest note is
// oldest. Returns none if there aren't any, or if the note is heard on one already.
fn harmony_voice_for(note: Note, voices: [VVoice], pitches: [Pitch?], newest: [Int]) -> Size? {
  proved require pitches.size == voices.size and newest.size == voices.size
  claim if result is some(found) {
    found < voices.size
      and voices[found].job == :harmony
      and voices[found].can_play(note)
      and every at, voice in voices {
        if voice.job == :harmony and voice.can_play(note) { newest[found] <= newest[at] }
      }
  } else {
    (every voice in voices { voice.job != :harmony or not voice.can_play(note) })
      or any at in 0..voices.size {
        voices[at].job == :harmony and voices[at].carries(note, pitches[at])
      }
  }

  var oldest: Size? = none
  for at, voice in voices {
    invariant if oldest is some(found) {
      found < at and voices[found].job == :harmony and voices[found].can_play(note)
    }

    invariant every done in 0..at {
      if voices[done].job == :harmony and voices[done].can_play(note) {
        oldest is some(found) and newest[found] <= newest[done]
      }
    }

    if voice.job != :harmony or not voice.can_play(note) { continue }
    if voice.carries(note, pitches[at]) { return none }
    if oldest is some(other) and newest[other] <= newest[at] { continue }
    oldest = at
  }

  oldest
}

// Returns a tone for each pitch at which the arpeggio voice `at` can play a note that no other has.
// It's as loud as the newest note that would be heard on it, even one that another voice has too.
pub fn left_over(voices: [VVoice], pitches: [Pitch?], notes: [Note], at: Size) -> List<Tone> {
  proved require pitches.size == voices.size and at < voices.size
  claim are_distinct(result)
  claim every pitch: Pitch {
    has_pitch(result, pitch) == any note in notes {
      voices[at].carries(note, pitch) and not is_heard_steadily(voices, pitches, note)
    }
  }

  var tones = List<Tone>(), is_listed = [false; 128], newest: [Velocity?; 128] = [none; 128]
  for note in reverse notes {
    invariant every pitch: Pitch { is_listed[pitch] == has_pitch(tones, pitch) }

    pitch = voices[at].place(note.part, note.pitch) else continue
    velocity = newest[pitch] else note.velocity
    newest[pitch] = velocity
    if not is_listed[pitch] and not is_taken(voices, pitches, note) {
      is_listed[pitch] = true
      tones.push(Tone { pitch, velocity })
    }
  }

  tones
}

fn is_taken(voices: [VVoice], pitches: [Pitch?], note: Note) -> Bool {
  proved require pitches.size == voices.size
  claim result == is_heard_steadily(voices, pitches, note)

  for at, voice in voices {
    if voice.job != :arpeggio and voice.carries(note, pitches[at]) { return true }
  }

  false
}
