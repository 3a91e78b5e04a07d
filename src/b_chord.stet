// Ranks the notes that a `B` box could play, so that it knows which to keep when voices run short.
import ./b_subscription { BSubscription }
import ./jam { Note, is_oldest_first }
import ./leads { bass_score, melody_score }
import ./music { Pitch, Tone, are_distinct, has_pitch }

// Whether somebody holds a note that the box plays at this pitch.
pub spec fn is_held(notes: [Note], subscription: BSubscription, pitch: Pitch) -> Bool {
  any note in notes { subscription.place(note.part, note.pitch) == pitch }
}

// Whether somebody holds a note that the box plays, and that was struck after `last_strike`.
pub spec fn has_new_note(notes: [Note], subscription: BSubscription, last_strike: Int) -> Bool {
  any note in notes { note.strike > last_strike and can_play(subscription, note) }
}

// Whether the box has a note at `pitch` that's newer than all of its notes at `other`.
spec fn is_newer(notes: [Note], subscription: BSubscription, pitch: Pitch, other: Pitch) -> Bool {
  any newest in notes {
    subscription.place(newest.part, newest.pitch) == pitch and every note in notes {
      if subscription.place(note.part, note.pitch) == other { note.strike < newest.strike }
    }
  }
}

spec fn can_play(subscription: BSubscription, note: Note) -> Bool {
  subscription.place(note.part, note.pitch) is not none
}

// Returns a tone for each pitch that the box could play: the melody, then the bass, then the rest
// from newest to oldest. Notes that land on one pitch become one tone, as loud as the newest.
// A tone is new if it was struck after `last_strike`.
pub fn rank(notes: [Note], subscription: BSubscription, last_strike: Int) -> List<Tone> {
  proved require is_oldest_first(notes)
  claim every tone in result { is_held(notes, subscription, tone.pitch) }
  claim every pitch: Pitch {
    if is_held(notes, subscription, pitch) { has_pitch(result, pitch) }
  }

  claim result.any(tone => tone.is_new) == has_new_note(notes, subscription, last_strike)
  claim if melody(notes, subscription) is some(pitch) { has_pitch(result.first_items(1), pitch) }

  claim if bass(notes, subscription) is some(pitch) { has_pitch(result.first_items(2), pitch) }

  claim are_distinct(result)
  claim every later in 0..result.size {
    every earlier in 0..later {
      pitch = result[earlier].pitch
      pitch == melody(notes, subscription)
        or pitch == bass(notes, subscription)
        or is_newer(notes, subscription, pitch, result[later].pitch)
    }
  }

  var tones = List<Tone>(), is_listed = [false; 128]
  for at, note in reverse notes {
    invariant every pitch: Pitch { is_listed[pitch] == has_pitch(tones, pitch) }

    invariant every tone in tones { is_held(notes[at..], subscription, tone.pitch) }
    invariant every done in notes[at..] {
      if subscription.place(done.part, done.pitch) is some(pitch) { is_listed[pitch] }
    }

    invariant every later in 0..tones.size {
      every earlier in 0..later {
        is_newer(notes, subscription, tones[earlier].pitch, tones[later].pitch)
      }
    }

    invariant if tones.is_empty() {
      every done in notes[at..] { not can_play(subscription, done) }
    } else {
      tones[0].is_new == has_new_note(notes, subscription, last_strike)
    }

    if subscription.place(note.part, note.pitch) is some(pitch) and not is_listed[pitch] {
      is_listed[pitch] = true
      tones.push(Tone { pitch, velocity: note.velocity, is_new: note.strike > last_strike })
    }
  }

  move_to_front(edit tones, bass(notes, subscription))
  move_to_front(edit tones, melody(notes, subscription))
  tones
}

pub fn melody(notes: [Note], subscription: BSubscription) -> Pitch? {
  claim (result is none) == notes.all(note => not can_play(subscription, note))
  claim result is none or any top in notes {
    subscription.place(top.part, top.pitch) == result and every note in notes {
      if can_play(subscription, note) {
        if note.is_key_down == top.is_key_down { note.pitch <= top.pitch } else { top.is_key_down }
      }
    }
  }

  leads.place_best(notes, note => subscription.place(note.part, note.pitch), melody_score)
}

pub fn bass(notes: [Note], subscription: BSubscription) -> Pitch? {
  claim (result is none) == notes.all(note => not can_play(subscription, note))
  claim result is none or any bottom in notes {
    subscription.place(bottom.part, bottom.pitch) == result and every note in notes {
      if can_play(subscription, note) { note.pitch >= bottom.pitch }
    }
  }

  leads.place_best(notes, note => subscription.place(note.part, note.pitch), bass_score)
}

fn move_to_front(edit tones: List<Tone>, pitch: Pitch?) {
  claim every tone in tones { (old tones).has(tone) }
  claim every tone in old tones { tones.has(tone) }
  claim tones.size == old tones.size
  claim if pitch is some(first) and has_pitch(old tones, first) { tones[0].pitch == first }
  claim if tones.size > 0 { tones.first_items(2).has((old tones)[0]) }

  at = tones.find_where(tone => tone.pitch == pitch) else return
  tone = tones.remove(at)
  tones.insert(0, tone)
}
