// Which note is the melody, and which is the bass, on either kind of box. Both go by the pitches
// that were played, since folding can swap their order.
import ./jam { Note }
import ./music { Pitch }

// For the melody, any key that's down beats a note that only the pedal holds. Otherwise a falling
// tune would be hidden behind its own first note.
pub fn melody_score(note: Note) -> Int {
  Int(note.pitch) + if note.is_key_down { 128 } else { 0 }
}

pub fn bass_score(note: Note) -> Int { -Int(note.pitch) }

// Returns where `place` puts the note with the highest score, of those that it has a pitch for.
pub fn place_best(notes: [Note], place: fn(Note) -> Pitch?, score: fn(Note) -> Int) -> Pitch? {
  var best: Pitch? = none, best_score = 0
  for at, note in notes {
    invariant best is none
      or any done in notes[..at] { place(done) == best and score(done) == best_score }

    invariant every done in notes[..at] {
      if place(done) is not none { best is not none and score(done) <= best_score }
    }

    if best is not none and score(note) <= best_score { continue }
    if place(note) is some(pitch) {
      best = pitch
      best_score = score(note)
    }
  }

  best
}
