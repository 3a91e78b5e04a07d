// Which note is the melody, and which is the bass, on either kind of box. Both go by the pitches
// that were played, since folding can swap their order.
import ./jam { Note }

// For the melody, any key that's down beats a note that only the pedal holds. Otherwise a falling
// tune would be hidden behind its own first note.
pub fn melody_score(note: Note) -> Int {
  Int(note.pitch) + if note.is_key_down { 128 } else { 0 }
}

pub fn bass_score(note: Note) -> Int { -Int(note.pitch) }
