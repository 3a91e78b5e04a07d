// Who is holding which notes.
import ./music { Part, Pitch, Velocity }

const max_notes_per_player = 256

// What a player does.
pub type Gesture =
  | start(part: Part, pitch: Pitch, velocity: Velocity)
  | release(part: Part, pitch: Pitch)

pub data Note { player: Int, part: Part, pitch: Pitch, velocity: Velocity, strike: Int }

fn Note.is_key(self, player: Int, part: Part, pitch: Pitch) -> Bool {
  @player == player and @part == part and @pitch == pitch
}

pub data TooManyNotes {}

// The notes that are held, oldest first. Players who hold the same pitch have a note each.
pub type Jam {
  pub readonly notes: List<Note> = [],
  pub readonly last_strike: Int = 0,  // Strikes are numbered from 1, in the order they're played.
}

pub fn Jam.new() -> Jam { Jam {} }

pub fn Jam.play(edit self, player: Int, gesture: Gesture) {
  match gesture {
    :start(part, pitch, velocity) => @start(player, part, pitch, velocity)
    :release(part, pitch) => @notes.retain(note => not note.is_key(player, part, pitch))
  }
}

// A key that's struck again replaces its earlier note, so one release always ends it.
fn Jam.start(edit self, player: Int, part: Part, pitch: Pitch, velocity: Velocity) {
  others = @notes.count(note => note.player == player and not note.is_key(player, part, pitch))
  if others >= max_notes_per_player { fail TooManyNotes {} }
  @notes.retain(note => not note.is_key(player, part, pitch))
  @last_strike += 1
  @notes.push(Note { player, part, pitch, velocity, strike: @last_strike })
}

pub fn Jam.leave(edit self, player: Int) { @notes.retain(note => note.player != player) }
