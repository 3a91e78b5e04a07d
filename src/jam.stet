// Who is holding which notes.
import ./music { Part, Pitch, Velocity }

const max_notes_per_player = 256

// What a player does.
pub type Gesture =
  | start(part: Part, pitch: Pitch, velocity: Velocity)
  | release(part: Part, pitch: Pitch)
  | pedal_down(part: Part)
  | pedal_up(part: Part)

pub data Note {
  player: Int,
  part: Part,
  pitch: Pitch,
  velocity: Velocity,
  strike: Int,
  is_key_down: Bool = true,  // If it's false, only the sustain pedal holds the note.
}

fn Note.is_key(self, player: Int, part: Part, pitch: Pitch) -> Bool {
  @player == player and @part == part and @pitch == pitch
}

pub data TooManyNotes {}

// The notes that are held, oldest first. Players who hold the same pitch have a note each.
pub type Jam {
  pub readonly notes: List<Note> = [],
  pub readonly last_strike: Int = 0,  // Strikes are numbered from 1, in the order they're played.
  pedals: Set<(Int, Part)> = Set(),   // the pedals that are down, by player and part
}

pub fn Jam.new() -> Jam { Jam {} }

pub fn Jam.play(edit self, player: Int, gesture: Gesture) {
  match gesture {
    :start(part, pitch, velocity) => @start(player, part, pitch, velocity)
    :release(part, pitch) => @release(player, part, pitch)
    :pedal_down(part) => { @pedals.add((player, part)) }
    :pedal_up(part) => @lift_pedal(player, part)
  }
}

// A key that's struck again replaces its earlier note, so one release always ends it.
fn Jam.start(edit self, player: Int, part: Part, pitch: Pitch, velocity: Velocity) {
  others = @notes.count(note => note.player == player and not note.is_key(player, part, pitch))
  if others >= max_notes_per_player { fail TooManyNotes {} }
  @notes.retain(note => not note.is_key(player, part, pitch))
  @last_strike += 1
  @notes.push(Note { player, part, pitch, velocity, strike: @last_strike })
}

fn Jam.release(edit self, player: Int, part: Part, pitch: Pitch) {
  if @pedals.has((player, part)) {
    for edit note in @notes {
      if note.is_key(player, part, pitch) { note.is_key_down = false }
    }
  } else {
    @notes.retain(note => not note.is_key(player, part, pitch))
  }
}

fn Jam.lift_pedal(edit self, player: Int, part: Part) {
  @notes.retain(note => note.is_key_down or note.player != player or note.part != part)
  @pedals.swap_remove((player, part))
}

pub fn Jam.leave(edit self, player: Int) {
  @notes.retain(note => note.player != player)
  @pedals.retain(pedal => pedal.0 != player)
}
