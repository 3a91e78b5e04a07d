// Who is holding which notes.
import ./music { Part, Pitch, Velocity }

const max_notes_per_player = 256

// What a player does.
pub type Gesture =
  | start(part: Part, pitch: Pitch, velocity: Velocity)
  | release(part: Part, pitch: Pitch)
  | pedal_down(part: Part)
  | pedal_up(part: Part)

pub data Note {
  player: Int,
  part: Part,
  pitch: Pitch,
  velocity: Velocity,
  strike: Int,
  is_key_down: Bool = true,  // If it's false, only the sustain pedal holds the note.
}

fn Note.is_key(self, player: Int, part: Part, pitch: Pitch) -> Bool {
  @player == player and @part == part and @pitch == pitch
}

// Whether the player's gesture may end or change this note.
spec fn Note.is_touched_by(self, player: Int, gesture: Gesture) -> Bool {
  @player == player and match gesture {
    :start(part, pitch, _) | :release(part, pitch) => @part == part and @pitch == pitch
    :pedal_up(part) => @part == part and not @is_key_down
    :pedal_down(_) => false
  }
}

pub data TooManyNotes {}

// The notes that are held, oldest first. Players who hold the same pitch have a note each.
pub type Jam {
  pub readonly notes: List<Note> = [],
  pub readonly last_strike: Int = 0,  // Strikes are numbered from 1, in the order they're played.
  pub readonly pedals: Set<(Int, Part)> = Set(),  // those that are down, by player and part
}
  // No note outlasts both its key and its pedal.
  claim every note in @notes { note.is_key_down or @pedals.has((note.player, note.part)) }
  claim @last_strike >= 0 and every note in @notes { 1 <= note.strike <= @last_strike }
  claim is_oldest_first(@notes)
  claim every player: Int {
    @notes.count(note => note.player == player) <= max_notes_per_player
  }

pub spec fn is_oldest_first(notes: [Note]) -> Bool {
  every later in 0..notes.size {
    every earlier in 0..later { notes[earlier].strike < notes[later].strike }
  }
}

pub fn Jam.new() -> Jam { Jam {} }

pub fn Jam.play(edit self, player: Int, gesture: Gesture) {
  // Nothing that a player does touches another player's notes.
  claim every note in old @notes { note.player == player or @notes.has(note) }
  claim every note in @notes { note.player == player or (old @notes).has(note) }

  // Nor does it touch the player's own other notes.
  claim every note in old @notes { note.is_touched_by(player, gesture) or @notes.has(note) }
  claim every note in @notes {
    note.is_touched_by(player, gesture) or (old @notes).has(note)
  }

  // A pedal moves when its own player moves it, and at no other time.
  claim every owner: Int {
    every part: Part {
      @pedals.has((owner, part)) == match gesture {
        :pedal_down(moved) if owner == player and moved == part => true
        :pedal_up(moved) if owner == player and moved == part => false
        else => (old @pedals).has((owner, part))
      }
    }
  }

  // A start adds the newest note, and nothing is refused unless the player is at the limit.
  claim if succeeds and gesture is :start(part, pitch, velocity) {
    @last_strike > old @last_strike
      and @notes.last() == Note { player, part, pitch, velocity, strike: @last_strike }
  }

  claim if fails {
    gesture is :start(_, _, _)
      and (old @notes).count(note => note.player == player) >= max_notes_per_player
  }

  claim if fails { identical(self, old self) }

  // A key that's struck again loses its earlier note.
  claim if succeeds and gesture is :start(_, _, _) {
    every note in @notes {
      note.is_touched_by(player, gesture) == (note.strike == @last_strike)
    }
  }

  // A pedal that's down keeps a released note.
  claim if gesture is :release(part, _) and @pedals.has((player, part)) {
    every note in old @notes {
      if note.is_touched_by(player, gesture) { @notes.has(Note { ..note, is_key_down: false }) }
    }
  }

  // Only a start makes a note.
  claim gesture is :start(_, _, _) or every note in @notes {
    (old @notes).has(note) or (old @notes).has(Note { ..note, is_key_down: true })
  }

  // A release lifts the key, and only a start counts as a strike.
  claim if gesture is :release(part, pitch) {
    every note in @notes {
      if note.player == player and note.part == part and note.pitch == pitch {
        not note.is_key_down
      }
    }
  }

  claim if gesture is :pedal_up(part) {
    every note in @notes {
      if note.player == player and note.part == part { note.is_key_down }
    }
  }

  claim gesture is :start(_, _, _) or @last_strike == old @last_strike

  match gesture {
    :start(part, pitch, velocity) => @start(player, part, pitch, velocity)
    :release(part, pitch) => @release(player, part, pitch)
    :pedal_down(part) => { @pedals.add((player, part)) }
    :pedal_up(part) => @lift_pedal(player, part)
  }
}

// A key that's struck again replaces its earlier note, so one release always ends it.
fn Jam.start(edit self, player: Int, part: Part, pitch: Pitch, velocity: Velocity) {
  others = @notes.count(note => note.player == player and not note.is_key(player, part, pitch))
  if others >= max_notes_per_player { fail TooManyNotes {} }
  @notes.retain(note => not note.is_key(player, part, pitch))
  @last_strike += 1
  @notes.push(Note { player, part, pitch, velocity, strike: @last_strike })
}

fn Jam.release(edit self, player: Int, part: Part, pitch: Pitch) {
  if @pedals.has((player, part)) {
    for edit note in @notes {
      if note.is_key(player, part, pitch) { note.is_key_down = false }
    }
  } else {
    @notes.retain(note => not note.is_key(player, part, pitch))
  }
}

fn Jam.lift_pedal(edit self, player: Int, part: Part) {
  @notes.retain(note => note.is_key_down or note.player != player or note.part != part)
  @pedals.swap_remove((player, part))
}

pub fn Jam.leave(edit self, player: Int) {
  claim every note in @notes { note.player != player and (old @notes).has(note) }
  claim every note in old @notes { note.player == player or @notes.has(note) }
  claim @last_strike == old @last_strike
  claim every pedal: (Int, Part) {
    @pedals.has(pedal) == (pedal.0 != player and (old @pedals).has(pedal))
  }

  @notes.retain(note => note.player != player)
  @pedals.retain(pedal => pedal.0 != player)
}
