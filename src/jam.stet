// Who is holding which notes.
import ./music { Part, Pitch, Shifts, Velocity, no_shifts, shifted }

const max_notes_per_player = 256

// The same limit, as README.md promises it. Only the claims use this one, and only the code uses
// the other, so that a slip in either fails the proof.
const promised_notes_per_player = 256

// What a player does. A key has the keyboard's own number, before any shift.
pub type Gesture =
  | start(part: Part, key: Pitch, velocity: Velocity)
  | release(part: Part, key: Pitch)
  | pedal_down(part: Part)
  | pedal_up(part: Part)

pub data Note {
  player: Int,
  part: Part,
  key: Pitch,    // the key that started it
  pitch: Pitch,  // what that key played, under the shift that it was struck with
  velocity: Velocity,
  strike: Int,
  is_key_down: Bool = true,  // If it's false, only the sustain pedal holds the note.
}

fn Note.is_key(self, player: Int, part: Part, key: Pitch) -> Bool {
  @player == player and @part == part and @key == key
}

// A key that's struck again replaces its earlier note, so one release always ends it. But a pedal
// holds a pitch and not a key, which may play another pitch by now.
fn Note.is_replaced_by(self, newer: Note) -> Bool {
  @player == newer.player
    and @part == newer.part
    and if @is_key_down { @key == newer.key } else { @pitch == newer.pitch }
}

// Where a strike lands, by the table in README.md. It may be outside the scale.
spec fn landing(part: Part, key: Pitch, shifts: Shifts) -> Int { Int(key) + shifts[part] - 64 }

// Whether the gesture is a strike that lands on the scale.
spec fn Gesture.makes_note(self, shifts: Shifts) -> Bool {
  self is :start(part, key, _) and 0 <= landing(part, key, shifts) <= 127
}

// Whether the player's gesture may end or change this note. It has to be the player's own, and on
// the gesture's part.
spec fn Note.is_touched_by(self, player: Int, gesture: Gesture, shifts: Shifts) -> Bool {
  @player == player and match gesture {
    :start(part, key, _) if @is_key_down => @part == part and @key == key
    :start(part, key, _) => @part == part and @pitch == landing(part, key, shifts)
    :release(part, key) => @part == part and @key == key
    :pedal_up(part) => @part == part and not @is_key_down
    :pedal_down(_) => false
  }
}

// Whether the gesture would give its player a note too many, unless one of `notes` ends.
spec fn needs_room(notes: [Note], player: Int, gesture: Gesture, shifts: Shifts) -> Bool {
  gesture.makes_note(shifts)
    and notes.count(note => note.player == player) >= promised_notes_per_player
    and notes.all(note => not note.is_touched_by(player, gesture, shifts))
}

// Whether this was struck longest ago, of the player's notes that only a pedal holds.
spec fn Note.is_oldest_sustained(self, player: Int, notes: [Note]) -> Bool {
  @player == player and not @is_key_down and every other in notes {
    if other.player == player and not other.is_key_down { @strike <= other.strike }
  }
}

pub data TooManyNotes {}

// The notes that are held, oldest first. Players who hold the same pitch have a note each.
pub type Jam {
  pub readonly notes: List<Note> = [],
  pub readonly last_strike: Int = 0,  // Strikes are numbered from 1, in the order they're played.
  pub readonly pedals: Set<(Int, Part)> = Set(),  // those that are down, by player and part
}
  // Rule "no stuck notes": no note outlasts both its key and its pedal.
  claim every note in @notes { note.is_key_down or @pedals.has((note.player, note.part)) }
  claim @last_strike >= 0 and every note in @notes { 1 <= note.strike <= @last_strike }
  claim is_oldest_first(@notes)
  // Rule "note limit": no player holds too many notes.
  claim every player: Int {
    @notes.count(note => note.player == player) <= promised_notes_per_player
  }

pub spec fn is_oldest_first(notes: [Note]) -> Bool {
  every later in 0..notes.size {
    every earlier in 0..later { notes[earlier].strike < notes[later].strike }
  }
}

pub fn Jam.new() -> Jam { Jam {} }

pub fn Jam.play(edit self, player: Int, gesture: Gesture, shifts: Shifts = no_shifts) {
  spec is_crowded = needs_room(old @notes, player, gesture, shifts)

  // --- Any gesture ---

  // Rules "shared pitches" and "own shifts": it leaves every note that it doesn't touch as it was,
  // and so everybody else's, except for the one of its own player's that has to make room.
  claim every note in old @notes {
    note.is_touched_by(player, gesture, shifts)
      or @notes.has(note) != (is_crowded and note.is_oldest_sustained(player, old @notes))
  }

  // Rule "own shifts": it adds no note that it doesn't touch.
  claim every note in @notes {
    note.is_touched_by(player, gesture, shifts) or (old @notes).has(note)
  }

  // Only a start counts as a strike.
  claim gesture is :start(_, _, _) or @last_strike == old @last_strike

  // --- A strike ---

  // It adds the newest note, at its key's shifted pitch.
  claim if succeeds and gesture is :start(part, key, velocity) and gesture.makes_note(shifts) {
    pitch = Pitch(landing(part, key, shifts))
    @last_strike > old @last_strike
      and @notes.last() == Note { player, part, key, pitch, velocity, strike: @last_strike }
  }

  // That replaces the note that its key is holding, and any that the pedal holds at its pitch.
  claim if succeeds and gesture.makes_note(shifts) {
    every note in @notes {
      note.is_touched_by(player, gesture, shifts) == (note.strike == @last_strike)
    }
  }

  // If it lands outside the scale, it does nothing.
  claim if gesture is :start(_, _, _) and not gesture.makes_note(shifts) {
    identical(self, old self)
  }

  // It's refused just when it needs room and all of its player's notes have their keys down. Then
  // it changes nothing. No other gesture is ever refused.
  claim fails
    == (is_crowded and (old @notes).all(note => note.player != player or note.is_key_down))

  claim if fails { identical(self, old self) }

  // Rule "note limit": however crowded it gets, it never ends anybody else's note, or that of
  // another key that's down. This names the harm without the spec functions above, in case one of
  // those is wrong.
  claim if gesture is :start(part, key, _) {
    every note in old @notes {
      is_other_key = note.part != part or note.key != key
      if note.player != player or (note.is_key_down and is_other_key) { @notes.has(note) }
    }
  }

  // --- A release ---

  // Rule "no stuck notes": it lifts its key, whatever the shift is by then.
  claim if gesture is :release(part, key) {
    every note in @notes {
      if note.player == player and note.part == part and note.key == key { not note.is_key_down }
    }
  }

  // A pedal that's down keeps the note. Otherwise it ends, by the first of Jam's claims.
  claim if gesture is :release(part, _) and @pedals.has((player, part)) {
    every note in old @notes {
      if note.is_touched_by(player, gesture, shifts) {
        @notes.has(Note { ..note, is_key_down: false })
      }
    }
  }

  // It makes no note, and changes nothing about one but whether its key is down.
  claim if gesture is :release(_, _) {
    every note in @notes {
      (old @notes).has(note) or (old @notes).has(Note { ..note, is_key_down: true })
    }
  }

  // --- A pedal ---

  // It moves when its own player moves it, and at no other time.
  claim every owner: Int {
    every part: Part {
      @pedals.has((owner, part)) == match gesture {
        :pedal_down(moved) if owner == player and moved == part => true
        :pedal_up(moved) if owner == player and moved == part => false
        else => (old @pedals).has((owner, part))
      }
    }
  }

  // Lifting it ends the notes that only it was holding.
  claim if gesture is :pedal_up(part) {
    every note in @notes {
      if note.player == player and note.part == part { note.is_key_down }
    }
  }

  match gesture {
    :start(part, key, velocity) => {
      pitch = shifted(key, shifts[part]) else return
      @start(player, part, key, pitch, velocity)
    }
    :release(part, key) => @release(player, part, key)
    :pedal_down(part) => { @pedals.add((player, part)) }
    :pedal_up(part) => @lift_pedal(player, part)
  }
}

fn Jam.start(edit self, player: Int, part: Part, key: Pitch, pitch: Pitch, velocity: Velocity) {
  struck = Note { player, part, key, pitch, velocity, strike: @last_strike + 1 }
  if @notes.any(note => note.is_replaced_by(struck)) {
    @notes.retain(note => not note.is_replaced_by(struck))
  } else if @notes.count(note => note.player == player) >= max_notes_per_player {
    @make_room(player)
  }

  @last_strike = struck.strike
  @notes.push(struck)
}

// Ends the note that was struck longest ago, of the player's that only a pedal holds.
fn Jam.make_room(edit self, player: Int) {
  oldest = @notes.find_where(note => note.player == player and not note.is_key_down)
    else fail TooManyNotes {}
  @notes.remove(oldest)
}

fn Jam.release(edit self, player: Int, part: Part, key: Pitch) {
  if @pedals.has((player, part)) {
    for edit note in @notes {
      if note.is_key(player, part, key) { note.is_key_down = false }
    }
  } else {
    @notes.retain(note => not note.is_key(player, part, key))
  }
}

fn Jam.lift_pedal(edit self, player: Int, part: Part) {
  @notes.retain(note => note.is_key_down or note.player != player or note.part != part)
  @pedals.swap_remove((player, part))
}

pub fn Jam.leave(edit self, player: Int) {
  // Rules "no stuck notes" and "shared pitches": all of the player's notes end, and nobody else's
  // do.
  claim every note in @notes { note.player != player and (old @notes).has(note) }
  claim every note in old @notes { note.player == player or @notes.has(note) }
  claim @last_strike == old @last_strike
  claim every pedal: (Int, Part) {
    @pedals.has(pedal) == (pedal.0 != player and (old @pedals).has(pedal))
  }

  @notes.retain(note => note.player != player)
  @pedals.retain(pedal => pedal.0 != player)
}
