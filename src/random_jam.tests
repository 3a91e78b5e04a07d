// Plays random jams, and keeps its own list of what's held for the models to read.
import random
import ./jam { Jam }
import ./music { Part, Pitch, Shift, Shifts, Velocity, no_shifts }

// There are few players, parts and pitches, so that notes often meet and fold onto each other.
const key_numbers: List<Int> = [36, 48, 52, 57, 60, 64, 67, 72, 76, 93]
const semitones: List<Int> = [-48, -12, -3, 0, 0, 4, 12, 48]

pub data Key { player: Int, part: Int, number: Int }

// A note is new until the box has followed the jam.
pub data Held { key: Key, pitch: Int, velocity: Int, is_down: Bool = true, is_new: Bool = true }

pub data Hands {
  transposes: Bool,  // whether the players ever send `T`
  held: List<Held> = [],
  pedals: List<(Int, Int)> = [],
  moves: Map<(Int, Int), Int> = Map(),  // in semitones, by player and part
}

// What the player's connection would give the jam.
fn Hands.shifts(self, player: Int) -> Shifts {
  var shifts = no_shifts
  for (owner, part), move in @moves {
    if owner == player { shifts[part] = Shift(64 + move) }
  }

  shifts
}

fn Hands.strike(edit self, key: Key, velocity: Int) {
  pitch = key.number + (@moves.get((key.player, key.part)) else 0)
  if pitch < 0 or pitch > 127 { return }
  @held.retain(note => not (note.is_down and note.key == key))
  @held.retain(note => {
    note.is_down or (note.key.player, note.key.part, note.pitch) != (key.player, key.part, pitch)
  })

  @held.push(Held { key, pitch, velocity })
}

fn Hands.drop_unheld(edit self) {
  pedals = @pedals
  @held.retain(note => note.is_down or pedals.has((note.key.player, note.key.part)))
}

// Has a random player do the same random thing in both.
pub fn take_step(edit rng: random.Rng, edit jam: Jam, edit hands: Hands) {
  number = key_numbers[rng.below(key_numbers.size)]
  key = Key { player: rng.below(3), part: rng.below(3), number }
  match rng.below(if hands.transposes { 24 } else { 20 }) {
    0..=6 => {
      velocity = 1 + rng.below(127)
      shifts = hands.shifts(key.player)
      jam.play(key.player, :start(Part(key.part), Pitch(key.number), Velocity(velocity)), shifts)
      hands.strike(key, velocity)
    }
    7..=14 => {
      lifted = rng.choice(hands.held.map(note => note.key) + [key]) else key
      shifts = hands.shifts(lifted.player)
      jam.play(lifted.player, :release(Part(lifted.part), Pitch(lifted.number)), shifts)
      for edit note in hands.held {
        if note.key == lifted { note.is_down = false }
      }
    }
    15 | 16 => {
      jam.play(key.player, :pedal_down(Part(key.part)))
      hands.pedals.push((key.player, key.part))
    }
    17 | 18 => {
      jam.play(key.player, :pedal_up(Part(key.part)))
      hands.pedals.retain(pedal => pedal != (key.player, key.part))
    }
    19 => {
      jam.leave(key.player)
      hands.held.retain(note => note.key.player != key.player)
      hands.pedals.retain(pedal => pedal.0 != key.player)
      hands.moves.retain((owner, _) => owner.0 != key.player)
    }
    else => hands.moves[(key.player, key.part)] = semitones[rng.below(semitones.size)]
  }

  hands.drop_unheld()
}

// How many changes a box may miss before it first follows the jam, and each time after that.
pub table Pace | first_missed: Int | later_missed: Int {
  follows_all  | 0                 | 0
  joins_late   | 60                | 0
  skips_a_few  | 3                 | 3
  skips_many   | 30                | 30
}

test "the jam holds just the notes that the players do" (seed: u64, transposes: Bool) {
  var rng = random.new(seed), jam = Jam(), hands = Hands { transposes }
  for _ in 0..1000 {
    take_step(edit rng, edit jam, edit hands)
    expect jam.notes.map(note => (note.player, Int(note.part), Int(note.pitch), note.is_key_down))
      == hands.held.map(note => (note.key.player, note.key.part, note.pitch, note.is_down))
  }
}
