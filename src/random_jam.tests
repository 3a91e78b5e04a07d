// Plays random jams, and keeps its own list of what's held for the models to read.
import random
import ./jam { Gesture, Jam, TooManyNotes }
import ./music { Part, Pitch, Shift, Shifts, Velocity, no_shifts }

// There are few players, parts and pitches, so that notes often meet and fold onto each other.
const key_numbers: List<Int> = [36, 48, 52, 57, 60, 64, 67, 72, 76, 93]
const semitones: List<Int> = [-48, -12, -3, 0, 0, 4, 12, 48]

pub data Key { player: Int, part: Int, number: Int }

// A note is new until the box has followed the jam.
pub data Held { key: Key, pitch: Int, velocity: Int, is_down: Bool = true, is_new: Bool = true }

pub data Hands {
  transposes: Bool,  // whether the players ever send `T`
  held: List<Held> = [],
  pedals: List<(Int, Int)> = [],
  moves: Map<(Int, Int), Int> = Map(),  // in semitones, by player and part
}

// What the player's connection would give the jam.
fn Hands.shifts(self, player: Int) -> Shifts {
  var shifts = no_shifts
  for (owner, part), move in @moves {
    if owner == player { shifts[part] = Shift(64 + move) }
  }

  shifts
}

// Returns false if the player has too many keys down.
fn Hands.strike(edit self, key: Key, velocity: Int) -> Bool {
  pitch = key.number + (@moves.get((key.player, key.part)) else 0)
  if pitch < 0 or pitch > 127 { return true }
  @held.retain(note => not (note.is_down and note.key == key))
  @held.retain(note => {
    note.is_down or (note.key.player, note.key.part, note.pitch) != (key.player, key.part, pitch)
  })

  own = @held.filter(note => note.key.player == key.player)
  if own.size == 256 {
    sustained = own.filter(note => not note.is_down)
    if sustained.is_empty() { return false }
    @held.remove(@held.find(sustained[0]) else panic("it's one of the held notes"))
  }

  @held.push(Held { key, pitch, velocity })
  true
}

fn Hands.lift(edit self, key: Key) {
  for edit note in @held {
    if note.key == key { note.is_down = false }
  }
}

fn Hands.drop_unheld(edit self) {
  pedals = @pedals
  @held.retain(note => note.is_down or pedals.has((note.key.player, note.key.part)))
}

// Has a random player do the same random thing in both.
pub fn take_step(edit rng: random.Rng, edit jam: Jam, edit hands: Hands) {
  number = key_numbers[rng.below(key_numbers.size)]
  key = Key { player: rng.below(3), part: rng.below(3), number }
  match rng.below(if hands.transposes { 24 } else { 20 }) {
    0..=6 => {
      velocity = 1 + rng.below(127)
      shifts = hands.shifts(key.player)
      jam.play(key.player, :start(Part(key.part), Pitch(key.number), Velocity(velocity)), shifts)
      expect hands.strike(key, velocity)
    }
    7..=14 => {
      lifted = rng.choice(hands.held.map(note => note.key) + [key]) else key
      shifts = hands.shifts(lifted.player)
      jam.play(lifted.player, :release(Part(lifted.part), Pitch(lifted.number)), shifts)
      hands.lift(lifted)
    }
    15 | 16 => {
      jam.play(key.player, :pedal_down(Part(key.part)))
      hands.pedals.push((key.player, key.part))
    }
    17 | 18 => {
      jam.play(key.player, :pedal_up(Part(key.part)))
      hands.pedals.retain(pedal => pedal != (key.player, key.part))
    }
    19 => {
      jam.leave(key.player)
      hands.held.retain(note => note.key.player != key.player)
      hands.pedals.retain(pedal => pedal.0 != key.player)
      hands.moves.retain((owner, _) => owner.0 != key.player)
    }
    else => hands.moves[(key.player, key.part)] = semitones[rng.below(semitones.size)]
  }

  hands.drop_unheld()
}

// How many changes a box may miss before it first follows the jam, and each time after that.
pub table Pace | first_missed: Int | later_missed: Int {
  follows_all  | 0                 | 0
  joins_late   | 60                | 0
  skips_a_few  | 3                 | 3
  skips_many   | 30                | 30
}

fn expect_same_notes(jam: Jam, hands: Hands) {
  expect jam.notes.map(note => (note.player, Int(note.part), Int(note.pitch), note.is_key_down))
    == hands.held.map(note => (note.key.player, note.key.part, note.pitch, note.is_down))
}

test "the jam holds just the notes that the players do" (seed: u64, transposes: Bool) {
  var rng = random.new(seed), jam = Jam(), hands = Hands { transposes }
  for _ in 0..1000 {
    take_step(edit rng, edit jam, edit hands)
    expect_same_notes(jam, hands)
  }
}

// Two players keep their pedals down, and strike keys all over eight parts. The fewer they release,
// the sooner there's no room to be made.
test "players at their limit lose just the notes that they have to" {
  releases_in_ten = each(1, 5, 9)
  var rng = random.new(u64(each(0..4))), jam = Jam(), hands = Hands { transposes: true }
  for player in 0..2 {
    for part in 0..8 { jam.play(player, :pedal_down(Part(part))) }
  }

  for _ in 0..1500 {
    key = Key { player: rng.below(2), part: rng.below(8), number: rng.below(128) }
    hands.moves[(key.player, key.part)] = semitones[rng.below(semitones.size)]
    strike = Gesture.start(Part(key.part), Pitch(key.number), 100)
    if hands.strike(key, 100) {
      jam.play(key.player, strike, hands.shifts(key.player))
    } else {
      expect jam.play(key.player, strike, hands.shifts(key.player)) fails TooManyNotes {}
    }

    if rng.below(10) < releases_in_ten {
      own = hands.held.filter(note => note.key.player == key.player and note.is_down)
      lifted = rng.choice(own.map(note => note.key)) else key
      jam.play(lifted.player, :release(Part(lifted.part), Pitch(lifted.number)))
      hands.lift(lifted)
    }

    expect_same_notes(jam, hands)
  }
}
