// Plays random jams, and keeps its own list of what's held for the models to read.
import random
import ./jam { Jam }
import ./music { Part, Pitch, Velocity }

// There are few players, parts and pitches, so that notes often meet and fold onto each other.
const pitches: List<Int> = [36, 48, 52, 57, 60, 64, 67, 72, 76, 93]

pub data Key { player: Int, part: Int, pitch: Int }

// A note is new until the box has followed the jam.
pub data Held { key: Key, velocity: Int, is_down: Bool = true, is_new: Bool = true }

pub data Hands { held: List<Held> = [], pedals: List<(Int, Int)> = [] }

fn Hands.drop_unheld(edit self) {
  pedals = @pedals
  @held.retain(note => note.is_down or pedals.has((note.key.player, note.key.part)))
}

// Has a random player do the same random thing in both.
pub fn take_step(edit rng: random.Rng, edit jam: Jam, edit hands: Hands) {
  key = Key { player: rng.below(3), part: rng.below(3), pitch: pitches[rng.below(pitches.size)] }
  match rng.below(20) {
    0..=6 => {
      velocity = 1 + rng.below(127)
      jam.play(key.player, :start(Part(key.part), Pitch(key.pitch), Velocity(velocity)))
      hands.held.retain(note => note.key != key)
      hands.held.push(Held { key, velocity })
    }
    7..=14 => {
      lifted = rng.choice(hands.held.map(note => note.key) + [key]) else key
      jam.play(lifted.player, :release(Part(lifted.part), Pitch(lifted.pitch)))
      for edit note in hands.held {
        if note.key == lifted { note.is_down = false }
      }
    }
    15 | 16 => {
      jam.play(key.player, :pedal_down(Part(key.part)))
      hands.pedals.push((key.player, key.part))
    }
    17 | 18 => {
      jam.play(key.player, :pedal_up(Part(key.part)))
      hands.pedals.retain(pedal => pedal != (key.player, key.part))
    }
    else => {
      jam.leave(key.player)
      hands.held.retain(note => note.key.player != key.player)
      hands.pedals.retain(pedal => pedal.0 != key.player)
    }
  }

  hands.drop_unheld()
}

// How many changes a box may miss before it first follows the jam, and each time after that.
pub table Pace | first_missed: Int | later_missed: Int {
  follows_all  | 0                 | 0
  joins_late   | 60                | 0
  skips_a_few  | 3                 | 3
  skips_many   | 30                | 30
}
