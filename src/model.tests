// Plays random jams to a box, and compares what it sounds with a slow model of the rules. The model
// calls none of the hub's code.
import random
import ./jam { Jam }
import ./music { Part, Pitch, Velocity }
import ./sound_box { SoundBox }
import ./subscription { PitchRange, Subscription }
import ./voices { Command, VoiceCount }

// There are few players, parts and pitches, so that notes often meet and fold onto each other.
const pitches: List<Int> = [36, 48, 52, 57, 60, 64, 67, 72, 76, 93]
const ranges: List<(Int, Int)> = [(0, 127), (48, 72), (60, 71), (60, 67)]

data Key { player: Int, part: Int, pitch: Int }

// A note is new until the box has followed the jam.
data Held { key: Key, velocity: Int, is_down: Bool = true, is_new: Bool = true }

type Model { low: Int, high: Int, held: List<Held> = [], pedals: List<(Int, Int)> = [] }

fn Model.drop_unheld(edit self) {
  pedals = @pedals
  @held.retain(note => note.is_down or pedals.has((note.key.player, note.key.part)))
}

// The box plays parts 0 and 1.
fn Model.place(self, key: Key) -> Int? {
  if key.part > 1 { return none }
  octaves = List.filled_by(21, i => key.pitch + 12 * (i - 10))
  octaves.filter(pitch => @low <= pitch <= @high).min_by(pitch => (pitch - key.pitch).abs())
}

// The pitches that the box could play, best first.
fn Model.ranking(self) -> List<Int> {
  notes = @held.filter(note => @place(note.key) is not none)
  if notes.is_empty() { return [] }
  down = notes.filter(note => note.is_down)
  melody = (if down.is_empty() { notes } else { down }).sorted_by(note => -note.key.pitch)[0]
  bass = notes.sorted_by(note => note.key.pitch)[0]
  var ranking = List<Int>()
  for pitch in ([melody, bass] + notes.reversed()).filter_map(note => @place(note.key)) {
    ranking.push_unique(pitch)
  }

  ranking
}

fn Model.newest_at(self, pitch: Int) -> Held {
  @held.last_where(note => @place(note.key) == pitch) else panic("nobody holds this pitch")
}

// A synthesizer that objects to any command that makes no sense.
type Synth { voices: List<Int?> }

fn Synth.obey(edit self, commands: [Command]) {
  for command in commands {
    match command {
      :start(voice, pitch, _) => {
        expect @voices[voice] is none and not @voices.has(Int(pitch))
        @voices[voice] = Int(pitch)
      }
      :release(voice, pitch) => {
        expect @voices[voice] == Int(pitch)
        @voices[voice] = none
      }
      :restrike(voice, pitch, _) => { expect @voices[voice] == Int(pitch) }
    }
  }
}

fn Synth.sounding(self) -> List<Int> { @voices.filter_map(pitch => pitch).sorted() }

// Obeys the commands, and expects one attack for each pitch that has gained a voice or been struck
// again, as loud as its newest note, and a release only for a pitch that has lost its voice.
fn Synth.hear(edit self, commands: [Command], model: Model) {
  before = @sounding()
  @obey(commands)
  after = @sounding()

  var attacks = List<(Int, Int)>()
  for command in commands {
    match command {
      :start(_, pitch, velocity) | :restrike(_, pitch, velocity) => attacks.push((pitch, velocity))
      :release(_, pitch) => { expect not after.has(pitch) }
    }
  }

  struck = after.filter(pitch => not before.has(pitch) or model.newest_at(pitch).is_new)
  expect attacks.sorted() == struck.map(pitch => (pitch, model.newest_at(pitch).velocity))
}

// Has a random player do the same random thing in both.
fn take_step(edit rng: random.Rng, edit jam: Jam, edit model: Model) {
  key = Key { player: rng.below(3), part: rng.below(3), pitch: pitches[rng.below(pitches.size)] }
  match rng.below(20) {
    0..=6 => {
      velocity = 1 + rng.below(127)
      jam.play(key.player, :start(Part(key.part), Pitch(key.pitch), Velocity(velocity)))
      model.held.retain(note => note.key != key)
      model.held.push(Held { key, velocity })
    }
    7..=14 => {
      lifted = rng.choice(model.held.map(note => note.key) + [key]) else key
      jam.play(lifted.player, :release(Part(lifted.part), Pitch(lifted.pitch)))
      for edit note in model.held {
        if note.key == lifted { note.is_down = false }
      }
    }
    15 | 16 => {
      jam.play(key.player, :pedal_down(Part(key.part)))
      model.pedals.push((key.player, key.part))
    }
    17 | 18 => {
      jam.play(key.player, :pedal_up(Part(key.part)))
      model.pedals.retain(pedal => pedal != (key.player, key.part))
    }
    else => {
      jam.leave(key.player)
      model.held.retain(note => note.key.player != key.player)
      model.pedals.retain(pedal => pedal.0 != key.player)
    }
  }

  model.drop_unheld()
}

// How many changes a box may miss before it first follows the jam, and each time after that.
table Pace    | first_missed: Int | later_missed: Int {
  follows_all | 0                 | 0
  joins_late  | 60                | 0
  skips_a_few | 3                 | 3
  skips_many  | 30                | 30
}

test "a box follows the rules through a random jam" (seed: u64, wants_arpeggios: Bool, pace: Pace) {
  var rng = random.new(seed)
  (low, high) = ranges[rng.below(ranges.size)]
  count = 1 + rng.below(4)
  var box = SoundBox(Subscription {
    parts: 3,
    range: PitchRange { low: Pitch(low), high: Pitch(high) },
    voices: VoiceCount(count),
    arpeggio_step: if wants_arpeggios { 10ms } else { none },
  })

  var jam = Jam(), model = Model { low, high }, synth = Synth { voices: List.filled(count, none) }
  var now = Clock.monotonic()

  for round in 0..80 {
    before = synth.sounding()
    had_arpeggio = wants_arpeggios and model.ranking().size > count
    missed = rng.below(1 + if round == 0 { pace.first_missed } else { pace.later_missed })
    for _ in 0..=missed { take_step(edit rng, edit jam, edit model) }

    synth.hear(box.follow(jam, now), model)
    has_new_note = model.held.any(note => note.is_new and model.place(note.key) is not none)
    for edit note in model.held { note.is_new = false }
    ranking = model.ranking()
    sounding = synth.sounding()

    // Nothing is stuck, and no voice is wasted.
    expect sounding.all(pitch => ranking.has(pitch))
    expect sounding.size == min(count, ranking.size)

    steady = ranking.first_items(if wants_arpeggios { count - 1 } else { count })
    kept = before.filter(pitch => ranking.has(pitch))
    if has_new_note {
      expect steady.all(pitch => sounding.has(pitch))

      // Nothing takes an arpeggio's voice in mid-turn, except to be steady.
      if had_arpeggio and kept.any(pitch => not steady.has(pitch)) and ranking.size > count {
        expect sounding.all(pitch => steady.has(pitch) or kept.has(pitch))
      }
    } else {
      // What's still held goes on, and the free voices go to the best notes that wait.
      waiting = ranking.filter(pitch => not kept.has(pitch))
      expect sounding == (kept + waiting).first_items(count).sorted()
    }

    // One round of an arpeggio plays every pitch, from low to high.
    if wants_arpeggios and ranking.size > count and rng.below(2) == 0 {
      var heard = Set<Int>(), turns = List<Int>()
      for _ in steady.size..ranking.size {
        now += 10ms
        synth.hear(box.step_arpeggio(now), model)
        expect steady.all(pitch => synth.sounding().has(pitch))
        heard.extend(synth.sounding())
        turns.extend(synth.sounding().filter(pitch => not steady.has(pitch)))
      }

      expect heard == Set.of(ranking)
      lowest = turns.find_min_by(pitch => pitch) else panic("no pitch had a turn")
      expect (turns[lowest..] + turns[..lowest]).is_sorted()
    }
  }

  for player in 0..3 { jam.leave(player) }
  synth.obey(box.follow(jam, now))
  expect synth.sounding().is_empty()
}
