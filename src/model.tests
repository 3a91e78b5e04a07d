// Plays random jams to a box, and compares what it sounds with a slow model of the rules. The model
// calls none of the hub's code.
import random
import ./jam { Jam }
import ./music { Part, Pitch }
import ./sound_box { SoundBox }
import ./subscription { PitchRange, Subscription }
import ./voices { Command, VoiceCount }

// There are few players, parts and pitches, so that notes often meet and fold onto each other.
const pitches: List<Int> = [36, 48, 52, 57, 60, 64, 67, 72, 76, 93]
const ranges: List<(Int, Int)> = [(0, 127), (48, 72), (60, 71), (60, 67)]

data Key { player: Int, part: Int, pitch: Int }
data Held { key: Key, is_down: Bool }

type Model { low: Int, high: Int, held: List<Held> = [], pedals: List<(Int, Int)> = [] }

fn Model.drop_unheld(edit self) {
  pedals = @pedals
  @held.retain(note => note.is_down or pedals.has((note.key.player, note.key.part)))
}

// The box plays parts 0 and 1.
fn Model.place(self, key: Key) -> Int? {
  if key.part > 1 { return none }
  octaves = List.filled_by(21, i => key.pitch + 12 * (i - 10))
  octaves.filter(pitch => @low <= pitch <= @high).min_by(pitch => (pitch - key.pitch).abs())
}

// The pitches that the box could play, best first.
fn Model.ranking(self) -> List<Int> {
  notes = @held.filter(note => @place(note.key) is not none)
  if notes.is_empty() { return [] }
  down = notes.filter(note => note.is_down)
  melody = (if down.is_empty() { notes } else { down }).sorted_by(note => -note.key.pitch)[0]
  bass = notes.sorted_by(note => note.key.pitch)[0]
  var ranking = List<Int>()
  for pitch in ([melody, bass] + notes.reversed()).filter_map(note => @place(note.key)) {
    ranking.push_unique(pitch)
  }

  ranking
}

// A synthesizer that objects to any command that makes no sense.
type Synth { voices: List<Int?> }

fn Synth.obey(edit self, commands: [Command]) {
  for command in commands {
    match command {
      :start(voice, pitch, _) => {
        expect @voices[voice] is none and not @voices.has(Int(pitch))
        @voices[voice] = Int(pitch)
      }
      :release(voice, pitch) => {
        expect @voices[voice] == Int(pitch)
        @voices[voice] = none
      }
      :restrike(voice, pitch, _) => { expect @voices[voice] == Int(pitch) }
    }
  }
}

fn Synth.sounding(self) -> List<Int> { @voices.filter_map(pitch => pitch).sorted() }

// Has a random player do the same random thing in both. Returns the key if one was struck.
fn take_step(edit rng: random.Rng, edit jam: Jam, edit model: Model) -> Key? {
  key = Key { player: rng.below(3), part: rng.below(3), pitch: pitches[rng.below(pitches.size)] }
  match rng.below(20) {
    0..=6 => {
      jam.play(key.player, :start(Part(key.part), Pitch(key.pitch), 100))
      model.held.retain(note => note.key != key)
      model.held.push(Held { key, is_down: true })
      return key
    }
    7..=14 => {
      lifted = rng.choice(model.held.map(note => note.key) + [key]) else key
      jam.play(lifted.player, :release(Part(lifted.part), Pitch(lifted.pitch)))
      for edit note in model.held {
        if note.key == lifted { note.is_down = false }
      }
    }
    15 | 16 => {
      jam.play(key.player, :pedal_down(Part(key.part)))
      model.pedals.push((key.player, key.part))
    }
    17 | 18 => {
      jam.play(key.player, :pedal_up(Part(key.part)))
      model.pedals.retain(pedal => pedal != (key.player, key.part))
    }
    else => {
      jam.leave(key.player)
      model.held.retain(note => note.key.player != key.player)
      model.pedals.retain(pedal => pedal.0 != key.player)
    }
  }

  model.drop_unheld()
  none
}

test "a box follows the rules through a random jam" (seed: u64, wants_arpeggios: Bool) {
  var rng = random.new(seed)
  (low, high) = ranges[rng.below(ranges.size)]
  count = 1 + rng.below(4)
  var box = SoundBox(Subscription {
    parts: 3,
    range: PitchRange { low: Pitch(low), high: Pitch(high) },
    voices: VoiceCount(count),
    arpeggio_step: if wants_arpeggios { 10ms } else { none },
  })

  var jam = Jam(), model = Model { low, high }, synth = Synth { voices: List.filled(count, none) }
  var now = Clock.monotonic()

  for _ in 0..80 {
    before = synth.sounding()
    struck = take_step(edit rng, edit jam, edit model)
    synth.obey(box.follow(jam, now))
    ranking = model.ranking()
    sounding = synth.sounding()

    // Nothing is stuck, and no voice is wasted.
    expect sounding.all(pitch => ranking.has(pitch))
    expect sounding.size == min(count, ranking.size)

    steady = ranking.first_items(if wants_arpeggios { count - 1 } else { count })
    if struck is some(key) and model.place(key) is not none {
      expect steady.all(pitch => sounding.has(pitch))
    } else {
      expect before.all(pitch => sounding.has(pitch) or not ranking.has(pitch))
    }

    // One round of an arpeggio plays every pitch.
    if wants_arpeggios and ranking.size > count and rng.below(2) == 0 {
      var heard = Set<Int>()
      for _ in steady.size..ranking.size {
        now += 10ms
        synth.obey(box.step_arpeggio(now))
        expect steady.all(pitch => synth.sounding().has(pitch))
        heard.extend(synth.sounding())
      }

      expect heard == Set.of(ranking)
    }
  }

  for player in 0..3 { jam.leave(player) }
  synth.obey(box.follow(jam, now))
  expect synth.sounding().is_empty()
}
