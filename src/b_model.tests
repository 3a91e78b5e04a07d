// Plays random jams to a `B` box, and compares what it sounds with a slow model of the rules. The
// model calls none of the hub's code.
import random
import ./b_box { BBox }
import ./b_subscription { BSubscription }
import ./b_voices { BVoiceCount }
import ./command { Command }
import ./jam { Jam }
import ./music { Pitch }
import ./pitch_range { PitchRange }
import ./random_jam { Hands, Held, Pace, take_step }

const ranges: List<(Int, Int)> = [(0, 127), (48, 72), (60, 71), (60, 67)]

type Model { low: Int, high: Int, hands: Hands }

// The box plays parts 0 and 1.
fn Model.place(self, note: Held) -> Int? {
  if note.key.part > 1 { return none }
  octaves = List.filled_by(21, i => note.pitch + 12 * (i - 10))
  octaves.filter(pitch => @low <= pitch <= @high).min_by(pitch => (pitch - note.pitch).abs())
}

// The pitches that the box could play, best first.
fn Model.ranking(self) -> List<Int> {
  notes = @hands.held.filter(note => @place(note) is not none)
  if notes.is_empty() { return [] }
  down = notes.filter(note => note.is_down)
  melody = (if down.is_empty() { notes } else { down }).sorted_by(note => -note.pitch)[0]
  bass = notes.sorted_by(note => note.pitch)[0]
  var ranking = List<Int>()
  for pitch in ([melody, bass] + notes.reversed()).filter_map(note => @place(note)) {
    ranking.push_unique(pitch)
  }

  ranking
}

fn Model.newest_at(self, pitch: Int) -> Held {
  @hands.held.last_where(note => @place(note) == pitch) else panic("nobody holds this pitch")
}

// A synthesizer that objects to any command that makes no sense.
type Synth { voices: List<Int?> }

fn Synth.obey(edit self, commands: [Command]) {
  for command in commands {
    match command {
      :start(voice, pitch, _) => {
        expect @voices[voice] is none and not @voices.has(Int(pitch))
        @voices[voice] = Int(pitch)
      }
      :release(voice, pitch) => {
        expect @voices[voice] == Int(pitch)
        @voices[voice] = none
      }
      :restrike(voice, pitch, _) => { expect @voices[voice] == Int(pitch) }
    }
  }
}

fn Synth.sounding(self) -> List<Int> { @voices.filter_map(pitch => pitch).sorted() }

// Obeys the commands, and expects one attack for each pitch that has gained a voice or been struck
// again, as loud as its newest note, and a release only for a pitch that has lost its voice.
fn Synth.hear(edit self, commands: [Command], model: Model) {
  before = @sounding()
  @obey(commands)
  after = @sounding()

  var attacks = List<(Int, Int)>()
  for command in commands {
    match command {
      :start(_, pitch, velocity) | :restrike(_, pitch, velocity) => attacks.push((pitch, velocity))
      :release(_, pitch) => { expect not after.has(pitch) }
    }
  }

  struck = after.filter(pitch => not before.has(pitch) or model.newest_at(pitch).is_new)
  expect attacks.sorted() == struck.map(pitch => (pitch, model.newest_at(pitch).velocity))
}

test "a `B` box follows the rules through a random jam" (
  seed: u64,
  wants_arpeggios: Bool,
  pace: Pace,
  transposes: Bool,
) {
  var rng = random.new(seed)
  (low, high) = ranges[rng.below(ranges.size)]
  count = 1 + rng.below(4)
  var box = BBox(BSubscription {
    parts: 3,
    range: PitchRange { low: Pitch(low), high: Pitch(high) },
    voices: BVoiceCount(count),
    arpeggio_step: if wants_arpeggios { 10ms } else { none },
  })

  var jam = Jam(), model = Model { low, high, hands: Hands { transposes } }
  var synth = Synth { voices: List.filled(count, none) }
  var now = Clock.monotonic()

  for round in 0..80 {
    before = synth.sounding()
    had_arpeggio = wants_arpeggios and model.ranking().size > count
    missed = rng.below(1 + if round == 0 { pace.first_missed } else { pace.later_missed })
    for _ in 0..=missed { take_step(edit rng, edit jam, edit model.hands) }

    synth.hear(box.follow(jam, now), model)
    has_new_note = model.hands.held.any(note => note.is_new and model.place(note) is not none)
    for edit note in model.hands.held { note.is_new = false }
    ranking = model.ranking()
    sounding = synth.sounding()

    // Nothing is stuck, and no voice is wasted.
    expect sounding.all(pitch => ranking.has(pitch))
    expect sounding.size == min(count, ranking.size)

    steady = ranking.first_items(if wants_arpeggios { count - 1 } else { count })
    kept = before.filter(pitch => ranking.has(pitch))
    if has_new_note {
      expect steady.all(pitch => sounding.has(pitch))

      // Nothing takes an arpeggio's voice in mid-turn, except to be steady.
      if had_arpeggio and kept.any(pitch => not steady.has(pitch)) and ranking.size > count {
        expect sounding.all(pitch => steady.has(pitch) or kept.has(pitch))
      }
    } else {
      // What's still held goes on, and the free voices go to the best notes that wait.
      waiting = ranking.filter(pitch => not kept.has(pitch))
      expect sounding == (kept + waiting).first_items(count).sorted()
    }

    // One round of an arpeggio plays every pitch, from low to high.
    if wants_arpeggios and ranking.size > count and rng.below(2) == 0 {
      var heard = Set<Int>(), turns = List<Int>()
      for _ in steady.size..ranking.size {
        now += 10ms
        synth.hear(box.step_arpeggio(now), model)
        expect steady.all(pitch => synth.sounding().has(pitch))
        heard.extend(synth.sounding())
        turns.extend(synth.sounding().filter(pitch => not steady.has(pitch)))
      }

      expect heard == Set.of(ranking)
      lowest = turns.find_min_by(pitch => pitch) else panic("no pitch had a turn")
      expect (turns[lowest..] + turns[..lowest]).is_sorted()
    }
  }

  for player in 0..3 { jam.leave(player) }
  synth.obey(box.follow(jam, now))
  expect synth.sounding().is_empty()
}
