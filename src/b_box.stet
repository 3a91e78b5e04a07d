// Chooses which of the jam's notes a `B` box plays.
import ./arpeggio
import ./b_chord { has_new_note, is_held }
import ./b_subscription { BSubscription }
import ./b_voices { BVoices, has_no_gap, is_filled_in_order }
import ./command { Command, obeyed }
import ./jam { Jam }
import ./music { Pitch, Tone, are_distinct, has_pitch }

// In an arpeggio all the voices but one hold the best-ranked tones, and the other tones take turns
// on the voice that's left.
data Turn { pitch: Pitch, ends: MonotonicTime }

pub type BBox {
  subscription: BSubscription,
  voices: BVoices,
  tones: List<Tone> = [],  // all that the box could play, best first
  last_strike: Int = 0,    // the jam's latest strike when the box last followed it
  turn: Turn? = none,      // none unless an arpeggio is running
  // the melody and the bass when the box last followed the jam
  melody: ProofOnly<Pitch?> = proof_only(none),
  bass: ProofOnly<Pitch?> = proof_only(none),
}
  // Rule "voice limit": a box never has more sounding notes than it has voices.
  claim @voices.pitches.size == @subscription.voices
  // An arpeggio runs just when the box has asked for them, and has more tones than voices.
  claim (@turn is not none)
    == (@subscription.arpeggio_step is not none and @tones.size > @subscription.voices)
  // The melody and the bass are the first tones, and nothing but a tone sounds.
  claim are_distinct(@tones)
  claim @tones.is_empty() or (@melody is not none and @bass is not none)
  claim if @melody is some(pitch) { has_pitch(@tones.first_items(1), pitch) }
  claim if @bass is some(pitch) { has_pitch(@tones.first_items(2), pitch) }
  claim every slot in @voices.pitches {
    if slot is some(pitch) { has_pitch(@tones, pitch) }
  }

pub fn BBox.new(subscription: BSubscription) -> BBox {
  claim result.subscription == subscription and result.last_strike == 0
  claim every slot in result.voices.pitches { slot is none }

  BBox { subscription, voices: BVoices(subscription.voices) }
}

// Returns the commands that bring the box up to date with the jam, however much has happened.
pub fn BBox.follow(edit self, jam: Jam, now: MonotonicTime) -> List<Command> {
  claim never panics
  claim obeyed(old @voices.pitches, result) == @voices.pitches
  claim has_no_gap(result, @voices.pitches)
  claim @subscription == old @subscription and @last_strike == jam.last_strike
  claim @melody == b_chord.melody(jam.notes, @subscription)
  claim @bass == b_chord.bass(jam.notes, @subscription)

  // Rules "no stuck notes" and "only held notes": all that the box sounds, or may sound in an
  // arpeggio, is held by somebody.
  claim every slot in @voices.pitches {
    if slot is some(pitch) { is_held(jam.notes, @subscription, pitch) }
  }

  claim every tone in @tones { is_held(jam.notes, @subscription, tone.pitch) }

  // No voice is silent while a note waits for one.
  claim if @voices.pitches.has(none) {
    every pitch: Pitch {
      if is_held(jam.notes, @subscription, pitch) { @voices.pitches.has(pitch) }
    }
  }

  // Rule "shared pitches": unless there's a new note for this box, a pitch that anybody still holds
  // stays on its voice.
  claim if not has_new_note(jam.notes, @subscription, old @last_strike) {
    every voice, slot in old @voices.pitches {
      if slot is some(pitch) and is_held(jam.notes, @subscription, pitch) {
        @voices.pitches[voice] == slot
      }
    }
  }

  // Then the free voices go to the best of the notes that wait.
  claim @tones.map(tone => tone.pitch)
    == b_chord.rank(jam.notes, @subscription, old @last_strike).map(tone => tone.pitch)
  claim if not has_new_note(jam.notes, @subscription, old @last_strike) {
    is_filled_in_order(old @voices.pitches, @voices.pitches, @tones)
  }

  // Rule "melody first": after a new note the melody sounds, and then the bass, on the voices that
  // no arpeggio needs.
  claim if has_new_note(jam.notes, @subscription, old @last_strike) {
    steady = Int(@subscription.voices) - if @subscription.arpeggio_step is none { 0 } else { 1 }
    (steady < 1 or @voices.pitches.has(b_chord.melody(jam.notes, @subscription)))
      and (steady < 2 or @voices.pitches.has(b_chord.bass(jam.notes, @subscription)))
  }

  tones = b_chord.rank(jam.notes, @subscription, @last_strike)
  @melody = proof_only(b_chord.melody(jam.notes, @subscription))
  @bass = proof_only(b_chord.bass(jam.notes, @subscription))
  @last_strike = jam.last_strike
  @tones = tones.map(tone => Tone { ..tone, is_new: false })

  // A running arpeggio keeps its beat, or fast playing would stop it from ever moving on.
  count = @voices.count()
  running = @turn
  @turn = if @subscription.arpeggio_step is some(step) and tones.size > count {
    running else Turn { pitch: tones[count - 1].pitch, ends: now + step }
  } else {
    none
  }

  // Only a new note may take a voice from a pitch that's still held. A release can change the
  // ranking too, but acting on that could silence a pitch that another player holds.
  if not tones.any(tone => tone.is_new) { return @voices.sound(tones) }
  @voices.sound(choose(tones, count, turn_holder(tones, @voices, running)))
}

// Returns the pitch that has the arpeggio's voice until its next step. That's the turn's own,
// unless it has ended or earned a steady voice, and another is filling in.
fn turn_holder(tones: [Tone], sounding: BVoices, running: Turn?) -> Pitch? {
  turn = try running
  if tones.size <= sounding.count() { return none }
  tones[sounding.count() - 1..]
    .filter(tone => sounding.is_sounding(tone.pitch))
    .min_by(tone => tone.pitch != turn.pitch)?.pitch
}

// When to call `step_arpeggio` next, or none if no arpeggio is running.
pub fn BBox.next_step(self) -> MonotonicTime? { @turn?.ends }

// If a turn is over, gives the next one to the next pitch up, or after the highest to the lowest.
pub fn BBox.step_arpeggio(edit self, now: MonotonicTime) -> List<Command> {
  claim never panics
  claim obeyed(old @voices.pitches, result) == @voices.pitches
  claim has_no_gap(result, @voices.pitches)
  claim @subscription == old @subscription and @last_strike == old @last_strike
  claim @tones == old @tones and @melody == old @melody and @bass == old @bass
  claim every slot in @voices.pitches {
    if slot is some(pitch) { has_pitch(@tones, pitch) or (old @voices.pitches).has(slot) }
  }

  spec is_due = old @turn is some(running) and now >= running.ends
  claim if not is_due { result.is_empty() and identical(self, old self) }

  // Rule "melody first": a step leaves the melody sounding, and then the bass, on the voices that
  // it doesn't need.
  claim if is_due and @subscription.voices >= 2 {
    @melody is some(pitch) and @voices.pitches.has(pitch)
  }

  claim if is_due and @subscription.voices >= 3 {
    @bass is some(pitch) and @voices.pitches.has(pitch)
  }

  // A steady tone stays on its voice, and the tone whose turn has come is heard.
  claim every voice, slot in old @voices.pitches {
    if slot is some(pitch) and has_pitch(@tones.first_items(@subscription.voices - 1), pitch) {
      @voices.pitches[voice] == slot
    }
  }

  claim if is_due { @turn is some(begun) and @voices.pitches.has(begun.pitch) }

  // A step leaves no voice silent.
  claim if is_due { not @voices.pitches.has(none) }

  // No tone is passed over: the turn goes to the next one up, or from the highest to the lowest.
  claim if is_due and old @turn is some(ended) and @turn is some(begun) {
    rest = @tones[@subscription.voices - 1..]
    has_pitch(rest, begun.pitch) and every tone in rest {
      if tone.pitch > ended.pitch {
        ended.pitch < begun.pitch <= tone.pitch
      } else {
        begun.pitch > ended.pitch or begun.pitch <= tone.pitch
      }
    }
  }

  turn = @turn else return []
  if now < turn.ends { return [] }
  step = @subscription.arpeggio_step else panic("only a box that asks has an arpeggio")
  count = @voices.count()
  next = arpeggio.next_up(@tones[count - 1..], turn.pitch)
    else panic("an arpeggio has more tones than voices")
  @turn = Turn { pitch: next.pitch, ends: arpeggio.next_beat(turn.ends, now, step) }
  @voices.sound(choose(@tones, count, next.pitch))
}

// Returns the best `count` tones, with the last giving way to the one whose turn it is.
fn choose(tones: [Tone], count: Size, turn: Pitch?) -> List<Tone> {
  require count >= 1
  claim every tone in result { tones.has(tone) }
  claim if are_distinct(tones) { are_distinct(result) }
  claim result.size == min(count, tones.size)
  claim every at, tone in result { tone == tones[at] or (turn is not none and at == count - 1) }

  var chosen = copy tones.first_items(count)
  if tones.find_where(tone => tone.pitch == turn) is some(at) and at >= count {
    chosen[count - 1] = tones[at]
  }

  chosen
}

// Returns the commands that release everything, for when the box is about to be disconnected.
pub fn BBox.silence(edit self) -> List<Command> {
  claim never panics
  claim obeyed(old @voices.pitches, result) == @voices.pitches
  claim every slot in @voices.pitches { slot is none }

  @voices.sound([])
}
