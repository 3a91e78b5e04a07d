// Chooses which of the jam's notes one box plays.
import ./chord
import ./jam { Jam }
import ./subscription { Subscription }
import ./voices { Command, Voices }

pub type SoundBox {
  subscription: Subscription,
  voices: Voices,
  last_strike: Int = 0,  // the jam's latest strike when the box last followed it
}

pub fn SoundBox.new(subscription: Subscription) -> SoundBox {
  SoundBox { subscription, voices: Voices(subscription.voices) }
}

// Returns the commands that bring the box up to date with the jam, however much has happened.
pub fn SoundBox.follow(edit self, jam: Jam) -> List<Command> {
  tones = chord.rank(jam.notes, @subscription, @last_strike)
  @last_strike = jam.last_strike

  // Only a new note may take a voice from a pitch that's still held. A release can change the
  // ranking too, but acting on that could silence a pitch that another player holds.
  has_new_note = tones.any(tone => tone.is_new)
  @voices.sound(if has_new_note { tones.first_items(@voices.count()) } else { tones })
}

// Returns the commands that release everything, for when the box is about to be disconnected.
pub fn SoundBox.silence(edit self) -> List<Command> { @voices.sound([]) }
