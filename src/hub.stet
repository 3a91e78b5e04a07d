// The state that all connections share. Keyboards change the jam, and each box's own task follows
// its versions, so a change never waits for a box, and no box has a backlog that can grow.
import shared_state { SharedState, Table, Tx, Visitor }
import tasks
import ./jam { Gesture, Jam }
import ./music { Shifts }

const max_keyboards = 32

// Boxes go through every version so that a very short note is still played. There's room here for
// several changes by every keyboard before a box has its turn.
const versions_kept = 4 * max_keyboards

pub const jam_changed = tasks.Notify.new()

pub shared port SharedHub = SharedState<Hub>

pub data Version { number: Int, jam: Frozen<Jam> }

pub type Hub {
  players: Set<Int> = Set(),
  next_player: Int = 0,
  pub readonly latest: Version = Version { number: 0, jam: Frozen.of(Jam()) },
  earlier: Table<Int, Version> = Table(),  // the versions just before the latest, by number
  history: ProofOnly<List<Version>> = proof_only([]),  // every version before the latest
}
  claim @players.size <= max_keyboards
  claim every player in @players { player < @next_player }
  // Rule "no stuck notes": no note or pedal outlasts its player.
  claim every note in @latest.jam.notes { @players.has(note.player) }
  claim every pedal in @latest.jam.pedals { @players.has(pedal.0) }
  // The versions that are kept are the last few, as they were published.
  claim @history.size == @latest.number
  claim every number, version in @history { version.number == number }
  claim every number: Int { @earlier.has(number) == is_kept(number, @latest) }
  claim every number, version in @history {
    if @earlier.get(number) is some(kept) { identical(kept, version) }
  }
  // A version never changes once it has been published.
  claim every method {
    every number in 0..=old @latest.number {
      identical(@version(number), (old self).version(number))
    }
  }

// The version with this number, or the latest if there's none.
spec fn Hub.version(self, number: Int) -> Version { @history.get(number) else @latest }

spec fn is_kept(number: Int, latest: Version) -> Bool {
  max(0, latest.number - versions_kept) <= number < latest.number
}

fn Hub.visit_tables(edit self, edit visitor: Visitor) { @earlier.visit(edit visitor) }

pub fn new() -> SharedState<Hub> { shared_state.new(Hub {}, Hub.visit_tables) }

// Returns the new player's id, or none if there's no room for another keyboard.
pub fn Hub.join(edit self) -> Int? {
  claim (result is none) == (old @players.size >= max_keyboards)
  claim every player: Int {
    @players.has(player) == ((old @players).has(player) or result == player)
  }

  // A new player's id is nobody else's, and comes with no notes.
  claim if result is some(player) {
    not (old @players).has(player) and @latest.jam.notes.all(note => note.player != player)
  }

  claim identical(@latest, old @latest)

  if @players.size >= max_keyboards { return none }
  player = @next_player
  @next_player += 1
  @players.add(player)
  player
}

pub fn Hub.play(edit self, edit tx: Tx, player: Int, gesture: Gesture, shifts: Shifts) {
  require @players.has(player)
  claim identical(@players, old @players)
  claim every note in old @latest.jam.notes { note.player == player or @latest.jam.notes.has(note) }

  // The gesture, and nothing else, makes the next version.
  claim if succeeds {
    @latest.number == old @latest.number + 1
      and identical(
        @latest.jam.value,
        after_gesture(old @latest.jam.value, player, gesture, shifts),
      )
  }

  claim if fails {
    identical(self, old self) and after_gesture(@latest.jam.value, player, gesture, shifts) fails _
  }

  @publish(edit tx, after_gesture(@latest.jam.value, player, gesture, shifts))
}

fn after_gesture(before: Jam, player: Int, gesture: Gesture, shifts: Shifts) -> Jam {
  var next = before
  next.play(player, gesture, shifts)
  next
}

pub fn Hub.leave(edit self, edit tx: Tx, player: Int) {
  claim every other: Int {
    @players.has(other) == (other != player and (old @players).has(other))
  }

  claim every note in old @latest.jam.notes { note.player == player or @latest.jam.notes.has(note) }
  claim @latest.number == old @latest.number + 1
  claim identical(@latest.jam.value, after_leaving(old @latest.jam.value, player))

  @publish(edit tx, after_leaving(@latest.jam.value, player))
  @players.swap_remove(player)
}

fn after_leaving(before: Jam, player: Int) -> Jam {
  var next = before
  next.leave(player)
  next
}

fn Hub.publish(edit self, edit tx: Tx, take next: Jam) {
  proved require every note in next.notes { @players.has(note.player) }
  proved require every pedal in next.pedals { @players.has(pedal.0) }

  @history = proof_only(@history + [@latest])
  @earlier.put(@latest.number, @latest)
  @earlier.remove(@latest.number - versions_kept)
  @latest = Version { number: @latest.number + 1, jam: Frozen.of(next) }
  tx.wake_all(jam_changed)
}

// Returns the version after the one that a box last followed, or none if there isn't one yet. A box
// that's new or too far behind gets the latest, and so skips the notes that came and went.
pub fn Hub.version_after(self, followed: Int?) -> Version? {
  claim (result is none) == (followed == @latest.number)
  claim if result is some(version) {
    if followed is some(number) and is_kept(number + 1, @latest) {
      identical(version, @history[number + 1])
    } else {
      identical(version, @latest)
    }
  }

  number = followed else return @latest
  if number == @latest.number { return none }
  @earlier.get(number + 1) else @latest
}
