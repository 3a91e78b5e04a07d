// The state that all connections share. Keyboards change the jam, and each box's own task follows
// its versions, so a change never waits for a box, and no box has a backlog that can grow.
import shared_state { Queue, SharedState, Tx, Visitor }
import tasks
import ./jam { Gesture, Jam }

const max_keyboards = 32

// Boxes go through every version so that a very short note is still played. There's room here for
// several changes by every keyboard before a box has its turn.
const versions_kept = 4 * max_keyboards

pub const jam_changed = tasks.Notify.new()

pub shared port SharedHub = SharedState<Hub>

pub data Version { number: Int, jam: Frozen<Jam> }

pub type Hub {
  players: Set<Int> = Set(),
  next_player: Int = 0,
  pub readonly latest: Version = Version { number: 0, jam: Frozen.of(Jam()) },
  earlier: Queue<Version> = Queue(),  // the versions just before the latest, oldest first
}

fn Hub.visit_tables(edit self, edit visitor: Visitor) { @earlier.visit(edit visitor) }

pub fn new() -> SharedState<Hub> { shared_state.new(Hub {}, Hub.visit_tables) }

// Returns the new player's id, or none if there's no room for another keyboard.
pub fn Hub.join(edit self) -> Int? {
  if @players.size >= max_keyboards { return none }
  player = @next_player
  @next_player += 1
  @players.add(player)
  player
}

pub fn Hub.play(edit self, edit tx: Tx, player: Int, gesture: Gesture) {
  var next = @latest.jam.value
  next.play(player, gesture)
  @publish(edit tx, next)
}

pub fn Hub.leave(edit self, edit tx: Tx, player: Int) {
  @players.swap_remove(player)
  var next = @latest.jam.value
  next.leave(player)
  @publish(edit tx, next)
}

fn Hub.publish(edit self, edit tx: Tx, take next: Jam) {
  @earlier.push_back(@latest)
  if @earlier.size() > versions_kept { @earlier.pop_front() }
  @latest = Version { number: @latest.number + 1, jam: Frozen.of(next) }
  tx.wake_all(jam_changed)
}

// Returns the version after the one that a box last followed, or none if there isn't one yet. A box
// that's new or too far behind gets the latest, and so skips the notes that came and went.
pub fn Hub.version_after(self, followed: Int?) -> Version? {
  number = followed else return @latest
  if number == @latest.number { return none }
  first_kept = @latest.number - @earlier.size()
  @earlier.get(number + 1 - first_kept) else @latest
}
