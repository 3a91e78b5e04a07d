// The state that all connections share.
import shared_state { SharedState }
import ./jam { Gesture, Jam }

const max_keyboards = 32

pub shared port SharedHub = SharedState<Hub>

pub type Hub { jam: Jam = Jam(), players: Set<Int> = Set(), next_player: Int = 0 }

pub fn new() -> SharedState<Hub> { shared_state.new(Hub {}) }

// Returns the new player's id, or none if there's no room for another keyboard.
pub fn Hub.join(edit self) -> Int? {
  if @players.size >= max_keyboards { return none }
  player = @next_player
  @next_player += 1
  @players.add(player)
  player
}

pub fn Hub.play(edit self, player: Int, gesture: Gesture) { @jam.play(player, gesture) }

pub fn Hub.leave(edit self, player: Int) {
  @players.swap_remove(player)
  @jam.leave(player)
}
