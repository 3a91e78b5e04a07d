// Serves a keyboard: it takes a seat in the jam, and its gestures are played until it leaves.
import shared_state
import tasks
import server/listener { Connection }
import ./hub { Hub, SharedHub }
import ./jam { Gesture, TooManyNotes }
import ./music { Part, Shifts, no_shifts }
import ./reading { read_request }
import ./wire { Goodbye }

// However a keyboard's connection ends, even in a panic, its Seat is dropped and the player leaves.
unique type Seat { player: Int } cleanup leave(player)

pub fn take_player_id() -> Int? { shared_state.change(SharedHub, (state, _) => state.join()) }

fn leave(player: Int) {
  shared_state.change(SharedHub, (state, tx) => state.leave(edit tx, player))
}

fn Seat.play(self, gesture: Gesture, shifts: Shifts) {
  shared_state.change(
    SharedHub,
    (state, tx) => state.play(edit tx, @player, gesture, shifts),
  ) catch TooManyNotes(_) {
    fail Goodbye.too_many_notes
  }
}

pub fn serve_keyboard(edit connection: Connection) {
  // Rule "own shifts": a part is shifted only by a `T` that this keyboard has sent for that part.
  claim before Hub.play(_, _, _, _, used) {
    every part: Part {
      shift = used[part]
      shift == 64 or read_request returned :transpose(part, shift)
    }
  }

  // The part's latest `T` is the one that counts.
  claim before Hub.play(_, _, _, _, used) {
    after read_request returned :transpose(part, sent) {
      shift = used[part]
      shift == sent or read_request returned :transpose(part, shift)
    }
  }

  player = take_player_id() else fail Goodbye.full
  seat = Seat { player }
  connection.send(wire.welcome)

  // A shift changes no note that's held, so it stays out of the jam, and wakes no box.
  var shifts = no_shifts
  loop {
    match read_request(edit connection) {
      :heartbeat => {}
      :play(gesture) => seat.play(gesture, shifts)
      :transpose(part, shift) => shifts[part] = shift
      :keyboard | :b_box(_) | :v_box(_) => fail Goodbye.bad_frame
    }

    // Let the boxes and the other players have a turn, however many frames are waiting.
    // `yield_now` would let a burst run on for more versions than the hub keeps.
    _ = tasks.sleep(0s)
  }
}
