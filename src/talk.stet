// Handles one connection, from its first frame to its goodbye.
import net
import shared_state
import tasks
import server/listener { Connection }
import ./hub { SharedHub }
import ./jam { Gesture, TooManyNotes }
import ./wire { Goodbye, Request }

// A keyboard that loses power or Wi-Fi never closes its connection, so silence has to end it.
const max_silence = 5s

pub const options: listener.Options = listener.Options {
  max_connections: 256,
  idle_timeout: max_silence,
  request_read_timeout: max_silence,
  files_per_connection: 0,
  shutdown_timeout: 4s,
  limits: tasks.Limits { cpu: :per_slice(10s), memory: 4 << 20 },
}

pub fn handle_connection(edit connection: Connection) {
  {
    match read_request(edit connection) {
      :keyboard => serve_keyboard(edit connection)
      else => fail Goodbye.bad_frame
    }
  } catch Goodbye(reason) {
    connection.send(wire.goodbye(reason))
  }
}

fn read_request(edit connection: Connection) -> Request {
  connection.mark_idle()
  size = connection.read_exact(1)[0]
  if size > wire.max_body_size { fail Goodbye.bad_frame }
  wire.parse_request(connection.read_exact(size)) else fail Goodbye.bad_frame
}

// However a keyboard's connection ends, even in a panic, its Seat is dropped and the player leaves.
unique type Seat { player: Int } cleanup leave(player)

fn leave(player: Int) {
  shared_state.change(SharedHub, (state, _) => state.leave(player))
}

fn Seat.play(self, gesture: Gesture) {
  shared_state.change(SharedHub, (state, _) => state.play(@player, gesture)) catch TooManyNotes(_) {
    fail Goodbye.too_many_notes
  }
}

fn serve_keyboard(edit connection: Connection) {
  player = shared_state.change(SharedHub, (state, _) => state.join()) else fail Goodbye.full
  seat = Seat { player }
  connection.send(wire.welcome)
  loop {
    match read_request(edit connection) {
      :heartbeat => {}
      :play(gesture) => seat.play(gesture)
      :keyboard => fail Goodbye.bad_frame
    }
  }
}

// The listener calls this whenever a connection ends, unless handle_connection returned normally.
pub fn send_goodbye(socket: net.Conn, end: listener.EndReason) {
  reason: Goodbye = match end {
    :full => :full
    :idle => :silent
    :draining => :shutdown
    :too_long => :bad_frame
    :stopped(_) | :closed | :aborted => return
  }

  _ = Net.write(socket, wire.goodbye(reason))
}
