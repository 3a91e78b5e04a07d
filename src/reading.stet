// Reads a client's frames from its connection.
import server/listener { Connection }
import ./wire { Goodbye, Request }

pub fn read_request(edit connection: Connection, is_first: Bool = false) -> Request {
  // It takes exactly one frame, however the client's bytes were split up.
  claim if succeeds {
    start = old connection.consumed.size
    start < connection.consumed.size
      and connection.consumed.size == start + 1 + connection.consumed[start]
      and wire.spells(connection.consumed[start + 1..], result)
  }

  connection.mark_idle()
  size = connection.read_exact(1)[0]

  // Waiting for the rest of a frame that can't be right would leave a keyboard's notes sounding.
  if size > wire.max_fixed_size {
    is_v = is_first and wire.is_v_size(size) and connection.peek(1) == ['V']
    if not is_v { fail Goodbye.bad_frame }
  }

  wire.parse_request(connection.read_exact(size)) else fail Goodbye.bad_frame
}
