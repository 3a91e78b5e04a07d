// The binary protocol. A frame is one byte that gives its body's size, and then the body. A body is
// a letter and its fields, or is empty for a heartbeat.

pub const max_body_size = 1

// What a client sends.
pub type Request = heartbeat | keyboard

// Why the hub ends a connection.
pub table Goodbye | code: u8 {
  bad_frame       | 1
  full            | 2
  silent          | 3
  shutdown        | 4
}

// Returns none if the body isn't a request.
pub fn parse_request(body: [u8]) -> Request? {
  match body {
    [] => :heartbeat
    ['K'] => :keyboard
    else => none
  }
}

pub const welcome: List<u8> = frame(['W'])

pub fn goodbye(reason: Goodbye) -> List<u8> { frame(['X', reason.code]) }

fn frame(body: [u8]) -> List<u8> { concat([[u8(body.size)], body]) }
