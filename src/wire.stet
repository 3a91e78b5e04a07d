// The binary protocol. A frame is one byte that gives its body's size, and then the body. A body is
// a letter and its fields, or is empty for a heartbeat.
import ./jam { Gesture }
import ./music { Part, Pitch, Velocity }

pub const max_body_size = 4

// What a client sends.
pub type Request = heartbeat | keyboard | play(Gesture)

// Why the hub ends a connection.
pub table Goodbye | code: u8 {
  bad_frame       | 1
  full            | 2
  silent          | 3
  shutdown        | 4
  too_many_notes  | 5
}

// Returns none if the body isn't a request.
pub fn parse_request(body: [u8]) -> Request? {
  match body {
    [] => :heartbeat
    ['K'] => :keyboard

    // As in MIDI, a start with a velocity of 0 is a release.
    ['R', part, pitch] | ['N', part, pitch, 0] => {
      :play(:release(try Part.of(part), try Pitch.of(pitch)))
    }
    ['N', part, pitch, velocity] => {
      :play(:start(try Part.of(part), try Pitch.of(pitch), try Velocity.of(velocity)))
    }
    else => none
  }
}

pub const welcome: List<u8> = frame(['W'])

pub fn goodbye(reason: Goodbye) -> List<u8> { frame(['X', reason.code]) }

fn frame(body: [u8]) -> List<u8> { concat([[u8(body.size)], body]) }
