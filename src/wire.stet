// The binary protocol. A frame is one byte that gives its body's size, and then the body. A body is
// a letter and its fields, or is empty for a heartbeat.
import ./jam { Gesture }
import ./music { Part, Pitch, Velocity }
import ./subscription { PitchRange, Subscription }
import ./voices { Command, VoiceCount }

pub const max_body_size = 7

// What a client sends.
pub type Request = heartbeat | keyboard | box(Subscription) | play(Gesture)

// Why the hub ends a connection.
pub table Goodbye | code: u8 {
  bad_frame       | 1
  full            | 2
  silent          | 3
  shutdown        | 4
  too_many_notes  | 5
}

// Returns none if the body isn't a request.
pub fn parse_request(body: [u8]) -> Request? {
  match body {
    [] => :heartbeat
    ['K'] => :keyboard
    ['B', parts_high, parts_low, low, high, voices, step] if low <= high => :box(Subscription {
      parts: (u16(parts_high) << 8) | parts_low,
      range: PitchRange { low: try Pitch.of(low), high: try Pitch.of(high) },
      voices: try VoiceCount.of(voices),
      arpeggio_step: if step == 0 { none } else { Duration.from_ms(step) },
    })

    // As in MIDI, a start with a velocity of 0 is a release.
    ['R', part, pitch] | ['N', part, pitch, 0] => {
      :play(:release(try Part.of(part), try Pitch.of(pitch)))
    }
    ['N', part, pitch, velocity] => {
      :play(:start(try Part.of(part), try Pitch.of(pitch), try Velocity.of(velocity)))
    }
    ['P', part, 0] => :play(:pedal_up(try Part.of(part)))
    ['P', part, 1] => :play(:pedal_down(try Part.of(part)))
    else => none
  }
}

pub const heartbeat: List<u8> = frame([])
pub const welcome: List<u8> = frame(['W'])

pub fn goodbye(reason: Goodbye) -> List<u8> { frame(['X', reason.code]) }

pub fn commands(list: [Command]) -> List<u8> { list.flat_map(command_frame) }

fn command_frame(command: Command) -> List<u8> {
  match command {
    :start(voice, pitch, velocity) => frame(['N', voice, pitch, velocity])
    :release(voice, pitch) => frame(['R', voice, pitch])
    :restrike(voice, pitch, velocity) => frame(['A', voice, pitch, velocity])
  }
}

fn frame(body: [u8]) -> List<u8> { concat([[u8(body.size)], body]) }
