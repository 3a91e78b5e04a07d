// The binary protocol. A frame is one byte that gives its body's size, and then the body. A body is
// a letter and its fields, or is empty for a heartbeat.
import ./jam { Gesture }
import ./music { Part, Pitch, Velocity }
import ./subscription { PitchRange, Subscription }
import ./voices { Command, VoiceCount }

pub const max_body_size = 7

// What a client sends.
pub type Request = heartbeat | keyboard | box(Subscription) | play(Gesture)

// Why the hub ends a connection.
pub table Goodbye | code: u8 {
  bad_frame       | 1
  full            | 2
  silent          | 3
  shutdown        | 4
  too_many_notes  | 5
}

// Whether this body is a way to send the request, by the table in README.md.
pub spec fn spells(body: [u8], request: Request) -> Bool {
  match request {
    :heartbeat => body.is_empty()
    :keyboard => body == ['K']
    :box(wanted) => body is ['B', parts_high, parts_low, low, high, voices, step]
      and wanted.parts == 256 * Int(parts_high) + parts_low
      and wanted.range.low == low
      and wanted.range.high == high
      and wanted.voices == voices
      and wanted.arpeggio_step == if step == 0 { none } else { Duration.from_ms(step) }
    :play(:start(part, pitch, velocity)) => body == ['N', part, pitch, velocity]
    :play(:release(part, pitch)) => body == ['R', part, pitch] or body == ['N', part, pitch, 0]
    :play(:pedal_down(part)) => body == ['P', part, 1]
    :play(:pedal_up(part)) => body == ['P', part, 0]
  }
}

// Returns none if the body isn't a request.
pub fn parse_request(body: [u8]) -> Request? {
  // Every request comes out as it was sent, and nothing else is taken for one.
  claim every request: Request { (result == request) == spells(body, request) }
  claim result is none or body.size <= max_body_size
  claim never panics

  match body {
    [] => :heartbeat
    ['K'] => :keyboard
    ['B', parts_high, parts_low, low, high, voices, step] if low <= high => :box(Subscription {
      parts: (u16(parts_high) << 8) | parts_low,
      range: PitchRange { low: try Pitch.of(low), high: try Pitch.of(high) },
      voices: try VoiceCount.of(voices),
      arpeggio_step: if step == 0 { none } else { Duration.from_ms(step) },
    })

    // As in MIDI, a start with a velocity of 0 is a release.
    ['R', part, pitch] | ['N', part, pitch, 0] => {
      :play(:release(try Part.of(part), try Pitch.of(pitch)))
    }
    ['N', part, pitch, velocity] => {
      :play(:start(try Part.of(part), try Pitch.of(pitch), try Velocity.of(velocity)))
    }
    ['P', part, 0] => :play(:pedal_up(try Part.of(part)))
    ['P', part, 1] => :play(:pedal_down(try Part.of(part)))
    else => none
  }
}

pub const heartbeat: List<u8> = frame([])
pub const welcome: List<u8> = frame(['W'])

pub fn goodbye(reason: Goodbye) -> List<u8> { frame(['X', reason.code]) }

// A command's whole frame, by the table in README.md.
spec fn bytes_of(command: Command) -> [u8] {
  match command {
    :start(voice, pitch, velocity) => [4, 'N', voice, pitch, velocity]
    :release(voice, pitch) => [3, 'R', voice, pitch]
    :restrike(voice, pitch, velocity) => [4, 'A', voice, pitch, velocity]
  }
}

pub fn commands(list: [Command]) -> List<u8> {
  claim result == list.flat_map(bytes_of)

  list.flat_map(command_frame)
}

fn command_frame(command: Command) -> List<u8> {
  match command {
    :start(voice, pitch, velocity) => frame(['N', voice, pitch, velocity])
    :release(voice, pitch) => frame(['R', voice, pitch])
    :restrike(voice, pitch, velocity) => frame(['A', voice, pitch, velocity])
  }
}

fn frame(body: [u8]) -> List<u8> { concat([[u8(body.size)], body]) }
