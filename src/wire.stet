// The binary protocol. A frame is one byte that gives its body's size, and then the body. A body is
// a letter and its fields, or is empty for a heartbeat.
import ./b_subscription { BSubscription }
import ./b_voices { BVoiceCount }
import ./command { Command }
import ./jam { Gesture }
import ./music { Part, Pitch, Shift, Velocity }
import ./pitch_range { PitchRange }
import ./v_subscription { VJob, VRole, VSubscription }

// No body is longer than this, apart from that of a `V`.
pub const max_fixed_size = 7

const v_role_size = 5

// Whether a `V` can have a body of this size.
pub fn is_v_size(size: Size) -> Bool {
  2 + v_role_size <= size <= 2 + v_subscription.max_voices * v_role_size
    and (size - 2) % v_role_size == 0
}

// What a client sends.
pub type Request =
  | heartbeat
  | keyboard
  | b_box(BSubscription)
  | v_box(VSubscription)
  | play(Gesture)
  | transpose(part: Part, shift: Shift)

// Why the hub ends a connection.
pub table Goodbye | code: u8 {
  bad_frame       | 1
  full            | 2
  silent          | 3
  shutdown        | 4
  too_many_notes  | 5
}

// Whether this body is a way to send the request, by the table in README.md.
pub spec fn spells(body: [u8], request: Request) -> Bool {
  match request {
    :heartbeat => body.is_empty()
    :keyboard => body == ['K']
    :b_box(wanted) => body is ['B', parts_high, parts_low, low, high, voices, step]
      and wanted.parts == 256 * Int(parts_high) + parts_low
      and wanted.range.low == low
      and wanted.range.high == high
      and wanted.voices == voices
      and wanted.arpeggio_step == if step == 0 { none } else { Duration.from_ms(step) }
    :v_box(wanted) => body is ['V', step, ..]
      and body.size == 2 + 5 * wanted.roles.size
      and wanted.arpeggio_step == (if step == 0 { none } else { Duration.from_ms(step) })
      and every voice, role in wanted.roles {
        spells_v_role(body[2 + 5 * voice..7 + 5 * voice], role)
      }
    :play(:start(part, key, velocity)) => body == ['N', part, key, velocity]
    :play(:release(part, key)) => body == ['R', part, key] or body == ['N', part, key, 0]
    :play(:pedal_down(part)) => body == ['P', part, 1]
    :play(:pedal_up(part)) => body == ['P', part, 0]
    :transpose(part, shift) => body == ['T', part, shift]
  }
}

spec fn spells_v_role(fields: [u8], role: VRole) -> Bool {
  fields is [job, parts_high, parts_low, low, high]
    and (job, role.job) is (0, :melody) | (1, :bass) | (2, :harmony) | (3, :arpeggio)
    and role.parts == 256 * Int(parts_high) + parts_low
    and role.range.low == low
    and role.range.high == high
}

// Returns none if the body isn't a request.
pub fn parse_request(body: [u8]) -> Request? {
  // Every request comes out as it was sent, and nothing else is taken for one.
  claim every request: Request { (result == request) == spells(body, request) }
  claim result is none or body.size <= max_fixed_size or (body[0] == 'V' and is_v_size(body.size))
  claim never panics

  match body {
    [] => :heartbeat
    ['K'] => :keyboard
    ['B', parts_high, parts_low, low, high, voices, step] => :b_box(BSubscription {
      parts: parse_parts(parts_high, parts_low),
      range: try parse_range(low, high),
      voices: try BVoiceCount.of(voices),
      arpeggio_step: parse_step(step),
    })
    ['V', step, ..] if is_v_size(body.size) => :v_box(try parse_v_subscription(step, body[2..]))

    // As in MIDI, a start with a velocity of 0 is a release.
    ['R', part, key] | ['N', part, key, 0] => {
      :play(:release(try Part.of(part), try Pitch.of(key)))
    }
    ['N', part, key, velocity] => {
      :play(:start(try Part.of(part), try Pitch.of(key), try Velocity.of(velocity)))
    }
    ['P', part, 0] => :play(:pedal_up(try Part.of(part)))
    ['P', part, 1] => :play(:pedal_down(try Part.of(part)))
    ['T', part, shift] => :transpose(try Part.of(part), try Shift.of(shift))
    else => none
  }
}

fn parse_v_subscription(step: u8, fields: [u8]) -> VSubscription? {
  var roles = List<VRole>()
  for voice in 0..fields.size / v_role_size {
    roles.push(try parse_v_role(fields[v_role_size * voice..v_role_size * (voice + 1)]))
  }

  arpeggio_step = parse_step(step)
  if v_subscription.is_valid(roles, arpeggio_step) {
    VSubscription { roles, arpeggio_step }
  } else {
    none
  }
}

fn parse_v_role(fields: [u8]) -> VRole? {
  [job, parts_high, parts_low, low, high] = fields else return none
  VRole {
    job: try job_of(job),
    parts: parse_parts(parts_high, parts_low),
    range: try parse_range(low, high),
  }
}

fn parse_parts(high_byte: u8, low_byte: u8) -> u16 { (u16(high_byte) << 8) | low_byte }

fn parse_range(low: u8, high: u8) -> PitchRange? {
  if low > high { return none }
  PitchRange { low: try Pitch.of(low), high: try Pitch.of(high) }
}

// Returns none if the box wants no arpeggios.
fn parse_step(ms: u8) -> Duration? {
  if ms == 0 { none } else { Duration.from_ms(ms) }
}

table job_of(code: u8) -> VJob? {
  0    => :melody
  1    => :bass
  2    => :harmony
  3    => :arpeggio
  else => none
}

pub const heartbeat: List<u8> = frame([])
pub const welcome: List<u8> = frame(['W'])

pub fn goodbye(reason: Goodbye) -> List<u8> { frame(['X', reason.code]) }

// A command's whole frame, by the table in README.md.
spec fn bytes_of(command: Command) -> [u8] {
  match command {
    :start(voice, pitch, velocity) => [4, 'N', voice, pitch, velocity]
    :release(voice, pitch) => [3, 'R', voice, pitch]
    :restrike(voice, pitch, velocity) => [4, 'A', voice, pitch, velocity]
  }
}

pub fn commands(list: [Command]) -> List<u8> {
  claim result == list.flat_map(bytes_of)

  list.flat_map(command_frame)
}

fn command_frame(command: Command) -> List<u8> {
  match command {
    :start(voice, pitch, velocity) => frame(['N', voice, pitch, velocity])
    :release(voice, pitch) => frame(['R', voice, pitch])
    :restrike(voice, pitch, velocity) => frame(['A', voice, pitch, velocity])
  }
}

fn frame(body: [u8]) -> List<u8> { concat([[u8(body.size)], body]) }
