// The protocol's frames, for all of the tests and scripts that are in Stet. They're written out
// from README.md's tables. Import nothing from src/ here, or one slip would change both sides.

pub const heartbeat: List<u8> = [0]

pub fn heartbeats(count: Size) -> List<u8> { List.filled(count, heartbeat).join([]) }

// What a keyboard sends.

pub const keyboard_hello: List<u8> = [1, 'K']

pub fn press(key: u8, part: u8 = 0, velocity: u8 = 100) -> List<u8> {
  [4, 'N', part, key, velocity]
}

pub fn lift(key: u8, part: u8 = 0) -> List<u8> { [3, 'R', part, key] }

pub fn tap(key: u8, part: u8 = 0) -> List<u8> { press(key, part) + lift(key, part) }

pub fn pedal(position: u8, part: u8 = 0) -> List<u8> { [3, 'P', part, position] }

pub fn transpose(shift: u8, part: u8 = 0) -> List<u8> { [3, 'T', part, shift] }

// Strikes as many keys as a keyboard may hold: 0 to 127 on part 0, and then on part 1.
pub const press_256_keys: List<u8> =
  List.filled_by(256, n => press(u8(n % 128), u8(n / 128))).join([])

// What a box sends.

pub const all_parts: u16 = 0xffff

pub fn b_hello(
  voices: u8,
  parts: u16 = all_parts,
  low: u8 = 0,
  high: u8 = 127,
  step_ms: u8 = 0,
) -> List<u8> {
  [7, 'B', u8(parts >> 8), u8(parts & 0xff), low, high, voices, step_ms]
}

pub fn v_hello(roles: [List<u8>], step_ms: u8 = 0) -> List<u8> {
  fields = roles.join([])
  concat([[u8(2 + fields.size), 'V', step_ms], fields])
}

// One voice's fields in a `V`.
pub fn role(job: u8, low: u8 = 0, high: u8 = 127, parts: u16 = 1) -> List<u8> {
  [job, u8(parts >> 8), u8(parts & 0xff), low, high]
}

pub const melody: u8 = 0
pub const bass: u8 = 1
pub const harmony: u8 = 2
pub const arpeggio: u8 = 3

// What the hub sends.

pub const welcome: List<u8> = [1, 'W']

pub fn on(voice: u8, pitch: u8, velocity: u8 = 100) -> List<u8> { [4, 'N', voice, pitch, velocity] }

pub fn off(voice: u8, pitch: u8) -> List<u8> { [3, 'R', voice, pitch] }

pub fn again(voice: u8, pitch: u8, velocity: u8 = 100) -> List<u8> {
  [4, 'A', voice, pitch, velocity]
}

pub const bad_frame: List<u8> = [2, 'X', 1]
pub const full: List<u8> = [2, 'X', 2]
pub const silent: List<u8> = [2, 'X', 3]
pub const shutdown: List<u8> = [2, 'X', 4]
pub const too_many_notes: List<u8> = [2, 'X', 5]
