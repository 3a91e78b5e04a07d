// What the tests in scenes/ share. Each of those is a scene, which runs the real main on a
// simulated network and clock. Only this file can reach main.
import server/scenarios { write_bytes }
import /test/frames { keyboard_hello, welcome }

pub fn with_server(scenario: fn()) {
  scenarios.run(main, settings: ["--listen", "127.0.0.1:8090"], scenario)
}

// Runs a scenario in which a box, Ann and Bob have joined.
pub fn with_duet(hello: [u8], scenario: fn()) {
  with_server(() => {
    expect send("box", hello) == welcome
    for player in ["ann", "bob"] { expect send(player, keyboard_hello) == welcome }
    scenario()
  })
}

// Sends bytes on the named connection, which stays open, and returns what arrives soon after, apart
// from heartbeats.
pub fn send(connection: Str, bytes: [u8]) -> List<u8> {
  frames_of(write_bytes(connection, bytes, 20ms).bytes()).join([])
}

pub fn receive(connection: Str) -> List<u8> { send(connection, []) }

// Sends a keyboard's frames, which get no reply, and returns what the box gets.
pub fn play(player: Str, bytes: [u8]) -> List<u8> {
  expect send(player, bytes).is_empty()
  receive("box")
}

// Splits what the hub sent into frames, and leaves out the heartbeats.
pub fn frames_of(bytes: [u8]) -> List<List<u8>> {
  var frames = List<List<u8>>(), at = 0
  while at < bytes.size {
    end = at + 1 + bytes[at]
    if bytes[at] > 0 { frames.push(bytes[at..end]) }
    at = end
  }

  frames
}

// Returns the pitches that are sounding after a box has obeyed these frames, each of which has to
// make sense where it comes.
pub fn sounding_after(bytes: [u8], voice_count: Int) -> List<u8> {
  var voices: List<u8?> = List.filled(voice_count, none)
  for frame in frames_of(bytes) {
    [_, kind, voice, pitch, ..] = frame else panic("this frame isn't about a note")
    expect voices[voice] == if kind == 'N' { none } else { pitch }
    voices[voice] = if kind == 'R' { none } else { pitch }
  }

  voices.filter_map(pitch => pitch).sorted()
}
