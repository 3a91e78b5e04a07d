// These tests run the real main on a simulated network and clock.
import codec
import tasks
import server/scenarios { checkpoint, close, send_sigterm, wait, write_bytes }
import ../test/frames {
  again, arpeggio, b_hello, bad_frame, bass, full, harmony, heartbeat, heartbeats, keyboard_hello,
  lift, melody, off, on, pedal, press, press_256_keys, role, shutdown, silent, tap, too_many_notes,
  transpose, v_hello, welcome,
}

with scenarios

fn with_server(scenario: fn()) {
  scenarios.run(main, settings: ["--listen", "127.0.0.1:8090"], scenario)
}

// Splits what the hub sent into frames, and leaves out the heartbeats.
fn frames_of(bytes: [u8]) -> List<List<u8>> {
  var frames = List<List<u8>>(), at = 0
  while at < bytes.size {
    end = at + 1 + bytes[at]
    if bytes[at] > 0 { frames.push(bytes[at..end]) }
    at = end
  }

  frames
}

// Sends bytes on the named connection, which stays open, and returns what arrives soon after, apart
// from heartbeats.
fn send(connection: Str, bytes: [u8]) -> List<u8> {
  frames_of(write_bytes(connection, bytes, 20ms).bytes()).join([])
}

fn receive(connection: Str) -> List<u8> { send(connection, []) }

test "a keyboard is welcomed, even if its frame arrives in pieces" {
  with_server(() => {
    expect send("ann", [1]).is_empty()
    expect send("ann", ['K']) == welcome
  })
}

test "a bad first frame ends the connection" {
  with_server(() => {
    reply = write_bytes("ann", each("\0", "\x01?", "\x02K!", "hello\n"), 1s)
    expect reply.bytes() == bad_frame
    expect reply.is_closed()
  })
}

test "a number that's out of range, or a second hello, ends a keyboard's connection" {
  with_server(() => {
    expect send("ann", keyboard_hello + press(127, 15, 127) + lift(127, 15)) == welcome
    bad = each(
      press(128),
      press(60, 16),
      press(60, 0, 128),
      lift(128),
      lift(60, 16),
      pedal(2),
      pedal(1, 16),
      keyboard_hello,
    )
    expect send("ann", bad) == bad_frame
  })
}

test "a keyboard that holds too many notes is told so" {
  with_server(() => {
    expect send("ann", keyboard_hello + press_256_keys) == welcome
    expect send("ann", press(60, part: 2)) == too_many_notes
  })
}

test "heartbeats keep a keyboard connected, and five seconds of silence end it" {
  with_server(() => {
    expect send("ann", keyboard_hello) == welcome
    for _ in 0..3 {
      wait(4s)
      expect send("ann", heartbeat).is_empty()
    }

    wait(5s)
    expect receive("ann") == silent
  })
}

test "a client has five seconds to begin its first frame, and five to finish it" {
  with_server(() => {
    expect send("ann", each("", "\x07B")).is_empty()
    wait(4500ms)
    expect receive("ann").is_empty()
    wait(500ms)
    expect receive("ann") == silent
  })
}

test "a first frame that's begun late may be finished after the first five seconds" {
  with_server(() => {
    expect receive("ann").is_empty()
    wait(4500ms)
    expect send("ann", [1]).is_empty()
    wait(4500ms)
    expect send("ann", ['K']) == welcome
  })
}

test "a keyboard that takes over five seconds on one frame loses its notes" {
  with_server(() => {
    _ = send("box", b_hello(1))
    _ = send("ann", keyboard_hello + press(60))
    for byte in press(64)[..3] {
      _ = send("ann", [byte])
      wait(2s)
    }

    expect receive("box") == on(0, 60) + off(0, 60)
  })
}

test "a keyboard stays connected though each of its packets ends in mid-frame" {
  with_server(() => {
    _ = send("box", b_hello(1))
    frame = lift(64)
    _ = send("ann", keyboard_hello + press(60) + frame[..2])
    for _ in 0..8 {
      wait(2s)
      expect send("ann", frame[2..] + frame[..2]).is_empty()
    }

    expect receive("box") == on(0, 60)
  })
}

test "of keyboards that join at once, only 32 get a seat, and one that leaves frees its seat" {
  with_server(() => {
    replies = tasks.map_index(34, i => send("player-{i}", keyboard_hello))
    expect replies.count(reply => reply == welcome) == 32
    expect replies.count(reply => reply == full) == 2

    close("player-{replies.find(welcome) else panic("nobody was welcomed")}")
    wait(100ms)
    expect send("late", keyboard_hello) == welcome
  })
}

test "a shutdown says goodbye, and doesn't wait for an idle keyboard" {
  with_server(() => {
    expect send("ann", keyboard_hello) == welcome
    since = checkpoint()
    send_sigterm()
    expect since.exit_codes() == [0]
    expect checkpoint().at - since.at < 1000
    expect receive("ann") == shutdown
  })
}

test "each box gets its own parts, in its own range" {
  with_server(() => {
    expect send("lead", b_hello(2, parts: 0x0001, low: 60, high: 83)) == welcome
    expect send("bass", b_hello(1, parts: 0x0200, low: 36, high: 47)) == welcome
    expect send("ann", keyboard_hello + press(50, velocity: 7) + press(55, part: 9)) == welcome
    expect receive("lead") == on(0, 62, velocity: 7)
    expect receive("bass") == on(0, 43)

    _ = send("ann", lift(50) + press(55, part: 9, velocity: 0))
    expect receive("lead") == off(0, 62)
    expect receive("bass") == off(0, 43)
  })
}

test "a box that joins late starts with the notes that are held" {
  with_server(() => {
    _ = send("ann", keyboard_hello + press(60) + press(64) + press(67) + press(72) + lift(72))
    expect send("box", b_hello(2)) == welcome + on(0, 67) + on(1, 60)
  })
}

test "the pedal holds a note until it's lifted" {
  with_server(() => {
    _ = send("box", b_hello(2))
    _ = send("ann", keyboard_hello + pedal(1) + press(60) + lift(60))
    expect receive("box") == on(0, 60)
    _ = send("ann", pedal(0))
    expect receive("box") == off(0, 60)
  })
}

test "a pitch that's struck while it sounds gets a new attack, and no gap" {
  with_server(() => {
    _ = send("box", b_hello(2))
    _ = send("ann", keyboard_hello + press(60) + press(67))
    _ = send("bob", keyboard_hello + press(60, velocity: 30) + lift(60))
    expect receive("box") == on(0, 60) + on(1, 67) + again(0, 60, velocity: 30)
  })
}

test "a box that asks gets an arpeggio, at its own pace, until the chord ends" {
  with_server(() => {
    _ = send("ann", keyboard_hello + press(60) + press(64) + press(67))
    expect send("box", b_hello(2, step_ms: 250)) == welcome + on(0, 67) + on(1, 60)
    wait(900ms)
    cycle = off(1, 60) + on(1, 64) + off(1, 64) + on(1, 60)
    expect receive("box") == cycle + cycle

    close("ann")
    wait(1s)
    expect receive("box") == off(0, 67) + off(1, 60)
  })
}

test "a burst of very short notes is played in full" {
  with_server(() => {
    _ = send("box", b_hello(1))
    _ = send("ann", keyboard_hello + List.filled(500, tap(60)).join([]))
    expect receive("box") == List.filled(500, on(0, 60) + off(0, 60)).join([])
  })
}

test "a bad subscription is refused, and so is anything but a heartbeat after a good one" {
  with_server(() => {
    bad = each(b_hello(0), b_hello(1, low: 61, high: 60), b_hello(1, high: 128))
    expect send("bad", bad) == bad_frame
    expect send("box", b_hello(1) + heartbeat + heartbeat) == welcome
    _ = send("ann", keyboard_hello + press(60))
    expect send("box", []) == on(0, 60)
    expect send("box", press(60)) == off(0, 60) + bad_frame
  })
}

type Exit = closes | closes_mid_frame | goes_silent | stalls_mid_frame | sends_garbage

test "a player's notes are released however they leave, and nobody else's are" {
  with_server(() => {
    _ = send("box", b_hello(3))
    _ = send("ann", keyboard_hello + pedal(1) + press(60) + lift(60) + press(64))
    _ = send("bob", keyboard_hello + press(64) + press(67))
    _ = receive("box")

    exit = each(Exit.all)
    if exit is :closes_mid_frame | :stalls_mid_frame { _ = send("ann", [4, 'N']) }
    if exit is :sends_garbage { _ = send("ann", [200]) }
    if exit is :closes | :closes_mid_frame { close("ann") }
    if exit is :goes_silent | :stalls_mid_frame {
      wait(3s)
      _ = send("bob", heartbeat)
      wait(2s)
    }

    expect receive("box") == off(0, 60)
  })
}

test "a keyboard that takes a freed seat can't release anybody else's note" {
  with_server(() => {
    _ = send("box", b_hello(2))
    _ = send("ann", keyboard_hello)
    _ = send("bob", keyboard_hello + press(60))
    close("ann")
    wait(100ms)
    _ = send("cy", keyboard_hello + lift(60))
    close("cy")
    wait(100ms)
    expect receive("box") == on(0, 60)
  })
}

test "a box that only listens stays connected, and gets a heartbeat each second" {
  with_server(() => {
    expect send("box", b_hello(1)) == welcome
    wait(10s)
    expect write_bytes("box", [], 20ms).bytes() == heartbeats(10)
  })
}

test "a shutdown releases a box's notes before it says goodbye" {
  with_server(() => {
    _ = send("ann", keyboard_hello + press(60) + press(64))
    expect send("box", b_hello(2)) == welcome + on(0, 64) + on(1, 60)
    simulate(only: [], () => send_sigterm())
    expect receive("box") == off(0, 64) + off(1, 60) + shutdown
  })
}

// Returns the pitches that are sounding after a box has obeyed these frames, each of which has to
// make sense where it comes.
fn sounding_after(bytes: [u8], voice_count: Int) -> List<u8> {
  var voices: List<u8?> = List.filled(voice_count, none)
  for frame in frames_of(bytes) {
    [_, kind, voice, pitch, ..] = frame else panic("this frame isn't about a note")
    expect voices[voice] == if kind == 'N' { none } else { pitch }
    voices[voice] = if kind == 'R' { none } else { pitch }
  }

  voices.filter_map(pitch => pitch).sorted()
}

test "players who play and leave at once never silence a held pitch, or leave one stuck" {
  with_server(() => {
    _ = send("box", b_hello(2))
    _ = send("holder", keyboard_hello + press(84))
    simulate(only: [], () => tasks.each_index(3, i => {
      own = u8(60 + i)
      _ = send("player-{i}", keyboard_hello + press(84) + pedal(1) + press(own) + lift(own))
      _ = send("player-{i}", pedal(0) + lift(84) + press(own) + press(84))
      close("player-{i}")
    }))

    wait(500ms)
    heard = receive("box")
    expect sounding_after(heard, 2) == [84]
    expect not frames_of(heard).has(off(0, 84))
  })
}

test "a box that stops reading holds nobody up, and then catches up with nothing stuck" {
  set_time_limit(120s)
  with_server(() => {
    _ = send("stalled", b_hello(2))
    _ = send("attentive", b_hello(2, parts: 2))
    flood = List.filled(9000, tap(60)).join([])
    _ = send("ann", keyboard_hello + press(40) + flood + lift(40) + press(72, part: 1))
    expect receive("attentive") == on(0, 72)

    heard = receive("stalled")
    expect frames_of(heard).size < 18_000
    expect sounding_after(heard, 2) == [72]
  })
}

test "a box that reads nothing for five seconds is disconnected, and the jam goes on" {
  set_time_limit(120s)
  with_server(() => {
    _ = send("stalled", b_hello(1))
    _ = send("ann", keyboard_hello + List.filled(9000, tap(60)).join([]))
    wait(7s)
    expect write_bytes("stalled", [], 20ms).is_closed()

    _ = send("bob", keyboard_hello + press(64))
    expect send("fresh", b_hello(1)) == welcome + on(0, 64)
  })
}

test "a band's voices each play their own job, parts and range" {
  with_server(() => {
    hello = codec.from_hex("1656000000013c600200023054010002183b020200007f") else panic("bad hex")
    expect send("box", hello) == welcome
    _ = send("ann", keyboard_hello + press(36, part: 1))
    expect receive("box") == on(2, 36)
    _ = send("ann", press(76, part: 1))
    expect receive("box") == on(1, 76)
    _ = send("ann", press(79, part: 1))
    expect receive("box") == off(1, 76) + on(1, 79)

    _ = send("bob", keyboard_hello + press(55))
    expect receive("box") == on(0, 67)
    _ = send("bob", lift(55))
    expect receive("box") == off(0, 67)
    _ = send("bob", press(36, part: 9))
    expect receive("box") == on(3, 36)

    close("ann")
    wait(100ms)
    expect receive("box") == off(1, 79) + off(2, 36)
    send_sigterm()
    expect receive("box") == off(3, 36) + shutdown
  })
}

test "a band that joins late starts with the notes that a pedal holds" {
  with_server(() => {
    chord: List<u8> = [40, 60, 67, 79]
    _ = send("ann", keyboard_hello + pedal(1) + chord.flat_map(pitch => press(pitch)))
    _ = send("ann", chord.flat_map(pitch => lift(pitch)))
    hello = v_hello([role(melody, 72, 96), role(harmony, 48, 96), role(bass, 24, 47)])
    expect send("box", hello) == welcome + on(0, 79) + on(1, 67) + on(2, 40)
    _ = send("ann", pedal(0))
    expect receive("box") == off(0, 79) + off(1, 67) + off(2, 40)
  })
}

test "a band may have 1 to 16 voices, and its frame may arrive in pieces" {
  with_server(() => {
    hello = v_hello(List.filled(each(1..=16), role(harmony)))
    for piece in [hello[..1], hello[1..2]] { expect send("box", piece).is_empty() }
    expect send("box", hello[2..]) == welcome
  })
}

test "a bad lineup is refused" {
  with_server(() => {
    bad = each(
      v_hello([]),
      v_hello(List.filled(17, role(harmony))),
      v_hello([role(melody), [bass, 0, 1, 0]]),
      v_hello([role(4)]),
      v_hello([role(melody, 61, 60)]),
      v_hello([role(melody, 0, 128)]),
      v_hello([role(arpeggio), role(arpeggio)], step_ms: 50),
      v_hello([role(arpeggio)]),
      v_hello([role(melody)], step_ms: 50),
    )
    reply = write_bytes("box", bad, 1s)
    expect reply.bytes() == bad_frame
    expect reply.is_closed()
  })
}

test "a long first frame is refused as soon as it can't be a lineup" {
  with_server(() => {
    expect send("box", each("\x08", "\x57", "\x0cB")) == bad_frame
  })
}

test "a keyboard that sends a lineup, or just its size, loses its notes at once" {
  with_server(() => {
    _ = send("box", b_hello(1))
    _ = send("ann", keyboard_hello + press(60))
    bad = each(v_hello([role(melody)]), v_hello([role(melody), role(bass)]), [12])
    expect send("ann", bad) == bad_frame
    expect receive("box") == on(0, 60) + off(0, 60)
  })
}

test "a band is released before it's refused for sending anything but a heartbeat" {
  with_server(() => {
    hello = v_hello([role(melody)])
    _ = send("ann", keyboard_hello + press(60))
    expect send("box", hello + heartbeat) == welcome + on(0, 60)
    expect send("box", hello) == off(0, 60) + bad_frame
  })
}

test "players who play and leave at once never silence a band's held note, or leave one stuck" {
  with_server(() => {
    _ = send("box", v_hello([role(melody), role(harmony), role(bass)]))
    _ = send("holder", keyboard_hello + press(84))
    simulate(only: [], () => tasks.each_index(3, i => {
      own = u8(60 + i)
      _ = send("player-{i}", keyboard_hello + press(84) + pedal(1) + press(own) + lift(own))
      _ = send("player-{i}", pedal(0) + lift(84) + press(own) + press(84))
      close("player-{i}")
    }))

    wait(500ms)
    heard = receive("box")
    expect sounding_after(heard, 3) == [84]
    expect not frames_of(heard).has(off(0, 84))
  })
}

// Sends a keyboard's frames, which get no reply, and returns what the box gets.
fn play(player: Str, bytes: [u8]) -> List<u8> {
  expect send(player, bytes).is_empty()
  receive("box")
}

// Runs a scenario in which a box, Ann and Bob have joined.
fn with_duet(hello: [u8], scenario: fn()) {
  with_server(() => {
    expect send("box", hello) == welcome
    for player in ["ann", "bob"] { expect send(player, keyboard_hello) == welcome }
    scenario()
  })
}

test "a keyboard transposes up, down and back" {
  with_duet(b_hello(3), () => {
    expect play("ann", codec.from_hex("03540042") else panic("bad hex")).is_empty()
    expect receive("bob").is_empty()
    expect play("ann", press(60)) == on(0, 62)
    expect play("ann", lift(60)) == off(0, 62)
    expect play("ann", transpose(59) + press(60)) == on(0, 55)
    expect play("ann", press(60, velocity: 0)) == off(0, 55)
    expect play("ann", transpose(64) + press(60)) == on(0, 60)
  })
}

test "a shift is for one player and one part, and ends with the connection" {
  with_duet(b_hello(3), () => {
    expect play("ann", transpose(66) + press(60, part: 1)) == on(0, 60)
    expect play("bob", press(64)) == on(1, 64)
    close("ann")
    wait(100ms)
    expect receive("box") == off(0, 60)
    expect send("ann-again", keyboard_hello) == welcome
    expect play("ann-again", press(60)) == on(0, 60)
  })
}

test "each part keeps its own shift" {
  with_duet(b_hello(3), () => {
    expect play("ann", transpose(66) + transpose(52, part: 15)).is_empty()
    expect play("ann", press(60) + press(60, part: 15)) == on(0, 62) + on(1, 48)
  })
}

test "two players share a voice when a shift brings them to one pitch" {
  with_duet(b_hello(3), () => {
    expect play("ann", transpose(66) + press(60)) == on(0, 62)
    expect play("bob", press(62)) == again(0, 62)
    expect play("ann", lift(60)).is_empty()
    expect play("bob", lift(62)) == off(0, 62)
  })
}

test "the melody goes by the shifted pitch" {
  with_duet(b_hello(1, low: 60, high: 71), () => {
    expect play("ann", transpose(71) + press(66)) == on(0, 61)
    expect play("bob", press(70)).is_empty()
    expect play("ann", lift(66)) == off(0, 61) + on(0, 70)
  })
}

test "a shift takes a key across a band's split" {
  with_duet(v_hello([role(melody, 72, 96), role(harmony, 48, 96), role(bass, 24, 47)]), () => {
    expect play("ann", transpose(40) + press(60)) == on(2, 36)
    expect play("bob", transpose(76) + press(64)) == on(0, 76)
  })
}

test "a box that joins late gets the shifted pitch that a pedal holds" {
  with_server(() => {
    expect send("ann", keyboard_hello + transpose(63) + pedal(1) + press(60) + lift(60)) == welcome
    expect send("box", b_hello(3)) == welcome + on(0, 59)
    expect play("ann", pedal(0)) == off(0, 59)
  })
}

test "a strike that lands off either end of the scale plays nothing, and isn't an error" {
  with_duet(b_hello(3), () => {
    expect play("ann", transpose(112) + press(79)) == on(0, 127)
    expect play("ann", press(80) + lift(80)).is_empty()
    expect play("ann", lift(79)) == off(0, 127)
    expect play("bob", transpose(16) + press(47)).is_empty()
    expect play("bob", press(48)) == on(0, 0)
  })
}

test "a bad `T` ends a keyboard's connection" {
  with_server(() => {
    expect send("ann", keyboard_hello) == welcome
    bad = each(
      transpose(15),
      transpose(113),
      transpose(64, part: 16),
      [2, 'T', 0],
      [4, 'T', 0, 64, 0],
    )
    reply = write_bytes("ann", bad, 1s)
    expect reply.bytes() == bad_frame
    expect reply.is_closed()
  })
}

test "only a keyboard may send `T`" {
  with_server(() => {
    hello: List<u8> = each([], b_hello(3), v_hello([role(melody)]))
    if not hello.is_empty() { expect send("other", hello) == welcome }
    reply = write_bytes("other", transpose(64), 1s)
    expect reply.bytes() == bad_frame
    expect reply.is_closed()
  })
}

test "a note that's held through a `T` keeps its pitch, and its key releases it" {
  with_duet(b_hello(3), () => {
    expect play("ann", press(100)) == on(0, 100)
    expect play("ann", transpose(each(16, 66, 112))).is_empty()
    expect play("ann", lift(100)) == off(0, 100)
  })
}

test "players who transpose at once each get their own shift, and leave nothing stuck" {
  with_server(() => {
    _ = send("box", b_hello(8))
    _ = send("holder", keyboard_hello + press(60))
    simulate(only: [], () => tasks.each_index(3, i => {
      _ = send("player-{i}", keyboard_hello + transpose(62) + press(62) + transpose(u8(65 + i)))
      _ = send("player-{i}", press(70) + transpose(16) + lift(62))
    }))

    wait(500ms)
    heard = receive("box")
    expect sounding_after(heard, 8) == [60, 71, 72, 73]
    expect not frames_of(heard).has(off(0, 60))
    releases = ["player-0", "player-1", "player-2"].flat_map(player => play(player, lift(70)))
    expect sounding_after(heard + releases, 8) == [60]
  })
}

test "a long pedal loses its oldest notes, and its player plays on" {
  with_duet(b_hello(100, parts: 1), () => {
    parts: List<u8> = [0, 1, 2, 3]
    run = List.filled_by(64, i => parts.flat_map(part => tap(u8(36 + i), part))).join([])
    chord = List.filled_by(64, i => on(u8(i), u8(36 + i))).join([])
    expect play("ann", parts.flat_map(part => pedal(1, part)) + run) == chord

    expect play("ann", tap(99)) == again(63, 99)
    expect play("ann", transpose(112, part: 6) + press(80, part: 6)).is_empty()
    expect play("ann", press(100)) == off(0, 36) + on(0, 100)
    expect play("ann", parts[1..].flat_map(part => press(100, part))).is_empty()
    expect play("ann", press(101, part: 5)) == off(1, 37)

    rest = List.filled_by(62, i => off(u8(2 + i), u8(38 + i))).join([])
    expect play("ann", parts.flat_map(part => pedal(0, part))) == rest
    expect play("ann", lift(100)) == off(0, 100)
  })
}

test "a keyboard is only dropped when its 256 keys are down, and nobody else's note makes room" {
  with_duet(b_hello(3, parts: 0b100), () => {
    expect play("bob", pedal(1, part: 2) + tap(40, part: 2)) == on(0, 40)
    expect play("ann", pedal(1) + pedal(1, part: 1) + press_256_keys + lift(5, part: 1)).is_empty()
    expect play("ann", press(60, part: 2)) == on(1, 60)
    expect send("ann", press(64, part: 2)) == too_many_notes
    expect receive("box") == off(1, 60)
    expect play("bob", pedal(0, part: 2)) == off(0, 40)
  })
}
