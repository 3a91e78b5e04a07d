// What each kind of box gets as keys are struck and released, and as pedals move.
import codec
import server/scenarios { close, send_sigterm, wait, write_bytes }
import /src/main { play, receive, send, with_duet, with_server }
import /test/frames {
  again, b_hello, bass, harmony, heartbeats, keyboard_hello, lift, melody, off, on, pedal, press,
  role, shutdown, tap, v_hello, welcome,
}

with scenarios

test "each box gets its own parts, in its own range" {
  with_server(() => {
    expect send("lead", b_hello(2, parts: 0x0001, low: 60, high: 83)) == welcome
    expect send("bass", b_hello(1, parts: 0x0200, low: 36, high: 47)) == welcome
    expect send("ann", keyboard_hello + press(50, velocity: 7) + press(55, part: 9)) == welcome
    expect receive("lead") == on(0, 62, velocity: 7)
    expect receive("bass") == on(0, 43)

    _ = send("ann", lift(50) + press(55, part: 9, velocity: 0))
    expect receive("lead") == off(0, 62)
    expect receive("bass") == off(0, 43)
  })
}

test "a box that joins late starts with the notes that are held" {
  with_server(() => {
    _ = send("ann", keyboard_hello + press(60) + press(64) + press(67) + press(72) + lift(72))
    expect send("box", b_hello(2)) == welcome + on(0, 67) + on(1, 60)
  })
}

test "the pedal holds a note until it's lifted" {
  with_server(() => {
    _ = send("box", b_hello(2))
    _ = send("ann", keyboard_hello + pedal(1) + press(60) + lift(60))
    expect receive("box") == on(0, 60)
    _ = send("ann", pedal(0))
    expect receive("box") == off(0, 60)
  })
}

test "a pitch that's struck while it sounds gets a new attack, and no gap" {
  with_server(() => {
    _ = send("box", b_hello(2))
    _ = send("ann", keyboard_hello + press(60) + press(67))
    _ = send("bob", keyboard_hello + press(60, velocity: 30) + lift(60))
    expect receive("box") == on(0, 60) + on(1, 67) + again(0, 60, velocity: 30)
  })
}

test "a box that asks gets an arpeggio, at its own pace, until the chord ends" {
  with_server(() => {
    _ = send("ann", keyboard_hello + press(60) + press(64) + press(67))
    expect send("box", b_hello(2, step_ms: 250)) == welcome + on(0, 67) + on(1, 60)
    wait(900ms)
    cycle = off(1, 60) + on(1, 64) + off(1, 64) + on(1, 60)
    expect receive("box") == cycle + cycle

    close("ann")
    wait(1s)
    expect receive("box") == off(0, 67) + off(1, 60)
  })
}

test "a burst of very short notes is played in full" {
  with_server(() => {
    _ = send("box", b_hello(1))
    _ = send("ann", keyboard_hello + List.filled(500, tap(60)).join([]))
    expect receive("box") == List.filled(500, on(0, 60) + off(0, 60)).join([])
  })
}

test "a `V` box's voices each play their own job, parts and range" {
  with_server(() => {
    hello = codec.from_hex("1656000000013c600200023054010002183b020200007f") else panic("bad hex")
    expect send("box", hello) == welcome
    _ = send("ann", keyboard_hello + press(36, part: 1))
    expect receive("box") == on(2, 36)
    _ = send("ann", press(76, part: 1))
    expect receive("box") == on(1, 76)
    _ = send("ann", press(79, part: 1))
    expect receive("box") == off(1, 76) + on(1, 79)

    _ = send("bob", keyboard_hello + press(55))
    expect receive("box") == on(0, 67)
    _ = send("bob", lift(55))
    expect receive("box") == off(0, 67)
    _ = send("bob", press(36, part: 9))
    expect receive("box") == on(3, 36)

    close("ann")
    wait(100ms)
    expect receive("box") == off(1, 79) + off(2, 36)
    send_sigterm()
    expect receive("box") == off(3, 36) + shutdown
  })
}

test "a `V` box that joins late starts with the notes that a pedal holds" {
  with_server(() => {
    chord: List<u8> = [40, 60, 67, 79]
    _ = send("ann", keyboard_hello + pedal(1) + chord.flat_map(pitch => press(pitch)))
    _ = send("ann", chord.flat_map(pitch => lift(pitch)))
    hello = v_hello([role(melody, 72, 96), role(harmony, 48, 96), role(bass, 24, 47)])
    expect send("box", hello) == welcome + on(0, 79) + on(1, 67) + on(2, 40)
    _ = send("ann", pedal(0))
    expect receive("box") == off(0, 79) + off(1, 67) + off(2, 40)
  })
}

test "a narrow range leaves out what no octave fits, and a note comes back as loud as it was" {
  with_duet(b_hello(1, parts: 1, low: 60, high: 67), () => {
    expect play("ann", press(48, velocity: 20)) == on(0, 60, velocity: 20)
    expect play("ann", press(81)).is_empty()
    expect play("bob", press(76, velocity: 90)) == off(0, 60) + on(0, 64, velocity: 90)
    expect play("bob", lift(76)) == off(0, 64) + on(0, 60, velocity: 20)
  })
}

test "a box with no parts gets only heartbeats, and then a goodbye" {
  with_server(() => {
    expect send("b", b_hello(3, parts: 0)) == welcome
    expect send("v", v_hello([role(melody, parts: 0)])) == welcome
    expect send("ann", keyboard_hello + press(60)) == welcome
    wait(2s)
    for box in ["b", "v"] { expect write_bytes(box, [], 20ms).bytes() == heartbeats(2) }
    send_sigterm()
    for box in ["b", "v"] { expect receive(box) == shutdown }
  })
}
