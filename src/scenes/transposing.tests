// What a `T` does.
import codec
import tasks
import server/scenarios { close, wait }
import /src/main { frames_of, play, receive, send, sounding_after, with_duet, with_server }
import /test/frames {
  again, b_hello, bass, harmony, keyboard_hello, lift, melody, off, on, pedal, press, role,
  transpose, v_hello, welcome,
}

with scenarios

test "a keyboard transposes up, down and back" {
  with_duet(b_hello(3), () => {
    expect play("ann", codec.from_hex("03540042") else panic("bad hex")).is_empty()
    expect receive("bob").is_empty()
    expect play("ann", press(60)) == on(0, 62)
    expect play("ann", lift(60)) == off(0, 62)
    expect play("ann", transpose(59) + press(60)) == on(0, 55)
    expect play("ann", press(60, velocity: 0)) == off(0, 55)
    expect play("ann", transpose(64) + press(60)) == on(0, 60)
  })
}

test "a shift is for one player and one part, and ends with the connection" {
  with_duet(b_hello(3), () => {
    expect play("ann", transpose(66) + press(60, part: 1)) == on(0, 60)
    expect play("bob", press(64)) == on(1, 64)
    close("ann")
    wait(100ms)
    expect receive("box") == off(0, 60)
    expect send("ann-again", keyboard_hello) == welcome
    expect play("ann-again", press(60)) == on(0, 60)
  })
}

test "each part keeps its own shift" {
  with_duet(b_hello(3), () => {
    expect play("ann", transpose(66) + transpose(52, part: 15)).is_empty()
    expect play("ann", press(60) + press(60, part: 15)) == on(0, 62) + on(1, 48)
  })
}

test "a note that's held through a `T` keeps its pitch, and its key releases it" {
  with_duet(b_hello(3), () => {
    expect play("ann", press(100)) == on(0, 100)
    expect play("ann", transpose(each(16, 66, 112))).is_empty()
    expect play("ann", lift(100)) == off(0, 100)
  })
}

test "a key that's struck under three shifts leaves the pedal only the note that it released" {
  with_duet(b_hello(3, parts: 1), () => {
    expect play("ann", pedal(1) + press(60)) == on(0, 60)
    expect play("ann", transpose(66) + press(60)) == off(0, 60) + on(0, 62)
    expect play("ann", lift(60) + transpose(76) + press(60)) == on(1, 72)
    expect play("ann", pedal(0)) == off(0, 62)
    expect play("ann", lift(60)) == off(1, 72)
  })
}

test "a strike that lands off either end of the scale plays nothing, and isn't an error" {
  with_duet(b_hello(3), () => {
    expect play("ann", transpose(112) + press(79)) == on(0, 127)
    expect play("ann", press(80) + lift(80)).is_empty()
    expect play("ann", lift(79)) == off(0, 127)
    expect play("bob", transpose(16) + press(47)).is_empty()
    expect play("bob", press(48)) == on(0, 0)
  })
}

test "two players share a voice when a shift brings them to one pitch" {
  with_duet(b_hello(3), () => {
    expect play("ann", transpose(66) + press(60)) == on(0, 62)
    expect play("bob", press(62)) == again(0, 62)
    expect play("ann", lift(60)).is_empty()
    expect play("bob", lift(62)) == off(0, 62)
  })
}

test "the melody goes by the shifted pitch" {
  with_duet(b_hello(1, low: 60, high: 71), () => {
    expect play("ann", transpose(71) + press(66)) == on(0, 61)
    expect play("bob", press(70)).is_empty()
    expect play("ann", lift(66)) == off(0, 61) + on(0, 70)
  })
}

test "a shift takes a key across a `V` box's split" {
  with_duet(v_hello([role(melody, 72, 96), role(harmony, 48, 96), role(bass, 24, 47)]), () => {
    expect play("ann", transpose(40) + press(60)) == on(2, 36)
    expect play("bob", transpose(76) + press(64)) == on(0, 76)
  })
}

test "a box that joins late gets the shifted pitch that a pedal holds" {
  with_server(() => {
    expect send("ann", keyboard_hello + transpose(63) + pedal(1) + press(60) + lift(60)) == welcome
    expect send("box", b_hello(3)) == welcome + on(0, 59)
    expect play("ann", pedal(0)) == off(0, 59)
  })
}

test "players who transpose at once each get their own shift, and leave nothing stuck" {
  with_server(() => {
    _ = send("box", b_hello(8))
    _ = send("holder", keyboard_hello + press(60))
    simulate(only: [], () => tasks.each_index(3, i => {
      _ = send("player-{i}", keyboard_hello + transpose(62) + press(62) + transpose(u8(65 + i)))
      _ = send("player-{i}", press(70) + transpose(16) + lift(62))
    }))

    wait(500ms)
    heard = receive("box")
    expect sounding_after(heard, 8) == [60, 71, 72, 73]
    expect not frames_of(heard).has(off(0, 60))
    releases = ["player-0", "player-1", "player-2"].flat_map(player => play(player, lift(70)))
    expect sounding_after(heard + releases, 8) == [60]
  })
}
