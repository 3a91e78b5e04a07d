// What happens when a keyboard has 256 notes, and strikes another.
import server/scenarios
import /src/main { play, receive, send, with_duet, with_server }
import /test/frames {
  again, b_hello, bass, keyboard_hello, lift, melody, off, on, pedal, press, press_256_keys, role,
  tap, too_many_notes, transpose, v_hello, welcome,
}

with scenarios

test "a keyboard that holds too many notes is told so" {
  with_server(() => {
    expect send("ann", keyboard_hello + press_256_keys) == welcome
    expect send("ann", press(60, part: 2)) == too_many_notes
  })
}

test "a keyboard is only dropped when its 256 keys are down, and nobody else's note makes room" {
  with_duet(b_hello(3, parts: 0b100), () => {
    expect play("bob", pedal(1, part: 2) + tap(40, part: 2)) == on(0, 40)
    expect play("ann", pedal(1) + pedal(1, part: 1) + press_256_keys + lift(5, part: 1)).is_empty()
    expect play("ann", press(60, part: 2)) == on(1, 60)
    expect send("ann", press(64, part: 2)) == too_many_notes
    expect receive("box") == off(1, 60)
    expect play("bob", pedal(0, part: 2)) == off(0, 40)
  })
}

test "a long pedal loses its oldest notes, and its player plays on" {
  with_duet(b_hello(100, parts: 1), () => {
    parts: List<u8> = [0, 1, 2, 3]
    run = List.filled_by(64, i => parts.flat_map(part => tap(u8(36 + i), part))).join([])
    chord = List.filled_by(64, i => on(u8(i), u8(36 + i))).join([])
    expect play("ann", parts.flat_map(part => pedal(1, part)) + run) == chord

    expect play("ann", tap(99)) == again(63, 99)
    expect play("ann", transpose(112, part: 6) + press(80, part: 6)).is_empty()
    expect play("ann", press(100)) == off(0, 36) + on(0, 100)
    expect play("ann", parts[1..].flat_map(part => press(100, part))).is_empty()
    expect play("ann", press(101, part: 5)) == off(1, 37)

    rest = List.filled_by(62, i => off(u8(2 + i), u8(38 + i))).join([])
    expect play("ann", parts.flat_map(part => pedal(0, part))) == rest
    expect play("ann", lift(100)) == off(0, 100)
  })
}

// Puts the pedals down on parts 1 and 2, and taps that many keys: 0 to 127 on part 1, and then from
// 0 upward on part 2.
fn pile_up(count: Size) -> List<u8> {
  taps = List.filled_by(count, n => tap(u8(n % 128), u8(1 + n / 128)))
  pedal(1, part: 1) + pedal(1, part: 2) + taps.join([])
}

test "making room moves a `V` box's bass, in the same change as the strike" {
  with_duet(v_hello([role(melody, 72, 96), role(bass, 24, 47)]), () => {
    expect play("ann", pedal(1) + tap(36)) == on(1, 36)
    expect play("ann", tap(43) + pile_up(254)).is_empty()
    expect play("ann", press(79)) == off(1, 36) + on(0, 79) + on(1, 43)
  })
}

test "making room doesn't silence a pitch that another player holds" {
  with_duet(b_hello(3, parts: 1), () => {
    expect play("ann", pedal(1) + tap(60)) == on(0, 60)
    expect play("bob", press(60, velocity: 50)) == again(0, 60, velocity: 50)
    expect play("ann", pile_up(256)).is_empty()
    expect play("bob", lift(60)) == off(0, 60)
  })
}

test "a second strike makes a note young again" {
  with_duet(b_hello(3, parts: 1), () => {
    expect play("ann", pedal(1) + tap(60) + tap(64) + tap(60))
      == on(0, 60) + on(1, 64) + again(0, 60)
    expect play("ann", pile_up(254)).is_empty()
    expect play("ann", press(10, part: 3)) == off(1, 64)
    expect play("ann", press(11, part: 3)) == off(0, 60)
  })
}
