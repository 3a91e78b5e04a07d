// No note is left stuck, and nobody else's is silenced, when a player goes or the hub stops.
import tasks
import server/scenarios { checkpoint, close, send_sigterm, wait }
import /src/main { frames_of, receive, send, sounding_after, with_server }
import /test/frames {
  b_hello, bass, harmony, heartbeat, keyboard_hello, lift, melody, off, on, pedal, press, role,
  shutdown, v_hello, welcome,
}

with scenarios

type Exit = closes | closes_mid_frame | goes_silent | stalls_mid_frame | sends_garbage

test "a player's notes are released however they leave, and nobody else's are" {
  with_server(() => {
    _ = send("box", b_hello(3))
    _ = send("ann", keyboard_hello + pedal(1) + press(60) + lift(60) + press(64))
    _ = send("bob", keyboard_hello + press(64) + press(67))
    _ = receive("box")

    exit = each(Exit.all)
    if exit is :closes_mid_frame | :stalls_mid_frame { _ = send("ann", [4, 'N']) }
    if exit is :sends_garbage { _ = send("ann", [200]) }
    if exit is :closes | :closes_mid_frame { close("ann") }
    if exit is :goes_silent | :stalls_mid_frame {
      wait(3s)
      _ = send("bob", heartbeat)
      wait(2s)
    }

    expect receive("box") == off(0, 60)
  })
}

test "a keyboard that takes a freed seat can't release anybody else's note" {
  with_server(() => {
    _ = send("box", b_hello(2))
    _ = send("ann", keyboard_hello)
    _ = send("bob", keyboard_hello + press(60))
    close("ann")
    wait(100ms)
    _ = send("cy", keyboard_hello + lift(60))
    close("cy")
    wait(100ms)
    expect receive("box") == on(0, 60)
  })
}

// Three players strike and release the 84 that another is holding, and leave with keys down.
fn check_players_leaving_at_once(hello: [u8], voice_count: Int) {
  with_server(() => {
    _ = send("box", hello)
    _ = send("holder", keyboard_hello + press(84))
    simulate(only: [], () => tasks.each_index(3, i => {
      own = u8(60 + i)
      _ = send("player-{i}", keyboard_hello + press(84) + pedal(1) + press(own) + lift(own))
      _ = send("player-{i}", pedal(0) + lift(84) + press(own) + press(84))
      close("player-{i}")
    }))

    wait(500ms)
    heard = receive("box")
    expect sounding_after(heard, voice_count) == [84]
    expect not frames_of(heard).has(off(0, 84))
  })
}

test "players who play and leave at once never silence a held pitch, or leave one stuck" {
  check_players_leaving_at_once(b_hello(2), 2)
}

test "players who play and leave at once never silence a `V` box's held note, or leave one stuck" {
  check_players_leaving_at_once(v_hello([role(melody), role(harmony), role(bass)]), 3)
}

test "a shutdown says goodbye, and doesn't wait for an idle keyboard" {
  with_server(() => {
    expect send("ann", keyboard_hello) == welcome
    since = checkpoint()
    send_sigterm()
    expect since.exit_codes() == [0]
    expect checkpoint().at - since.at < 1000
    expect receive("ann") == shutdown
  })
}

test "a shutdown releases a box's notes before it says goodbye" {
  with_server(() => {
    _ = send("ann", keyboard_hello + press(60) + press(64))
    expect send("box", b_hello(2)) == welcome + on(0, 64) + on(1, 60)
    simulate(only: [], () => send_sigterm())
    expect receive("box") == off(0, 64) + off(1, 60) + shutdown
  })
}
