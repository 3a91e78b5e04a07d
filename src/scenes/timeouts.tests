// How long a client may be silent or stalled, and that it holds nobody up.
import server/scenarios { wait, write_bytes }
import /src/main { frames_of, receive, send, sounding_after, with_server }
import /test/frames {
  b_hello, heartbeat, heartbeats, keyboard_hello, lift, off, on, press, silent, tap, welcome,
}

with scenarios

test "a client has five seconds to begin its first frame, and five to finish it" {
  with_server(() => {
    expect send("ann", each("", "\x07B")).is_empty()
    wait(4500ms)
    expect receive("ann").is_empty()
    wait(500ms)
    expect receive("ann") == silent
  })
}

test "a first frame that's begun late may be finished after the first five seconds" {
  with_server(() => {
    expect receive("ann").is_empty()
    wait(4500ms)
    expect send("ann", [1]).is_empty()
    wait(4500ms)
    expect send("ann", ['K']) == welcome
  })
}

test "heartbeats keep a keyboard connected, and five seconds of silence end it" {
  with_server(() => {
    expect send("ann", keyboard_hello) == welcome
    for _ in 0..3 {
      wait(4s)
      expect send("ann", heartbeat).is_empty()
    }

    wait(5s)
    expect receive("ann") == silent
  })
}

test "a keyboard that takes over five seconds on one frame loses its notes" {
  with_server(() => {
    _ = send("box", b_hello(1))
    _ = send("ann", keyboard_hello + press(60))
    for byte in press(64)[..3] {
      _ = send("ann", [byte])
      wait(2s)
    }

    expect receive("box") == on(0, 60) + off(0, 60)
  })
}

test "a keyboard stays connected though each of its packets ends in mid-frame" {
  with_server(() => {
    _ = send("box", b_hello(1))
    frame = lift(64)
    _ = send("ann", keyboard_hello + press(60) + frame[..2])
    for _ in 0..8 {
      wait(2s)
      expect send("ann", frame[2..] + frame[..2]).is_empty()
    }

    expect receive("box") == on(0, 60)
  })
}

test "a box that only listens stays connected, and gets a heartbeat each second" {
  with_server(() => {
    expect send("box", b_hello(1)) == welcome
    wait(10s)
    expect write_bytes("box", [], 20ms).bytes() == heartbeats(10)
  })
}

test "a box that stops reading holds nobody up, and then catches up with nothing stuck" {
  set_time_limit(120s)
  with_server(() => {
    _ = send("stalled", b_hello(2))
    _ = send("attentive", b_hello(2, parts: 2))
    flood = List.filled(9000, tap(60)).join([])
    _ = send("ann", keyboard_hello + press(40) + flood + lift(40) + press(72, part: 1))
    expect receive("attentive") == on(0, 72)

    heard = receive("stalled")
    expect frames_of(heard).size < 18_000
    expect sounding_after(heard, 2) == [72]
  })
}

test "a box that reads nothing for five seconds is disconnected, and the jam goes on" {
  set_time_limit(120s)
  with_server(() => {
    _ = send("stalled", b_hello(1))
    _ = send("ann", keyboard_hello + List.filled(9000, tap(60)).join([]))
    wait(7s)
    expect write_bytes("stalled", [], 20ms).is_closed()

    _ = send("bob", keyboard_hello + press(64))
    expect send("fresh", b_hello(1)) == welcome + on(0, 64)
  })
}
