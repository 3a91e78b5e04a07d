// What a client that has joined may not send.
import server/scenarios { write_bytes }
import /src/main { receive, send, with_server }
import /test/frames {
  b_hello, bad_frame, bass, heartbeat, keyboard_hello, lift, melody, off, on, pedal, press, role,
  transpose, v_hello, welcome,
}

with scenarios

test "a number that's out of range, or a second hello, ends a keyboard's connection" {
  with_server(() => {
    expect send("ann", keyboard_hello + press(127, 15, 127) + lift(127, 15)) == welcome
    bad = each(
      press(128),
      press(60, 16),
      press(60, 0, 128),
      lift(128),
      lift(60, 16),
      pedal(2),
      pedal(1, 16),
      keyboard_hello,
    )
    expect send("ann", bad) == bad_frame
  })
}

test "a bad `T` ends a keyboard's connection" {
  with_server(() => {
    expect send("ann", keyboard_hello) == welcome
    bad = each(
      transpose(15),
      transpose(113),
      transpose(64, part: 16),
      [2, 'T', 0],
      [4, 'T', 0, 64, 0],
    )
    reply = write_bytes("ann", bad, 1s)
    expect reply.bytes() == bad_frame
    expect reply.is_closed()
  })
}

test "only a keyboard may send `T`" {
  with_server(() => {
    hello: List<u8> = each([], b_hello(3), v_hello([role(melody)]))
    if not hello.is_empty() { expect send("other", hello) == welcome }
    reply = write_bytes("other", transpose(64), 1s)
    expect reply.bytes() == bad_frame
    expect reply.is_closed()
  })
}

test "a keyboard that sends a `V`, or just its size, loses its notes at once" {
  with_server(() => {
    _ = send("box", b_hello(1))
    _ = send("ann", keyboard_hello + press(60))
    bad = each(v_hello([role(melody)]), v_hello([role(melody), role(bass)]), [12])
    expect send("ann", bad) == bad_frame
    expect receive("box") == on(0, 60) + off(0, 60)
  })
}

test "a `V` box is released before it's refused for sending anything but a heartbeat" {
  with_server(() => {
    hello = v_hello([role(melody)])
    _ = send("ann", keyboard_hello + press(60))
    expect send("box", hello + heartbeat) == welcome + on(0, 60)
    expect send("box", hello) == off(0, 60) + bad_frame
  })
}
