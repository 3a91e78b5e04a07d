// Which first frames are welcomed, and how many keyboards may join.
import tasks
import server/scenarios { close, wait, write_bytes }
import /src/main { send, with_server }
import /test/frames {
  arpeggio, b_hello, bad_frame, bass, full, harmony, heartbeat, keyboard_hello, melody, off, on,
  press, role, v_hello, welcome,
}

with scenarios

test "a keyboard is welcomed, even if its frame arrives in pieces" {
  with_server(() => {
    expect send("ann", [1]).is_empty()
    expect send("ann", ['K']) == welcome
  })
}

test "a `V` box may have 1 to 16 voices, and its frame may arrive in pieces" {
  with_server(() => {
    hello = v_hello(List.filled(each(1..=16), role(harmony)))
    for piece in [hello[..1], hello[1..2]] { expect send("box", piece).is_empty() }
    expect send("box", hello[2..]) == welcome
  })
}

test "of keyboards that join at once, only 32 get a seat, and one that leaves frees its seat" {
  with_server(() => {
    replies = tasks.map_index(34, i => send("player-{i}", keyboard_hello))
    expect replies.count(reply => reply == welcome) == 32
    expect replies.count(reply => reply == full) == 2

    close("player-{replies.find(welcome) else panic("nobody was welcomed")}")
    wait(100ms)
    expect send("late", keyboard_hello) == welcome
  })
}

test "a bad first frame ends the connection" {
  with_server(() => {
    reply = write_bytes("ann", each("\0", "\x01?", "\x02K!", "hello\n"), 1s)
    expect reply.bytes() == bad_frame
    expect reply.is_closed()
  })
}

test "a bad `B` is refused, and so is anything but a heartbeat after a good one" {
  with_server(() => {
    bad = each(b_hello(0), b_hello(1, low: 61, high: 60), b_hello(1, high: 128))
    expect send("bad", bad) == bad_frame
    expect send("box", b_hello(1) + heartbeat + heartbeat) == welcome
    _ = send("ann", keyboard_hello + press(60))
    expect send("box", []) == on(0, 60)
    expect send("box", press(60)) == off(0, 60) + bad_frame
  })
}

test "a bad `V` is refused" {
  with_server(() => {
    bad = each(
      v_hello([]),
      v_hello(List.filled(17, role(harmony))),
      v_hello([role(melody), [bass, 0, 1, 0]]),
      v_hello([role(4)]),
      v_hello([role(melody, 61, 60)]),
      v_hello([role(melody, 0, 128)]),
      v_hello([role(arpeggio), role(arpeggio)], step_ms: 50),
      v_hello([role(arpeggio)]),
      v_hello([role(melody)], step_ms: 50),
    )
    reply = write_bytes("box", bad, 1s)
    expect reply.bytes() == bad_frame
    expect reply.is_closed()
  })
}

test "a long first frame is refused as soon as it can't be a `V`" {
  with_server(() => {
    expect send("box", each("\x08", "\x57", "\x0cB")) == bad_frame
  })
}
