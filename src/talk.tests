// These tests serve connections on a fake network with no delays, where they can tell exactly when
// a frame arrives. Those in scenes/ only tell that to a tenth of a second.
import fake_net { FakeNet, FakeSockets, Network, new_fake_network, no_faults }
import sockets { Sockets }
import tasks
import server/fakes { FakeSignal }
import /test/frames {
  arpeggio, b_hello, bad_frame, heartbeats, keyboard_hello, lift, off, on, press, role, shutdown,
  silent, tap, v_hello, welcome,
}
import ./hub { SharedHub }
import ./listening

const hub_port = 9000
const shutdown_time = 3500ms

with Network = new_fake_network(no_faults)

with Net, LocalPort = FakeNet {},
  Sockets = FakeSockets {},
  Signal = FakeSignal { at_ms: shutdown_time.ms() }

fn serve() {
  with SharedHub = hub.new() {
    expect listener.serve(
      "127.0.0.1",
      hub_port,
      listening.options,
      _ => {},
      connection => handle_connection(edit connection),
      send_goodbye,
    )
  }
}

// The clients start after a second, when the hub is listening.
fn with_hub<E>(clients: concurrent fn() fails E) {
  _ = tasks.all(serve, () => {
    _ = tasks.sleep(1s)
    clients()
  })
}

fn connect(hello: [u8]) -> net.Conn {
  socket = net.connect("127.0.0.1", hub_port)
  socket.add(hello)
  socket
}

// Expects these bytes to arrive next, and returns how long they took.
fn time_to_receive(socket: net.Conn, expected: [u8]) -> Duration {
  start = Clock.monotonic()
  var received = List<u8>()
  while received.size < expected.size and socket.next() is some(more) { received.extend(more) }
  expect received == expected
  Clock.monotonic() - start
}

fn join(hello: [u8]) -> net.Conn {
  socket = connect(hello)
  expect time_to_receive(socket, welcome) == 0s
  socket
}

test "a box's flood of heartbeats delays nobody's notes, not even its own" {
  with_hub(() => {
    boxes = [join(b_hello(1) + heartbeats(60_000)), join(b_hello(1))]
    ann = join(keyboard_hello)
    for key in [u8(60), 64] {
      for (gesture, command) in [(press(key), on(0, key)), (lift(key), off(0, key))] {
        _ = tasks.sleep(70ms)
        ann.add(gesture)
        for box in boxes { expect time_to_receive(box, command) == 0s }
      }
    }
  })
}

test "a box's heartbeats don't slow its arpeggio" {
  with_hub(() => {
    _ann = join(keyboard_hello + press(60) + press(64))
    box = connect(b_hello(1, step_ms: 30) + heartbeats(each(0, 1, 60_000)))
    expect time_to_receive(box, welcome + on(0, 64)) == 0s
    for _ in 0..4 {
      expect time_to_receive(box, off(0, 64) + on(0, 60)) == 30ms
      expect time_to_receive(box, off(0, 60) + on(0, 64)) == 30ms
    }
  })
}

test "the hub reads only 4 KB from a box in each tenth of a second" {
  with_hub(() => {
    box = join(b_hello(1))
    box.add(heartbeats(5 * 4096) + press(60))
    expect time_to_receive(box, bad_frame) == 500ms
  })
}

test "a shutdown releases the notes of a box that has just sent heartbeats" {
  with_hub(() => {
    box = join(b_hello(1))
    _ann = join(keyboard_hello + press(60))
    expect time_to_receive(box, on(0, 60) + heartbeats(2)) == 2s
    _ = tasks.sleep(490ms)
    box.add(heartbeats(each(1, 60_000)))
    expect time_to_receive(box, off(0, 60) + shutdown) <= 100ms
  })
}

test "a box is released and let go at once if its task is canceled just after a heartbeat" {
  _ = tasks.all(
    () => tasks.within(1050ms, serve),
    () => {
      _ = tasks.sleep(1s)
      box = join(b_hello(1) + heartbeats(1))
      _ann = join(keyboard_hello + press(60))
      expect time_to_receive(box, on(0, 60)) == 0s

      // The listener reports a task's deadline as silence.
      expect time_to_receive(box, off(0, 60) + silent) == 50ms
    },
  )
}

test "a box that closes its sending side has its notes released, and is disconnected" {
  with_hub(() => {
    box = join(b_hello(1))
    _ann = join(keyboard_hello + press(60))
    expect time_to_receive(box, on(0, 60)) == 0s
    _ = Net.shutdown(box)
    expect time_to_receive(box, off(0, 60)) == 0s
    expect box.next() is none
  })
}

test "a keyboard that sends a tune and closes is played in full, and gets no goodbye" {
  with_hub(() => {
    box = join(b_hello(3, parts: 1))
    ann = connect(keyboard_hello + tap(60) + press(64))
    _ = Net.shutdown(ann)
    expect time_to_receive(box, on(0, 60) + off(0, 60) + on(0, 64) + off(0, 64)) == 0s
    expect time_to_receive(ann, welcome) == 0s
    expect ann.next() is none
  })
}

test "a player's notes are released at once if their connection is reset" {
  with_hub(() => {
    box = join(b_hello(1))
    ann = join(keyboard_hello + press(60))
    expect time_to_receive(box, on(0, 60)) == 0s
    Network.snap_one(ann.id())
    expect time_to_receive(box, off(0, 60)) == 0s
  })
}

test "a `V` box's arpeggio voice steps on time, and stops when one pitch is left" {
  with_hub(() => {
    box = join(v_hello([role(arpeggio, 48, 71)], step_ms: 50))
    ann = join(keyboard_hello + press(60))
    expect time_to_receive(box, on(0, 60)) == 0s
    ann.add(press(64) + press(67))
    expect time_to_receive(box, off(0, 60) + on(0, 64)) == 0s
    for (ended, begun) in [(u8(64), u8(67)), (67, 60), (60, 64)] {
      expect time_to_receive(box, off(0, ended) + on(0, begun)) == 50ms
    }

    ann.add(lift(67) + lift(64))
    expect time_to_receive(box, off(0, 64) + on(0, 60)) == 0s
    expect time_to_receive(box, heartbeats(1)) == 1s
  })
}
