// Runs the built server on real sockets, with as many clients and notes as it allows, and as little
// memory. It starts in an empty folder, with the program's path in PROGRAM and a free port in PORT.
import net
import settings
import sockets { Sockets }
import tasks
import ./client { Client, join }
import ./frames {
  again, b_hello, bass, full, harmony, heartbeat, heartbeats, keyboard_hello, lift, melody, off, on,
  pedal, press, role, tap, transpose, v_hello, welcome,
}
import ./hub_process

const keyboard_count = 32
const box_count = 224

fn join_keyboards(port: net.Port) -> List<Client> {
  List.filled_by(keyboard_count, _ => join(port, keyboard_hello))
}

// Every keyboard sends a burst of very short notes at once, and each box has to get them all. The
// hub waits in another way for a box that sends heartbeats.
fn check_bursts(port: net.Port, keyboards: [Client], heartbeat_count: Size) {
  opening = b_hello(keyboard_count) + heartbeats(heartbeat_count)
  var boxes = List.filled_by(8, _ => join(port, opening))
  for i, keyboard in keyboards { keyboard.socket.add(List.filled(200, tap(u8(i))).join([])) }
  tasks.each(edit boxes, (_, box) => await_short_notes(edit box, 200 * keyboard_count))
}

fn await_short_notes(edit box: Client, count: Int) {
  var starts = 0, releases = 0
  while releases < count {
    if box.next_frame()[1] == 'N' { starts += 1 } else { releases += 1 }
  }

  if starts != releases {
    panic("{starts} notes started, and {releases} were released")
  }
}

// Joins as a box that has little room for what it hasn't read, like a microcontroller.
fn join_small_box(port: net.Port, hello: [u8]) -> Client {
  :ok(socket) = Sockets.open(:ipv4) else panic("a socket didn't open")
  if Sockets.set_option(socket, :receive_buffer, :number(1024)) is not :done
      or Sockets.connect(socket, "127.0.0.1", port) is not :connected {
    panic("a small box didn't connect")
  }

  socket.add(hello)
  var box = Client { socket }
  box.await_frame(welcome)
  box
}

// Two boxes stop reading, one during short notes and one during an arpeggio. When they read again,
// the present isn't far off. That depends on the system's buffers, so it needs real sockets.
fn check_backlogs(port: net.Port, keyboards: [Client]) {
  var boxes = [
    join_small_box(port, b_hello(1, parts: 0b001)),
    join_small_box(port, b_hello(1, parts: 0b010, step_ms: 1)),
  ]
  var watcher = join(port, b_hello(1, parts: 0b100))

  keyboard = keyboards[0]
  keyboard.socket.add(press(60, part: 1) + press(64, part: 1))

  // This takes a second. After three, TCP could be so slow to resume that the hub would give up.
  for _ in 0..20 {
    keyboard.socket.add(List.filled(100, tap(60)).join([]))
    for other in keyboards { other.socket.add(heartbeat) }
    _ = tasks.sleep(50ms)
  }

  keyboard.socket.add(lift(60, part: 1) + lift(64, part: 1))
  for part in [u8(0), 1, 2] { keyboard.socket.add(press(72, part)) }
  watcher.await_frame(on(0, 72))

  tasks.each(edit boxes, (_, box) => {
    var stale = 0
    while box.next_frame() != on(0, 72) { stale += 1 }

    // A command takes 4 or 5 bytes, so this allows for the box's own 2 KB and as much in the hub.
    if stale > 1000 {
      panic("a box that fell behind got {stale} old commands before a new one")
    }
  })

  for part in [u8(0), 1, 2] { keyboard.socket.add(lift(72, part)) }
  for edit box in boxes { box.await_frame(off(0, 72)) }
  watcher.await_frame(off(0, 72))
}

// Every keyboard holds 256 keys that it has each shifted to pitch 64, and strikes one more off the
// scale. Then it releases them all under other shifts, and only the very last ends the pitch.
fn check_shifts(port: net.Port, keyboards: [Client]) {
  var box = join(port, b_hello(2))
  keys = List.filled_by(256, n => (u8(n % 16), u8(16 + 6 * (n / 16))))
  for keyboard in keyboards {
    for (part, key) in keys {
      keyboard.socket.add(transpose(128 - key, part) + press(key, part))
    }

    keyboard.socket.add(transpose(112) + press(127))
  }

  box.await_frame(on(0, 64))
  for _ in 1..keys.size * keyboard_count { box.await_frame(again(0, 64)) }
  for keyboard in keyboards {
    for (part, key) in keys { keyboard.socket.add(lift(key, part)) }
    for part in u8(0)..16 { keyboard.socket.add(transpose(64, part)) }
  }

  box.await_frame(off(0, 64))
}

// Every keyboard's pedals hold a note on part 0, and then 256 more, the last of which crowds it
// out.
fn check_long_pedals(port: net.Port, keyboards: [Client]) {
  var box = join(port, b_hello(1, parts: 1))
  for keyboard in keyboards {
    for part in u8(0)..3 { keyboard.socket.add(pedal(1, part)) }
    keyboard.socket.add(tap(60))
  }

  box.await_frame(on(0, 60))
  for _ in 1..keyboard_count { box.await_frame(again(0, 60)) }
  for keyboard in keyboards {
    for n in 0..256 {
      (part, key) = (u8(1 + n / 128), u8(n % 128))
      keyboard.socket.add(tap(key, part))
    }
  }

  box.await_frame(off(0, 60))
  for keyboard in keyboards {
    for part in u8(0)..3 { keyboard.socket.add(pedal(0, part)) }
  }
}

// Has every keyboard hold 255 notes, from pitch 1 to pitch 126, and waits until the hub has them.
fn hold_chords(port: net.Port, keyboards: [Client]) {
  var watcher = join(port, b_hello(keyboard_count, parts: 0x8000))
  for i, keyboard in keyboards {
    for n in 0..254 { keyboard.socket.add(press(u8(1 + n % 126), u8(n / 126))) }

    keyboard.socket.add(press(u8(1 + i), part: 15))
  }

  for _ in keyboards { _ = watcher.next_frame() }
}

// With the hub full, a melody reaches every box, and every note is released when its players go.
fn check_full_hub_of_b_boxes(port: net.Port, take keyboards: List<Client>) {
  var boxes = List<Client>()
  for _ in 0..box_count {
    var box = join(port, b_hello(2))
    box.await_frame(on(0, 126))
    box.await_frame(on(1, 1))
    boxes.push(box)
    for keyboard in keyboards { keyboard.socket.add(heartbeat) }
  }

  var latecomer = Client(port, b_hello(2))
  latecomer.await_frame(full)

  for keyboard in keyboards { keyboard.socket.add(press(127)) }
  for edit box in boxes {
    box.await_frame(off(0, 126))
    box.await_frame(on(0, 127))
    for _ in 1..keyboard_count { box.await_frame(again(0, 127)) }
  }

  keyboards.clear()
  for edit box in boxes {
    box.await_frame(off(0, 127))
    box.await_frame(off(1, 1))
  }
}

// The same, with `V` boxes of 16 voices for part 0: a melody, 7 basses and 8 of harmony.
fn check_full_hub_of_v_boxes(port: net.Port, take keyboards: List<Client>) {
  var roles = List<List<u8>>(), pitches = List<u8>()
  for voice in 0..16 {
    (job, pitch) = match voice {
      0 => (melody, 126)
      1..=7 => (bass, voice)
      else => (harmony, 133 - voice)
    }

    roles.push(role(job))
    pitches.push(u8(pitch))
  }

  var boxes = List<Client>()
  for _ in 0..box_count {
    var box = join(port, v_hello(roles))
    for voice, pitch in pitches { box.await_frame(on(u8(voice), pitch)) }
    boxes.push(box)
    for keyboard in keyboards { keyboard.socket.add(heartbeat) }
  }

  // For a moment, the old melody takes the harmony voice that has the oldest note.
  keyboards[0].socket.add(tap(127))
  for edit box in boxes {
    box.await_frame(off(0, 126))
    box.await_frame(off(15, 118))
    box.await_frame(on(0, 127))
    box.await_frame(on(15, 126))
    box.await_frame(off(0, 127))
    box.await_frame(off(15, 126))
    box.await_frame(on(0, 126))
    box.await_frame(on(15, 118))
  }

  // Each keyboard that leaves is another change for every box, which is slow in a test's build.
  boxes.truncate(8)
  keyboards.clear()
  for edit box in boxes {
    for voice, pitch in pitches { box.await_frame(off(u8(voice), pitch)) }
  }
}

// Returns the median time that a note takes to get from the keyboard to the box.
fn time_notes(keyboard: Client, edit box: Client) -> Duration {
  var times = List<Duration>()
  for _ in 0..41 {
    _ = tasks.sleep(7ms)
    sent = Clock.monotonic()
    keyboard.socket.add(tap(60))
    box.await_frame(on(0, 60))
    box.await_frame(off(0, 60))
    times.push(Clock.monotonic() - sent)
  }

  times.sorted()[times.size / 2]
}

// Notes arrive about as soon when all the other boxes flood the hub with heartbeats as when they're
// quiet. A simulation can't show that, since work takes no time there.
fn check_heartbeat_flood(port: net.Port) {
  var box = join(port, b_hello(2))
  others = List.filled_by(box_count - 1, _ => join(port, b_hello(2, parts: 0x8000)))
  keyboard = join(port, keyboard_hello)
  quiet = time_notes(keyboard, edit box)

  flood = heartbeats(256 << 10)
  flooded = tasks.cancel_when(
    () => {
      // Filling the system's buffers keeps this script busy, so that isn't timed.
      _ = tasks.sleep(500ms)
      time_notes(keyboard, edit box)
    },
    () => tasks.each_index(others.size, i => {
      // A small buffer keeps the flood from using up the system's memory for sockets.
      _ = Sockets.set_option(others[i].socket, :send_buffer, :number(64 << 10))
      while Net.write(others[i].socket, flood) is :sent {}
    }),
  )

  if flooded > quiet * 3 + 10ms {
    panic("a note took {flooded} during a flood of heartbeats, and {quiet} before it")
  }
}

fn main() {
  port = settings.port("PORT") else panic("PORT isn't set")
  hub = hub_process.start_with_least_memory(port)

  keyboards = join_keyboards(port)
  check_bursts(port, keyboards, heartbeat_count: 0)
  check_bursts(port, keyboards, heartbeat_count: 60_000)
  check_backlogs(port, keyboards)
  check_shifts(port, keyboards)
  check_long_pedals(port, keyboards)
  hold_chords(port, keyboards)
  check_full_hub_of_b_boxes(port, keyboards)

  next_keyboards = join_keyboards(port)
  hold_chords(port, next_keyboards)
  check_full_hub_of_v_boxes(port, next_keyboards)
  check_heartbeat_flood(port)

  hub_process.stop(hub)
}
