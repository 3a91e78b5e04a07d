// Runs the built hub with little memory, which a simulation can't do. However little it has,
// players who have gone must lose their notes and free their seats.
import net
import settings
import tasks
import ./client { Client, join }
import ./frames {
  all_parts, b_hello, bass, harmony, heartbeat, keyboard_hello, lift, melody, on, pedal, press,
  press_256_keys, role, v_hello,
}
import ./hub_process

// A `V` box with 16 voices for all parts and pitches, which take the first three jobs in turn.
const largest_v_hello: List<u8> =
  v_hello(List.filled_by(16, voice => role([melody, bass, harmony][voice % 3], parts: all_parts)))

// Each keyboard strikes keys 0 to 127 on parts 0 and 1, and two seconds later they all close.
pub fn check_burst(port: net.Port, keyboard_count: Size, v_box_count: Size, patience: Duration) {
  var boxes = List.filled_by(v_box_count, _ => join(port, largest_v_hello))
  boxes.push(join(port, b_hello(3)))
  keyboards = List.filled_by(keyboard_count, _ => join(port, keyboard_hello))
  for keyboard in keyboards { keyboard.socket.add(press_256_keys) }

  _ = tasks.sleep(2s)
  for keyboard in keyboards {
    if not is_undisturbed(keyboard) { panic("a keyboard was dropped") }
    Net.close(keyboard.socket)
  }

  tasks.each(edit boxes, (_, box) => await_silence(edit box, patience))
  check_empty(port)
}

// The jam that takes the most memory: every pedal is down, every keyboard has 256 notes, and every
// other place has a box, which is following them. Then the players go, each in one of four ways.
fn check_largest_jam(port: net.Port) {
  var boxes: List<Client> = [join(port, b_hello(3))]
  keyboards = List.filled_by(32, _ => join(port, keyboard_hello))
  for i, keyboard in keyboards {
    for part in u8(0)..16 { keyboard.socket.add(pedal(1, part)) }
    for n in 0..256 {
      (part, key) = (u8((2 * i + n / 128) % 16), u8(n % 128))
      keyboard.socket.add(press(key, part))

      // A `V` box has to keep both notes where a newer one is held only by a pedal.
      if i >= 24 { keyboard.socket.add(lift(key, part)) }
    }
  }

  _ = tasks.sleep(2s)
  while boxes.size < 223 {
    for keyboard in keyboards {
      if not is_undisturbed(keyboard) { panic("a keyboard was dropped") }
      keyboard.socket.add(heartbeat)
    }

    for _ in 0..37 { boxes.push(join(port, largest_v_hello)) }
  }

  for i, keyboard in keyboards {
    match i % 4 {
      0 => Net.close(keyboard.socket)
      1 => net.reset(keyboard.socket)
      2 => keyboard.socket.add([1, '?'])
      else => {}  // It falls silent.
    }
  }

  tasks.each(edit boxes, (_, box) => await_silence(edit box, 60s))
  for keyboard in keyboards { Net.close(keyboard.socket) }
  check_empty(port)
}

// Whether the hub has left the connection open, and sent nothing more on it.
fn is_undisturbed(keyboard: Client) -> Bool {
  _ = tasks.limit_waits(1ms, () => keyboard.socket.next()) catch e { return e.cause is :timed_out }
  false
}

// Obeys a box's commands until its notes have all ended, and a heartbeat shows that no more follow.
fn await_silence(edit box: Client, patience: Duration) {
  deadline = Clock.monotonic() + patience
  var sounding = Set.of([box.next_frame()[2]])
  while Clock.monotonic() < deadline {
    match box.next_frame_or_heartbeat() {
      [4, 'N', voice, _, _] => { sounding.add(voice) }
      [3, 'R', voice, _] => { sounding.swap_remove(voice) }
      [4, 'A', _, _, _] => {}
      [0] => if sounding.is_empty() { return }
      else => panic("a box was dropped")
    }
  }

  panic("a box still has {sounding.size} notes, though every player has gone")
}

// A new box gets no note until one is played, and every seat is free.
fn check_empty(port: net.Port) {
  var box = join(port, b_hello(3))
  keyboards = List.filled_by(32, _ => join(port, keyboard_hello))
  keyboards[0].socket.add(press(60, velocity: 1))
  box.await_frame(on(0, 60, velocity: 1))
}

fn main() {
  port = settings.port("PORT") else panic("PORT isn't set")
  for (megabytes, keyboard_count) in [(32, 32), (16, 16)] {
    hub = hub_process.start_with_memory(port, megabytes)
    check_burst(port, keyboard_count, v_box_count: 0, patience: 20s)
    hub_process.stop(hub)
  }

  hub = hub_process.start_with_least_memory(port)
  check_largest_jam(port)
  hub_process.stop(hub)
}
