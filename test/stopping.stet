// Stops the built hub with real signals and a real terminal. However it's asked to stop, it has to
// release every box's notes and say goodbye.
import exec
import net
import settings
import tasks
import unix
import ./client { Client, join }
import ./frames {
  all_parts, b_hello, heartbeat, keyboard_hello, lift, melody, off, on, press, role, shutdown,
  v_hello,
}
import ./hub_process

// In a session of its own, the hub ignores no signal just because this script does.
const detached = exec.Start { output: :pipe, error: :inherit, group: :new_session }

const in_terminal = exec.Start { output: :terminal, error: :terminal }

fn signal(hub: exec.Child, kind: unix.SignalKind) {
  if Exec.signal(hub, kind, false) is not :done { panic("a signal wasn't sent") }
}

// Returns a box of each kind, and a keyboard whose 60 they're sounding.
fn begin_note(port: net.Port) -> (List<Client>, Client) {
  var boxes: List<Client> = [
    join(port, b_hello(3)),
    join(port, v_hello([role(melody, parts: all_parts)])),
  ]
  ann = join(port, keyboard_hello + press(60))
  for edit box in boxes { box.await_frame(on(0, 60)) }
  (boxes, ann)
}

type Request = signal(unix.SignalKind) | press_ctrl_c | close_terminal

fn check_stop(port: net.Port, requests: [Request]) {
  hub = hub_process.start(hub_process.command(port), in_terminal)
  terminal = Exec.stream(hub, :output) else panic("the hub has no terminal")
  var (boxes, ann) = begin_note(port)
  for request in requests {
    match request {
      :signal(kind) => signal(hub, kind)
      :press_ctrl_c => terminal.add([3])
      :close_terminal => Net.close(terminal)
    }

    _ = tasks.sleep(1ms)
  }

  for edit box in boxes {
    box.await_frame(off(0, 60))
    box.await_frame(shutdown)
  }

  ann.await_frame(shutdown)
  if tasks.limit_waits(10s, () => exec.wait_for_end(hub)) is not :exited(0) {
    panic("the hub didn't stop cleanly after {requests}")
  }
}

fn check_nohup(port: net.Port) {
  hub = hub_process.start(exec.any_program("nohup", hub_process.command(port).words()), detached)
  var (boxes, ann) = begin_note(port)
  signal(hub, :hup)
  for edit box in boxes {
    if box.next_frame_or_heartbeat() != heartbeat { panic("a box got more than a heartbeat") }
  }

  ann.socket.add(lift(60) + press(64))
  for edit box in boxes {
    box.await_frame(off(0, 60))
    box.await_frame(on(0, 64))
  }

  hub_process.stop(hub)
}

fn main() {
  port = settings.port("PORT") else panic("PORT isn't set")
  check_nohup(port)

  // A terminal that closes often sends SIGHUP twice, and may close on a hub that's stopping.
  requests: List<Request> = [:signal(:term), :press_ctrl_c, :signal(:hup), :close_terminal]
  for first in requests {
    check_stop(port, [first])
    for second in [Request.signal(:term), :signal(:hup), :close_terminal] {
      if second != first or second is :signal(_) { check_stop(port, [first, second]) }
    }
  }
}
