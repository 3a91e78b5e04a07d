// Stops the built hub with real signals and a real terminal.
import exec
import net
import settings
import tasks
import unix
import ./client { Client, join }
import ./hub_process

// In a session of its own, the hub ignores no signal just because this script does.
const detached = exec.Start { output: :pipe, error: :inherit, group: :new_session }

fn signal(hub: exec.Child, kind: unix.SignalKind) {
  if Exec.signal(hub, kind, false) is not :done { panic("a signal wasn't sent") }
}

// Returns a box, and a keyboard whose 60 it's sounding.
fn begin_note(port: net.Port) -> (Client, Client) {
  var box = join(port, [7, 'B', 255, 255, 0, 127, 3, 0])
  ann = join(port, [1, 'K', 4, 'N', 0, 60, 100])
  box.await_frame(['N', 0, 60, 100])
  (box, ann)
}

fn check_hangup(port: net.Port) {
  hub = hub_process.start(hub_process.command(port), detached)
  var (box, ann) = begin_note(port)
  signal(hub, :hup)
  box.await_frame(['R', 0, 60])
  box.await_frame(['X', 4])
  ann.await_frame(['X', 4])
  if tasks.limit_waits(10s, () => exec.wait_for_end(hub)) is not :exited(0) {
    panic("the hub didn't stop cleanly")
  }
}

fn check_nohup(port: net.Port) {
  hub = hub_process.start(exec.any_program("nohup", hub_process.command(port).words()), detached)
  var (box, ann) = begin_note(port)
  signal(hub, :hup)
  if not box.next_body().is_empty() { panic("a box got more than a heartbeat") }
  ann.socket.add([3, 'R', 0, 60, 4, 'N', 0, 64, 100])
  box.await_frame(['R', 0, 60])
  box.await_frame(['N', 0, 64, 100])
  hub_process.stop(hub)
}

fn main() {
  port = settings.port("PORT") else panic("PORT isn't set")
  check_nohup(port)
  check_hangup(port)
}
