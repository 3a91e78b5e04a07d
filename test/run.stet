// Runs the built server on real sockets, with as many clients and notes as it allows. It starts in
// an empty folder, with the program's path in PROGRAM and a free port in PORT.
import exec
import net
import settings

const keyboard_count = 32
const box_count = 224

type Client { socket: net.Conn, unread: List<u8> = [] }

fn Client.new(port: net.Port, hello: [u8]) -> Client {
  socket = net.connect("127.0.0.1", port)
  socket.add(hello)
  Client { socket }
}

fn join(port: net.Port, hello: [u8]) -> Client {
  var client = Client(port, hello)
  client.await_frame("W")
  client
}

// Returns the body of the next frame that isn't a heartbeat.
fn Client.next_frame(edit self) -> List<u8> {
  deadline = Clock.monotonic() + 30s
  loop {
    while @unread.is_empty() or @unread.size <= @unread[0] {
      @unread.append(@socket.next() else panic("the server closed a connection"))
    }

    body = copy @unread[1..1 + @unread[0]]
    @unread.remove_range(0, 1 + body.size)
    if not body.is_empty() { return body }
    if Clock.monotonic() > deadline { panic("a frame never came") }
  }
}

fn Client.await_frame(edit self, expected: [u8]) {
  body = @next_frame()
  if body != expected { panic("expected {expected}, but got {body}") }
}

// A two-voice box for all parts and pitches, without arpeggios.
const box_hello: List<u8> = [7, 'B', 255, 255, 0, 127, 2, 0]

fn join_keyboards(port: net.Port) -> List<Client> {
  List.filled_by(keyboard_count, _ => join(port, "\x01K"))
}

// Every keyboard sends a burst of very short notes at once, and a box has to get them all.
fn check_bursts(port: net.Port, keyboards: [Client]) {
  var box = join(port, [7, 'B', 255, 255, 0, 127, keyboard_count, 0])
  for i, keyboard in keyboards {
    note: List<u8> = [4, 'N', 0, u8(i), 100, 3, 'R', 0, u8(i)]
    keyboard.socket.add(List.filled(200, note).join([]))
  }

  var starts = 0, releases = 0
  while releases < 200 * keyboard_count {
    if box.next_frame()[0] == 'N' { starts += 1 } else { releases += 1 }
  }

  if starts != releases {
    panic("{starts} notes started, and {releases} were released")
  }
}

// Has every keyboard hold 255 notes, from pitch 1 to pitch 126, and waits until the hub has them.
fn hold_chords(port: net.Port, keyboards: [Client]) {
  var watcher = join(port, [7, 'B', 0x80, 0, 0, 127, keyboard_count, 0])
  for i, keyboard in keyboards {
    for n in 0..254 {
      keyboard.socket.add([4, 'N', u8(n / 126), u8(1 + n % 126), 100])
    }

    keyboard.socket.add([4, 'N', 15, u8(1 + i), 100])
  }

  for _ in keyboards { _ = watcher.next_frame() }
}

// With the hub full, a melody reaches every box, and every note is released when its players go.
fn check_full_hub(port: net.Port, take keyboards: List<Client>) {
  var boxes = List<Client>()
  for _ in 0..box_count {
    var box = join(port, box_hello)
    box.await_frame(['N', 0, 126, 100])
    box.await_frame(['N', 1, 1, 100])
    boxes.push(box)
    for keyboard in keyboards { keyboard.socket.add([0]) }
  }

  var latecomer = Client(port, box_hello)
  latecomer.await_frame(['X', 2])

  for keyboard in keyboards { keyboard.socket.add([4, 'N', 0, 127, 100]) }
  for edit box in boxes {
    box.await_frame(['R', 0, 126])
    box.await_frame(['N', 0, 127, 100])
    for _ in 1..keyboard_count { box.await_frame(['A', 0, 127, 100]) }
  }

  keyboards.clear()
  for edit box in boxes {
    box.await_frame(['R', 0, 127])
    box.await_frame(['R', 1, 1])
  }
}

fn main() {
  program = Env.get("PROGRAM") else panic("PROGRAM isn't set")
  port = settings.port("PORT") else panic("PORT isn't set")
  command = exec.any_program(program, ["--listen", "127.0.0.1:{port}"])
  :started(server) = exec.start(command, exec.Start { output: :pipe, error: :inherit })
    else panic("the server didn't start")
  if Exec.stream(server, :output)?.next() is none { panic("the server didn't start") }

  keyboards = join_keyboards(port)
  check_bursts(port, keyboards)
  hold_chords(port, keyboards)
  check_full_hub(port, keyboards)

  if exec.stop(server, :term, 10s) is not :exited(0) { panic("the server didn't stop cleanly") }
}
