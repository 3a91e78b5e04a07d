// A keyboard or a box on a real socket, for the scripts that run the built hub.
import net
import ./frames { heartbeat, welcome }

pub data Client { socket: net.Conn, unread: List<u8> = [] }

pub fn Client.new(port: net.Port, hello: [u8]) -> Client {
  socket = net.connect("127.0.0.1", port)
  socket.add(hello)
  Client { socket }
}

pub fn join(port: net.Port, hello: [u8]) -> Client {
  var client = Client(port, hello)
  client.await_frame(welcome)
  client
}

pub fn Client.next_frame_or_heartbeat(edit self) -> List<u8> {
  while @unread.is_empty() or @unread.size <= @unread[0] {
    @unread.append(@socket.next() else panic("the server closed a connection"))
  }

  frame = copy @unread[..1 + @unread[0]]
  @unread.remove_range(0, frame.size)
  frame
}

// Returns the next frame that isn't a heartbeat.
pub fn Client.next_frame(edit self) -> List<u8> {
  deadline = Clock.monotonic() + 30s
  loop {
    frame = @next_frame_or_heartbeat()
    if frame != heartbeat { return frame }
    if Clock.monotonic() > deadline { panic("a frame never came") }
  }
}

pub fn Client.await_frame(edit self, expected: [u8]) {
  frame = @next_frame()
  if frame != expected { panic("expected {expected}, but got {frame}") }
}
