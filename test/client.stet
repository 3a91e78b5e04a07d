// A keyboard or a box on a real socket, for the scripts that run the built hub.
import net

pub data Client { socket: net.Conn, unread: List<u8> = [] }

pub fn Client.new(port: net.Port, hello: [u8]) -> Client {
  socket = net.connect("127.0.0.1", port)
  socket.add(hello)
  Client { socket }
}

pub fn join(port: net.Port, hello: [u8]) -> Client {
  var client = Client(port, hello)
  client.await_frame("W")
  client
}

// Returns the body of the next frame, which is empty for a heartbeat.
pub fn Client.next_body(edit self) -> List<u8> {
  while @unread.is_empty() or @unread.size <= @unread[0] {
    @unread.append(@socket.next() else panic("the server closed a connection"))
  }

  body = copy @unread[1..1 + @unread[0]]
  @unread.remove_range(0, 1 + body.size)
  body
}

// Returns the body of the next frame that isn't a heartbeat.
pub fn Client.next_frame(edit self) -> List<u8> {
  deadline = Clock.monotonic() + 30s
  loop {
    body = @next_body()
    if not body.is_empty() { return body }
    if Clock.monotonic() > deadline { panic("a frame never came") }
  }
}

pub fn Client.await_frame(edit self, expected: [u8]) {
  body = @next_frame()
  if body != expected { panic("expected {expected}, but got {body}") }
}
