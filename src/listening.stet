// How many connections the hub takes, and how much time and memory each may have.
import tasks
import server/listener

// A keyboard that loses power or Wi-Fi never closes its connection, so silence has to end it. Any
// client also has this long to begin its first frame, and to finish a frame that it has begun.
const max_silence = 5s

// A box that accepts no data for this long, while the hub waits to write, is dropped. A box whose
// writes never have to wait is left to `max_unacknowledged`, in box_socket.stet.
const max_stall = 5s

// How long the boxes have to get their releases and goodbyes, once the hub is told to stop. That
// takes a moment unless a box has stalled or the hub is far behind. The figure is Stet's usual one
// for such a server, and keeps those cases from holding up a restart for long.
const shutdown_timeout = 4s

// These are for each connection's task, and no legal jam should reach them. They're there so that a
// bug ends one connection, and not the hub.
const task_limits = tasks.Limits {
  cpu: :per_slice(10s),  // the longest that it may run without a wait, as is usual in Stet
  memory: 4 << 20,       // room for several copies of a full jam's 8,192 notes
}

pub const options: listener.Options = listener.Options {
  max_connections: 256,
  idle_timeout: max_silence,
  request_read_timeout: max_silence,
  write_timeout: max_stall,
  files_per_connection: 0,  // A connection opens nothing besides its socket.
  shutdown_timeout,
  limits: task_limits,
}
