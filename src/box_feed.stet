// Serves a box of either kind: it's sent its notes as the jam changes, until it's disconnected.
import shared_state
import tasks
import server/listener { Connection }
import ./any_box { AnyBox }
import ./b_box { BBox }
import ./box_socket
import ./command { Command }
import ./hub { SharedHub, Version }
import ./v_box { VBox }
import ./wire { Goodbye }

// A box hears from the hub at least this often, so it can tell a rest from a broken link.
const heartbeat_interval = 1s

// The hub takes at most this many bytes from a box, and then leaves its input unread for this long.
// Otherwise boxes that flood the hub with heartbeats would keep it busy, and delay everybody's
// notes.
const max_read_size = 4096
const read_interval = 100ms

pub fn serve_box(edit connection: Connection, take box: AnyBox) {
  box_socket.configure(connection.socket)
  connection.send(wire.welcome)
  feed_box(edit connection, edit box) catch e {
    // A write may have stopped partway through a frame, and anything more would be misread.
    if e is listener.EndReason(:aborted) { fail e }

    // If the box is past reaching, this fails too, and the first failure is the one to report.
    as_cleanup(() => {
      connection.send(wire.commands(box.silence()))
      connection.flush()
      connection.mark_idle()
    }) catch _ {}

    fail e
  }
}

// Sends the box its notes until the connection ends.
fn feed_box(edit connection: Connection, edit box: AnyBox) {
  // The box follows what the hub gives it, and has caught up whenever it waits for more.
  claim before BBox.follow(_, followed_jam, _) {
    last next_version returned some(version) and identical(followed_jam, version.jam.value)
  }

  claim before VBox.follow(_, followed_jam, _) {
    last next_version returned some(version) and identical(followed_jam, version.jam.value)
  }

  claim before wait_for_change(_, _, _, _) { last next_version returned none }

  // Any other wait may resume so late on a busy machine that a burst of notes outruns the box.
  // `Connection.read_some`, `Connection.wait_for` and `tasks.may_wait` all do.
  claim never uses tasks except [
    Connection.send,
    Connection.flush,
    Connection.mark_idle,
    Connection.fill_buffer,
    Connection.wait_for_input_or,
    listener.is_draining,
    shared_state.read,
    tasks.is_canceled,
    tasks.Notify.wait_until,
  ]

  var followed: Int? = none, next_heartbeat = Clock.monotonic() + heartbeat_interval
  var next_read = Clock.monotonic()
  loop {
    now = Clock.monotonic()
    var commands = List<Command>()
    while next_version(followed) is some(version) {
      followed = version.number
      commands.append(box.follow(version.jam.value, now))
    }

    commands.append(box.step_arpeggio(now))
    if not commands.is_empty() or now >= next_heartbeat {
      connection.send(if commands.is_empty() { wire.heartbeat } else { wire.commands(commands) })
      next_heartbeat = now + heartbeat_interval
    }

    connection.flush()  // `send` holds its bytes back while there's unread input.
    connection.mark_idle()
    if listener.is_draining() { fail listener.EndReason.draining }
    next_send = min(next_heartbeat, box.next_step() else next_heartbeat)
    wait_for_change(edit connection, followed, next_send, edit next_read)
  }
}

fn next_version(followed: Int?) -> Version? {
  shared_state.read(SharedHub, state => state.version_after(followed))
}

// Waits until there's a version after `followed`, or at most until the deadline. It also returns
// when it has read from the box, which it doesn't do before `next_read`.
fn wait_for_change(
  edit connection: Connection,
  followed: Int?,
  deadline: MonotonicTime,
  edit next_read: MonotonicTime,
) {
  now = Clock.monotonic()
  if now < next_read and not tasks.is_canceled() {
    _ = hub.jam_changed.wait_until(min(deadline, next_read) - now, () => is_behind(followed))
    return
  }

  event = connection.wait_for_input_or(hub.jam_changed, deadline - now, () => is_behind(followed))
  if event is :input {
    skip_heartbeats(edit connection)
    next_read = Clock.monotonic() + read_interval
  }
}

fn is_behind(followed: Int?) -> Bool {
  shared_state.read(SharedHub, state => state.latest.number != followed)
}

// A box may send nothing else, so its music never has to wait for the rest of a frame.
fn skip_heartbeats(edit connection: Connection) {
  if connection.buffered_size() == 0 { connection.fill_buffer() }
  count = min(connection.buffered_size(), max_read_size)
  if connection.buffered()[..count].any(size => size != 0) { fail Goodbye.bad_frame }
  connection.skip(count)
}
