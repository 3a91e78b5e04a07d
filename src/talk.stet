// Handles one connection, from its first frame to its goodbye.
import net
import shared_state
import sockets { Sockets }
import tasks
import server/listener { Connection }
import ./any_box { AnyBox }
import ./b_box { BBox }
import ./command { Command }
import ./hub { Hub, SharedHub, Version }
import ./jam { Gesture, TooManyNotes }
import ./music { Part, Shifts, no_shifts }
import ./v_box { VBox }
import ./wire { Goodbye, Request }

// A keyboard that loses power or Wi-Fi never closes its connection, so silence has to end it.
const max_silence = 5s

// A box hears from the hub at least this often, so it can tell a rest from a broken link.
const heartbeat_interval = 1s

// A box that loses power is only noticed because its machine stops acknowledging the heartbeats. It
// has to lose its place within 30 seconds, and to survive a dropout of 10. TCP doubles its wait at
// each try, so its first try after such a dropout may come over 20 seconds after that began.
const max_unacknowledged = 25s

// How long a box's input is left unread after each read. Without this, boxes that flood the hub
// with heartbeats would keep it busy, and delay everybody's notes.
const box_read_interval = 100ms

pub const options: listener.Options = listener.Options {
  max_connections: 256,
  idle_timeout: max_silence,
  request_read_timeout: max_silence,
  write_timeout: max_silence,
  files_per_connection: 0,
  shutdown_timeout: 4s,
  limits: tasks.Limits { cpu: :per_slice(10s), memory: 4 << 20 },
}

pub fn handle_connection(edit connection: Connection) {
  // A connection acts only for the player that it joined as, and that player always leaves.
  claim before Hub.play(_, _, player, _, _) { Hub.join returned some(player) }
  claim if succeeds or fails {
    every id: Int {
      not (Hub.leave(player: id) called) or take_player_id returned some(id)
    }
  }

  claim after take_player_id returned some(player) { Hub.leave(player: player) called }

  // The jam and the box get what the client sent, unchanged.
  claim before Hub.play(_, _, _, gesture, _) { last read_request returned :play(gesture) }
  claim before BBox.new(subscription) { last read_request returned :b_box(subscription) }
  claim before VBox.new(subscription) { last read_request returned :v_box(subscription) }

  {
    match read_request(edit connection, is_first: true) {
      :keyboard => serve_keyboard(edit connection)
      :b_box(subscription) => serve_box(edit connection, :b_box(BBox(subscription)))
      :v_box(subscription) => serve_box(edit connection, :v_box(VBox(subscription)))
      :heartbeat | :play(_) | :transpose(_, _) => fail Goodbye.bad_frame
    }
  } catch Goodbye(reason) {
    connection.send(wire.goodbye(reason))
  }
}

fn read_request(edit connection: Connection, is_first: Bool = false) -> Request {
  // It takes exactly one frame, however the client's bytes were split up.
  claim if succeeds {
    start = old connection.consumed.size
    start < connection.consumed.size
      and connection.consumed.size == start + 1 + connection.consumed[start]
      and wire.spells(connection.consumed[start + 1..], result)
  }

  connection.mark_idle()
  size = connection.read_exact(1)[0]

  // Waiting for the rest of a frame that can't be right would leave a keyboard's notes sounding.
  if size > wire.max_fixed_size {
    is_v = is_first and wire.is_v_size(size) and connection.peek(1) == ['V']
    if not is_v { fail Goodbye.bad_frame }
  }

  wire.parse_request(connection.read_exact(size)) else fail Goodbye.bad_frame
}

// However a keyboard's connection ends, even in a panic, its Seat is dropped and the player leaves.
unique type Seat { player: Int } cleanup leave(player)

fn take_player_id() -> Int? { shared_state.change(SharedHub, (state, _) => state.join()) }

fn leave(player: Int) {
  shared_state.change(SharedHub, (state, tx) => state.leave(edit tx, player))
}

fn Seat.play(self, gesture: Gesture, shifts: Shifts) {
  shared_state.change(
    SharedHub,
    (state, tx) => state.play(edit tx, @player, gesture, shifts),
  ) catch TooManyNotes(_) {
    fail Goodbye.too_many_notes
  }
}

fn serve_keyboard(edit connection: Connection) {
  // A part is shifted only by a `T` that this keyboard has sent for that part.
  claim before Hub.play(_, _, _, _, used) {
    every part: Part {
      shift = used[part]
      shift == 64 or read_request returned :transpose(part, shift)
    }
  }

  // The part's latest `T` is the one that counts.
  claim before Hub.play(_, _, _, _, used) {
    after read_request returned :transpose(part, sent) {
      shift = used[part]
      shift == sent or read_request returned :transpose(part, shift)
    }
  }

  player = take_player_id() else fail Goodbye.full
  seat = Seat { player }
  connection.send(wire.welcome)

  // A shift changes no note that's held, so it stays out of the jam, and wakes no box.
  var shifts = no_shifts
  loop {
    match read_request(edit connection) {
      :heartbeat => {}
      :play(gesture) => seat.play(gesture, shifts)
      :transpose(part, shift) => shifts[part] = shift
      :keyboard | :b_box(_) | :v_box(_) => fail Goodbye.bad_frame
    }

    // Let the boxes and the other players have a turn, however many frames are waiting.
    // `yield_now` would let a burst run on for more versions than the hub keeps.
    _ = tasks.sleep(0s)
  }
}

fn serve_box(edit connection: Connection, take box: AnyBox) {
  // On a system that lacks this option, a dead box keeps its place until TCP gives up.
  _ = Sockets.set_option(connection.socket, :user_timeout, :time(max_unacknowledged))
  limit_backlog(connection.socket)
  connection.send(wire.welcome)
  feed_box(edit connection, edit box) catch e {
    // A write may have stopped partway through a frame, and anything more would be misread.
    if e is listener.EndReason(:aborted) { fail e }

    // If the box is past reaching, this fails too, and the first failure is the one to report.
    as_cleanup(() => {
      connection.send(wire.commands(box.silence()))
      connection.flush()
      connection.mark_idle()
    }) catch _ {}

    fail e
  }
}

// A box skips to the present only while a write to it waits. Left alone, the system would take
// minutes of notes for a slow box before one did. This allows two packets, since with less a late
// acknowledgment could make a quick box miss part of a burst.
fn limit_backlog(socket: net.Conn) {
  // On a system that lacks these options, a slow box is still served, though it lags further.
  :ok(:number(packet_size)) = Sockets.get_option(socket, :segment_size) else return
  _ = Sockets.set_option(socket, :unsent_limit, :number(2 * packet_size))
}

// Sends the box its notes until the connection ends.
fn feed_box(edit connection: Connection, edit box: AnyBox) {
  // The box follows what the hub gives it, and has caught up whenever it waits for more.
  claim before BBox.follow(_, followed_jam, _) {
    last next_version returned some(version) and identical(followed_jam, version.jam.value)
  }

  claim before VBox.follow(_, followed_jam, _) {
    last next_version returned some(version) and identical(followed_jam, version.jam.value)
  }

  claim before wait_for_change(_, _, _, _) { last next_version returned none }

  // Any other wait may resume so late on a busy machine that a burst of notes outruns the box.
  // `Connection.read_some`, `Connection.wait_for` and `tasks.may_wait` all do.
  claim never uses tasks except [
    Connection.send,
    Connection.flush,
    Connection.mark_idle,
    Connection.fill_buffer,
    Connection.wait_for_input_or,
    listener.is_draining,
    shared_state.read,
    tasks.is_canceled,
    tasks.Notify.wait_until,
  ]

  var followed: Int? = none, next_heartbeat = Clock.monotonic() + heartbeat_interval
  var next_read = Clock.monotonic()
  loop {
    now = Clock.monotonic()
    var commands = List<Command>()
    while next_version(followed) is some(version) {
      followed = version.number
      commands.append(box.follow(version.jam.value, now))
    }

    commands.append(box.step_arpeggio(now))
    if not commands.is_empty() or now >= next_heartbeat {
      connection.send(if commands.is_empty() { wire.heartbeat } else { wire.commands(commands) })
      next_heartbeat = now + heartbeat_interval
    }

    connection.flush()  // `send` holds its bytes back while there's unread input.
    connection.mark_idle()
    if listener.is_draining() { fail listener.EndReason.draining }
    next_send = min(next_heartbeat, box.next_step() else next_heartbeat)
    wait_for_change(edit connection, followed, next_send, edit next_read)
  }
}

fn next_version(followed: Int?) -> Version? {
  shared_state.read(SharedHub, state => state.version_after(followed))
}

// Waits until there's a version after `followed`, or at most until the deadline. It also returns
// when it has read from the box, which it doesn't do before `next_read`.
fn wait_for_change(
  edit connection: Connection,
  followed: Int?,
  deadline: MonotonicTime,
  edit next_read: MonotonicTime,
) {
  now = Clock.monotonic()
  if now < next_read and not tasks.is_canceled() {
    _ = hub.jam_changed.wait_until(min(deadline, next_read) - now, () => is_behind(followed))
    return
  }

  event = connection.wait_for_input_or(hub.jam_changed, deadline - now, () => is_behind(followed))
  if event is :input {
    skip_heartbeats(edit connection)
    next_read = Clock.monotonic() + box_read_interval
  }
}

fn is_behind(followed: Int?) -> Bool {
  shared_state.read(SharedHub, state => state.latest.number != followed)
}

// A box may send nothing else, so its music never has to wait for the rest of a frame.
fn skip_heartbeats(edit connection: Connection) {
  if connection.buffered_size() == 0 { connection.fill_buffer() }
  count = min(connection.buffered_size(), 4096)
  if connection.buffered()[..count].any(size => size != 0) { fail Goodbye.bad_frame }
  connection.skip(count)
}

// The listener calls this whenever a connection ends, unless handle_connection returned normally.
pub fn send_goodbye(socket: net.Conn, end: listener.EndReason) {
  reason: Goodbye = match end {
    :full => :full
    :idle => :silent
    :draining => :shutdown
    :too_long => :bad_frame
    :stopped(_) | :closed | :aborted => return
  }

  _ = Net.write(socket, wire.goodbye(reason))
}
