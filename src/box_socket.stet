// The options for a box's socket, which decide how the system treats a box that's dead or slow.
import net
import sockets { Sockets }

// A box that loses power is only noticed because its machine stops acknowledging the heartbeats. It
// has to lose its place within 30 seconds, and to survive a dropout of 10. TCP doubles its wait at
// each try, so its first try after such a dropout may come over 20 seconds after that began.
const max_unacknowledged = 25s

pub fn configure(socket: net.Conn) {
  limit_unacknowledged_time(socket)
  limit_backlog(socket)
}

fn limit_unacknowledged_time(socket: net.Conn) {
  // On a system that lacks this option, a dead box keeps its place until TCP gives up.
  _ = Sockets.set_option(socket, :user_timeout, :time(max_unacknowledged))
}

// A box skips to the present only while a write to it waits. Left alone, the system would take
// minutes of notes for a slow box before one did. This allows two packets, since with less a late
// acknowledgment could make a quick box miss part of a burst.
fn limit_backlog(socket: net.Conn) {
  // On a system that lacks these options, a slow box is still served, though it lags further.
  :ok(:number(packet_size)) = Sockets.get_option(socket, :segment_size) else return
  _ = Sockets.set_option(socket, :unsent_limit, :number(2 * packet_size))
}
