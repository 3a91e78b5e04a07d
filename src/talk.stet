// Hands a connection to a keyboard's or a box's code, by its first frame, and says its goodbye.
import net
import server/listener { Connection }
import ./b_box { BBox }
import ./box_feed { serve_box }
import ./hub { Hub }
import ./keyboard { serve_keyboard, take_player_id }
import ./reading { read_request }
import ./v_box { VBox }
import ./wire { Goodbye }

pub fn handle_connection(edit connection: Connection) {
  // Rule "no stuck notes": a connection acts only for the player that it joined as, and that player
  // always leaves.
  claim before Hub.play(_, _, player, _, _) { Hub.join returned some(player) }
  claim if succeeds or fails {
    every id: Int {
      not (Hub.leave(player: id) called) or take_player_id returned some(id)
    }
  }

  claim after take_player_id returned some(player) { Hub.leave(player: player) called }

  // The jam and the box get what the client sent, unchanged.
  claim before Hub.play(_, _, _, gesture, _) { last read_request returned :play(gesture) }
  claim before BBox.new(subscription) { last read_request returned :b_box(subscription) }
  claim before VBox.new(subscription) { last read_request returned :v_box(subscription) }

  {
    match read_request(edit connection, is_first: true) {
      :keyboard => serve_keyboard(edit connection)
      :b_box(subscription) => serve_box(edit connection, :b_box(BBox(subscription)))
      :v_box(subscription) => serve_box(edit connection, :v_box(VBox(subscription)))
      :heartbeat | :play(_) | :transpose(_, _) => fail Goodbye.bad_frame
    }
  } catch Goodbye(reason) {
    connection.send(wire.goodbye(reason))
  }
}

// The listener calls this whenever a connection ends, unless handle_connection returned normally.
pub fn send_goodbye(socket: net.Conn, end: listener.EndReason) {
  reason: Goodbye = match end {
    :full => :full
    :idle => :silent
    :draining => :shutdown
    :too_long => :bad_frame
    :stopped(_) | :closed | :aborted => return
  }

  _ = Net.write(socket, wire.goodbye(reason))
}
