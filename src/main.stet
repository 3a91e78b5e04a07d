// jamhub --listen HOST:PORT
//
// Copies live notes from keyboards to sound boxes that have very few voices.

import cli
import net
import runtime
import sockets
import tasks
import server/listener
import ./hangup { TermOrHangup }
import ./hub { SharedHub }
import ./listening
import ./talk

data Options is cli.Cli {
  listen: net.Address,  // where keyboards and boxes connect
}

// Near its memory limit the runtime stops whatever needs more, even a player's leaving. So the hub
// has to have room for its largest jam. That takes about 40 MB, mostly for the versions that
// hub.stet keeps, and the runtime begins to refuse at three quarters of the limit.
const needed_megabytes = 64

// The exit code is 2 for a bad option or too little memory, and 1 for any other failure.
fn main() {
  Options { listen: address } = cli.read<Options>("jamhub")
  if runtime.read(:memory_limit) is some(limit) and limit < needed_megabytes << 20 {
    Log.line("jamhub needs {needed_megabytes} MB of memory, as in STET_MEMORY={needed_megabytes}M")
    tasks.quit(2)
  }

  sockets.receive_signals([:hup], hangups => {
    with SharedHub = hub.new(), Signal = TermOrHangup { hangups } {
      has_listened = listener.serve(
        address.host,
        address.port,
        listening.options,
        port => Console.line("listening on {address.line_with_port(port)}"),
        connection => talk.handle_connection(edit connection),
        talk.send_goodbye,
      )
      if not has_listened { tasks.quit(1) }
    }
  })
}
