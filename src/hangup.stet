// Has SIGHUP, which a terminal sends as it closes, stop the listener just as SIGTERM does.
import sockets { SignalQueue }
import tasks

// The queue is for SIGHUP, and stays empty under nohup. Each one ends just one wait, which is all
// that a single listener needs.
pub data TermOrHangup { hangups: read SignalQueue }

pub TermOrHangup is Signal {
  fn wait_for_term(self) -> Signal.wait_for_term {
    (term, hangup) = tasks.race(() => Signal.wait_for_term(), () => @hangups.next())
    if hangup is none { term } else { :stop }
  }
}
