// Starts and stops the built hub, whose path is in PROGRAM.
import exec
import net

pub fn command(port: net.Port) -> exec.Command { command_with(["--listen", "127.0.0.1:{port}"]) }

pub fn command_with(arguments: [Text]) -> exec.Command {
  program = Env.get("PROGRAM") else panic("PROGRAM isn't set")
  exec.any_program(program, arguments)
}

// Returns once the hub is listening.
pub fn start(hub_command: exec.Command, options: exec.Start) -> exec.Child {
  :started(hub) = exec.start(hub_command, options) else panic("the hub couldn't be run")
  if Exec.stream(hub, :output)?.next() is none { panic("the hub didn't start") }
  hub
}

pub fn stop(hub: exec.Child) {
  if exec.stop(hub, :term, 10s) is not :exited(0) { panic("the hub didn't stop cleanly") }
}

// Starts a hub with this many MB of memory. If it refuses, it has to say how many it needs, and
// then start with just that many.
pub fn start_with_memory(port: net.Port, megabytes: Int) -> exec.Child {
  options = exec.Start { output: :pipe, error: :pipe, env: [memory_limit(megabytes)] }
  :started(hub) = exec.start(command(port), options) else panic("the hub couldn't be run")
  if Exec.stream(hub, :output)?.next() is not none { return hub }

  complaint = (Exec.stream(hub, :error)?.next() else []).utf8_lossy()
  needed = amount_in(complaint) else panic("the hub didn't say how much it needs: {complaint}")
  if needed <= megabytes or exec.wait_for_end(hub) is not :exited(2) {
    panic("the hub didn't refuse {megabytes} MB properly: {complaint}")
  }

  start(command(port), exec.Start { output: :pipe, error: :inherit, env: [memory_limit(needed)] })
}

// No Stet program runs in less than 16 MB.
pub fn start_with_least_memory(port: net.Port) -> exec.Child { start_with_memory(port, 16) }

pub fn memory_limit(megabytes: Int) -> exec.Variable {
  exec.Variable { name: "STET_MEMORY", value: "{megabytes}M" }
}

fn amount_in(complaint: Str) -> Int? {
  setting = try complaint.cut_text("STET_MEMORY=").1
  setting.cut('M').0.to_int()
}
