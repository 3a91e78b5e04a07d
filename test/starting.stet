// Starts the built hub in ways that have to fail. Each time it says why, and exits with its code.
import exec
import settings
import ./client { join }
import ./frames { keyboard_hello }
import ./hub_process

fn check_refusal(command: exec.Command, code: Int, reason: Str, env: [exec.Variable] = []) {
  run = exec.run(command, exec.Start { env }, timeout: 10s)
  complaint = run.error.utf8_lossy()
  if run.status != :exited(code) or not complaint.contains(reason) {
    panic("expected {code} and \"{reason}\", but got {run.code()} and \"{complaint}\"")
  }

  if not run.unchecked_output.is_empty() { panic("a hub that didn't start printed something") }
}

fn main() {
  port = settings.port("PORT") else panic("PORT isn't set")
  check_refusal(hub_process.command_with([]), 2, "--listen")
  check_refusal(hub_process.command_with(["--listen", "nonsense"]), 2, "--listen")
  check_refusal(hub_process.command(port), 2, "64 MB", env: [hub_process.memory_limit(63)])

  hub = hub_process.start_with_least_memory(port)
  check_refusal(hub_process.command(port), 1, "in use")
  _ = join(port, keyboard_hello)
  hub_process.stop(hub)
}
