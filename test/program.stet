// What the scripts in this folder share.
import exec
import settings

// Starts the built server, and waits until it says that it's ready.
pub fn start() -> exec.Child {
  path = settings.program("PROGRAM") else panic("PROGRAM isn't set")
  options = exec.Start { output: :pipe, error: :inherit, overrides: exec.any_environment() }
  :started(server) = exec.start(path, options) else panic("the server didn't start")
  if Exec.stream(server, :output)?.next() is none { panic("the server didn't start") }
  server
}
