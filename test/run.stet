// Tries the built server on real sockets. It's run in an empty folder, with the program's path in
// PROGRAM and a free port in PORT.
import exec
import net
import settings

fn main() {
  program = Env.get("PROGRAM") else panic("PROGRAM isn't set")
  port = settings.port("PORT") else panic("PORT isn't set")
  command = exec.any_program(program, [
    "serve",
    "--listen",
    "127.0.0.1:{port}",
    "--data",
    "data",
    "--seed",
    "spring",
    "--zone",
    "UTC",
  ])
  :started(server) = exec.start(command, exec.Start { output: :pipe, error: :inherit })
    else panic("the server didn't start")
  if Exec.stream(server, :output)?.next() is none { panic("the server didn't start") }

  clerk = net.connect("127.0.0.1", port)
  clerk.add("SUMMON A\n".bytes)
  if clerk.next() != "OK\n".bytes { panic("the summons was refused") }

  if exec.stop(server, :term, 10s) is not :exited(0) { panic("the server didn't stop cleanly") }
}
