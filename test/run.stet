// Tries the built relay on real sockets. It runs in an empty folder, with the program's path in
// PROGRAM and a free port in PORT.
import exec
import io
import net
import settings

fn main() {
  program = Env.get("PROGRAM") else panic("PROGRAM isn't set")
  port = settings.port("PORT") else panic("PORT isn't set")
  io.save("staff.csv", "id\nann\nbea\n")
  io.save("callers", "ann 0 secret-token-of-ann\nbea 0 secret-token-of-bea\n")
  io.save("advisers", "pat 0 secret-token-of-pat\n")

  command = exec.any_program(program, [
    "--listen=127.0.0.1:{port}",
    "--promise=2",
    "--staff=staff.csv",
    "--caller-tokens=callers",
    "--adviser-tokens=advisers",
  ])
  :started(relay) = exec.start(command, exec.Start {
    output: :pipe,
    error: :inherit,
    settings: [exec.EnvVar { name: "PLAINTEXT", value: "1" }],
  }) else panic("the relay didn't start")

  if Exec.stream(relay, :output)?.next() is none { panic("the relay didn't start") }

  caller = net.connect("127.0.0.1", port)
  caller.add("CALL secret-token-of-ann\n".bytes)
  if not (caller.next() else []).starts_with("WELCOME 2\n") { panic("no welcome") }
  if exec.stop(relay, :term, 10s) is not :exited(0) { panic("the relay didn't stop cleanly") }
}
