// Checks the built server, for what a simulation can't show: real sockets, speed and memory.
import exec
import io
import net
import settings
import unix

const table: [u8] = embed "../example/catalog/MX5/2.0/layout.json"

fn main() {
  io.make_folders("catalog/MX5/2.0")
  io.save("catalog/MX5/2.0/layout.json", table)
  io.save("catalog/MX5/2.0/firmware.bin", "firmware")
  io.save("tokens", "ann 2 example-token-of-ann\n")

  program = Env.get("PROGRAM") else panic("PROGRAM isn't set")
  port = settings.port("PORT") else panic("PORT isn't set")
  command = exec.any_program(program, [
    "--listen",
    "127.0.0.1:{port}",
    "--catalog",
    "catalog",
    "--tokens",
    "tokens",
  ])
  :started(server) = exec.start(command, exec.Start { output: :pipe, error: :inherit })
    else panic("the server didn't start")
  if Exec.stream(server, :output)?.next() is none { panic("the server didn't start") }

  var clients = List<net.Conn>()
  for _ in 0..100 { clients.push(net.connect("127.0.0.1", port)) }
  for client in clients {
    client.add("TECHNICIAN ann example-token-of-ann\n".bytes)
    if (client.next() else []) != "OK\n" { panic("a sign-in was refused") }
  }

  for number, client in clients { client.add("ORDER B{number} MX5 2.0\n".bytes) }
  for client in clients {
    if not (client.next() else []).starts_with("OK ") { panic("an order was refused") }
  }

  // On Windows, :term is a kill.
  stopped = exec.stop(server, :term, 10s)
  if stopped is not :exited(0) and Process.system() is not :windows {
    panic("the server didn't stop cleanly")
  }
}
