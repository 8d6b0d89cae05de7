// Tries the built node over real sockets.
import exec
import json
import net
import settings

fn main() {
  program = Env.get("PROGRAM") else panic("PROGRAM isn't set")
  port = settings.port("PORT") else panic("PORT isn't set")
  command = exec.any_program(program, ["--listen", "127.0.0.1:{port}"])
  :started(server) = exec.start(command, exec.Start { output: :pipe, error: :inherit })
    else panic("the server didn't start")
  if Exec.stream(server, :output)?.next() is none { panic("the server didn't start") }

  var robots = List<net.Conn>()
  for _ in 0..100 { robots.push(net.connect("127.0.0.1", port)) }
  for robot in robots { robot.add("\{\"estimates\":[]}\n".bytes) }
  for robot in robots {
    if json.parse(robot.next() else []).at("tracks").items().count() != 0 { panic("wrong map") }
  }

  if exec.stop(server, :term, 10s) is not :exited(0) { panic("the server didn't stop cleanly") }
}
