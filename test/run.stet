// Checks the built server on real sockets and a real clock. It runs in an empty folder, with the
// program's path in PROGRAM and a free port in PORT.
import exec
import net
import settings
import tasks

fn connect(port: net.Port) -> net.Socket {
  :ok(socket) = Udp.connect("127.0.0.1", port) else panic("couldn't open a socket")
  socket
}

fn expect_reply(socket: net.Socket, request: Str, expected: Str) {
  if Udp.write(socket, request) is not :sent { panic("couldn't send {request}") }
  var reply = List<u8>()
  _ = tasks.limit_waits(10s, () => Udp.receive(socket, edit reply, 512))
  if reply != "{expected}\n" { panic("{request} got {reply.utf8_lossy()}, not {expected}") }
}

fn main() {
  program = Env.get("PROGRAM") else panic("PROGRAM isn't set")
  port = settings.port("PORT") else panic("PORT isn't set")
  panel_port = net.Port.of(port.number() + 1) else panic("PORT is too high")
  flags = "--sensors 127.0.0.1:{port} --panel 127.0.0.1:{panel_port} --beams 1"
    + " --a2-window 20s --b1-window 20s --b2-window 20s --max-muting 200ms"
  command = exec.any_program(program, flags.words().map(word => "{word}"))
  :started(server) = exec.start(command, exec.Start { output: :pipe, error: :inherit })
    else panic("the server didn't start")
  if Exec.stream(server, :output)?.next() is none { panic("the server didn't start") }

  sensors = connect(port)
  for label in ["A1", "A2", "B1", "B2", "beam1"] {
    expect_reply(sensors, "{label} 1 clear", "{label} 1 ok tripped startup")
  }

  expect_reply(connect(panel_port), "reset 1", "reset 1 ok guarding")
  for label in ["A1", "A2", "B1"] {
    expect_reply(sensors, "{label} 2 broken", "{label} 2 ok guarding")
  }

  expect_reply(sensors, "B2 2 broken", "B2 2 ok muted")
  _ = tasks.sleep(200ms)
  expect_reply(sensors, "status 1", "status 1 ok tripped muting_timeout")

  if exec.stop(server, :term, 10s) is not :exited(0) { panic("the server didn't stop cleanly") }
}
