// These tests run the real main on a simulated network and clock.
import server/scenarios { checkpoint, send_sigterm, udp_connect_to, write_bytes }

with scenarios

fn with_server(scenario: fn()) {
  scenarios.run(main, settings: ["--sensors", "127.0.0.1:8090"], () => {
    udp_connect_to("sensors", 8090)
    scenario()
  })
}

// Returns the reply, which is empty if none comes.
fn send(client: Str, datagram: Str) -> Text {
  write_bytes(client, datagram, 100ms).bytes().utf8_lossy().trim()
}

test "the line starts tripped" {
  with_server(() => {
    expect send("sensors", "status 7\n") == "status 7 ok tripped startup"
  })
}

test "a datagram that isn't a request gets no reply" {
  with_server(() => {
    expect send("sensors", each("hello", "status", "status -1", "status 1 ok guarding")) == ""
    expect send("sensors", "status 1") == "status 1 ok tripped startup"
  })
}

test "a shutdown is prompt and clean" {
  with_server(() => {
    since = checkpoint()
    send_sigterm()
    expect since.exit_codes() == [0] and checkpoint().at - since.at < 1000
  })
}
