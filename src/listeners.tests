// These tests run a listener by itself, where its timing can be seen exactly.
import fake_net
import sim

const settings = Settings {
  beams: 1,
  a2_window: 1s,
  b1_window: 1s,
  b2_window: 1s,
  max_muting: 3s,
  max_stall: 200ms,
  max_gap: 300ms,
}

// A socket that can't send replies. `:timed_out` stands for a send buffer that stays full.
data UnsentReplies { result: Udp.reply }

UnsentReplies is Udp {
  forward listen, connect, connect_public, close
  forward write, write_all, send, send_public, receive, receive_now, reply_all

  fn reply(self, _socket: net.Socket, _to: net.Peer, _bytes: [u8]) -> Udp.reply {
    if @result is :timed_out { _ = tasks.sleep(forever) }
    @result
  }
}

// Stands in for the supervisor. Returns the time from the first request to the first report.
fn time_to_first_report() -> Duration {
  var first: MonotonicTime? = none
  loop {
    (ticket, message) = mailbox.receive(Requests) else panic("the listener has stopped")
    began = first else Clock.monotonic()
    if message is :request(:report(_, _)) { return Clock.monotonic() - began }

    first = began
    Requests.reply(ticket, Answer { outcome: :accepted, phase: :guarding })
  }
}

test "each reply that can't be sent holds up a beam break for at most a millisecond"
    with fake_net, Requests = mailbox.new() {
  (result, delay) =
    each((Udp.reply.refused, 0s), (Udp.reply.closed, 0s), (Udp.reply.timed_out, 1ms))

  // Only the listener's own waits should take time.
  sim.set_max_delay(0s)
  fake_net.Network.set_faults(fake_net.no_faults)
  socket = net.listen_udp("127.0.0.1", 7000)
  :ok(client) = Udp.connect("127.0.0.1", 7000) else panic("couldn't open a socket")

  // The two that get a warning in place of a reply mustn't add to the delay.
  for datagram in ["status 1", "status 2", "status 3", "unreadable", "reset 1", "beam1 2 broken"] {
    expect Udp.write(client, datagram) == :sent
  }

  with Udp = UnsentReplies { result } {
    expect tasks.cancel_when(time_to_first_report, () => serve(:sensors, socket, settings))
      == delay * 3
  }
}

test "the panel's queue gives way to the sensors' port, but only while that's falling behind"
    with fake_net, Requests = mailbox.new() {
  (behind, delay) = each((50ms, 0s), (51ms, 1ms))
  sim.set_max_delay(0s)
  fake_net.Network.set_faults(fake_net.no_faults)
  socket = net.listen_udp("127.0.0.1", 7001)
  :ok(client) = Udp.connect("127.0.0.1", 7001) else panic("couldn't open a socket")
  for _ in 0..10 { expect Udp.write(client, "sensors 1") == :sent }

  Backlog.note_catch_up(:sensors, Clock.monotonic())
  _ = tasks.sleep(behind)
  began = Clock.monotonic()
  tasks.cancel_when(
    () => for _ in 0..10 {
      (ticket, _) = mailbox.receive(Requests) else panic("the listener has stopped")
      Requests.reply(ticket, Answer { outcome: :accepted, phase: :guarding })
    },
    () => serve(:panel, socket, settings),
  )

  expect Clock.monotonic() - began == delay * 10
}
