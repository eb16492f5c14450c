// Sockets that fail or are slow, which the simulated network's never are.
import net
import tasks
import server/scenarios { wait }
import ./devices { Device }

// A datagram that names one of `receive`'s other results arrives as that result.
pub data FaultyUdp {}

pub FaultyUdp is Udp {
  forward listen, connect, connect_public, close
  forward write, write_all, send, send_public, reply, reply_all

  // This leaves every datagram to `receive`.
  fn receive_now(self, _socket: net.Socket, edit _into: List<u8>, _max: Int) -> Udp.receive_now {
    :empty
  }

  fn receive(self, socket: net.Socket, edit into: List<u8>, max_bytes: Int) -> Udp.receive {
    received = Udp.receive(socket, edit into, max_bytes)
    match into.utf8_lossy() {
      "refused" => :refused
      "timed_out" => :timed_out
      "closed" => :closed
      "malformed" => :malformed
      else => received
    }
  }
}

// The reply to a poll with this number can't be sent, so its listener spends a millisecond on it.
pub const slow_poll = "status 999"

pub data SlowUdp {}

pub SlowUdp is Udp {
  forward listen, connect, connect_public, close
  forward write, write_all, send, send_public, receive, reply_all

  // A real socket also says that it's empty after dropping datagrams, if there are many in a row.
  fn receive_now(self, socket: net.Socket, edit into: List<u8>, max_bytes: Int) -> Udp.receive_now {
    received = Udp.receive_now(socket, edit into, 65_535)
    if into.size <= max_bytes { return received }

    into.clear()
    :empty
  }

  fn reply(self, socket: net.Socket, to: net.Peer, bytes: [u8]) -> Udp.reply {
    if not bytes.starts_with(slow_poll) { return Udp.reply(socket, to, bytes) }

    _ = tasks.sleep(forever)
    :timed_out
  }
}

// Sends slow polls a little faster than they can be answered.
pub fn flood(port: net.Port, time: Duration) {
  device = Device(port)
  for _ in 0..time / 10ms {
    for _ in 0..11 { device.post(slow_poll) }

    wait(10ms)
  }
}
