// Carries datagrams between a socket and the supervisor.
import net
import tasks
import server/mailbox
import ./protocol { Request }
import ./supervisor { Requests }

// A reply that can't be sent at once is dropped, since a beam break may be waiting behind it.
const reply_timeout = 1ms

// The panel has a port of its own, so that a firewall can keep resets from the sensors' network.
pub type Listener = sensors | panel

table is_allowed(listener: Listener, request: Request) -> Bool {
  :sensors | :report(_, _) => true
  :panel   | :reset(_)     => true
  _        | :status(_)    => true
  _        | _             => false
}

// Handles one datagram at a time, to keep their order. Returns when it's canceled, or when the
// socket or the supervisor has gone.
pub fn serve(listener: Listener, socket: net.Socket) {
  loop {
    var datagram = List<u8>()
    sender = match Udp.receive(socket, edit datagram, protocol.max_datagram_size) {
      :ok(_, peer) => peer
      :refused | :timed_out => continue
      :closed | :canceled | :malformed => return
    }

    request = protocol.parse_request(datagram) else continue
    if not is_allowed(listener, request) { continue }

    answer = mailbox.call(Requests, request) catch _ { return }
    reply = protocol.format_reply(request, answer)
    _ = tasks.limit_waits(reply_timeout, () => Udp.reply(socket, sender, reply))
  }
}
