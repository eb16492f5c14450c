// Carries datagrams between a socket and the supervisor.
import logging
import net
import tasks
import server/mailbox
import ./protocol { Answer, Request }
import ./supervisor { Requests }

// A reply that can't be sent at once is dropped, since a beam break may be waiting behind it.
const reply_timeout = 1ms

// The panel has a port of its own, so that a firewall can keep resets from the sensors' network.
pub type Listener = sensors | panel

table is_allowed(listener: Listener, request: Request) -> Bool {
  :sensors | :report(_, _) => true
  :panel   | :reset(_)     => true
  _        | :status(_)    => true
  _        | _             => false
}

// Staff need a warning of a sensor that goes unheard, and of a reset that's refused. But a flood of
// them could crowd the trips out of the log.
const warning_interval = 1s

type Warnings { quiet_until: MonotonicTime = MonotonicTime.distant_past() }

fn Warnings.warn(edit self, message: LogLine, fields: [(LogLine, LogLine)]) {
  now = Clock.monotonic()
  if now < @quiet_until { return }

  @quiet_until = now + warning_interval
  logging.warn(message, fields)
}

fn Warnings.ignored(edit self, datagram: [u8], reason: LogLine) {
  @warn("datagram ignored", [("reason", reason), ("text", "{datagram.utf8_lossy().trim()}")])
}

// Handles one datagram at a time, to keep their order. Returns when it's canceled, or when the
// socket or the supervisor has gone.
pub fn serve(listener: Listener, socket: net.Socket) {
  // A reply goes to the latest datagram's sender, with an answer that was given after it arrived.
  claim before Udp.reply(_, to, bytes) {
    last Udp.receive returned :ok(_, sender)
      and to == sender
      and last mailbox.call<Request, Answer>(_, request) returned answer
      and bytes == protocol.format_reply(request, answer).bytes
      and after Udp.receive returned _ { mailbox.call called }
  }

  // Nothing is sent in any other way.
  claim never uses Udp except [Udp.receive, Udp.reply]
  claim never uses Udp.reply_all

  // The supervisor gets what was parsed, and only from the port that it belongs on.
  claim before mailbox.call<Request, Answer>(_, request) {
    last protocol.parse_request returned parsed and parsed == request and match request {
      :report(_, _) => listener is :sensors
      :reset(_) => listener is :panel
      :status(_) => true
    }
  }

  // Every datagram is parsed, and it's parsed just as it came.
  claim before Udp.receive {
    after Udp.receive returned :ok(_, _) { protocol.parse_request called }
  }

  claim before Udp.receive(_, into, _) { into.is_empty() }
  claim before protocol.parse_request(bytes) {
    last Udp.receive(_, received, _) returned :ok(_, _) and bytes == received
  }

  // The sensors' listener never skips a report that it could read.
  claim before Udp.receive {
    listener is :panel
      or after protocol.parse_request returned some(:report(_, _)) { mailbox.call called }
  }

  var warnings = Warnings {}, refusals = Warnings {}
  loop {
    var datagram = List<u8>()
    sender = match Udp.receive(socket, edit datagram, protocol.max_datagram_size) {
      :ok(_, peer) => peer
      :refused | :timed_out => continue
      :closed | :canceled | :malformed => return
    }

    request = protocol.parse_request(datagram) else {
      warnings.ignored(datagram, "unreadable")
      continue
    }

    if not is_allowed(listener, request) {
      warnings.ignored(datagram, "wrong_port")
      continue
    }

    answer = mailbox.call(Requests, request) catch _ { return }

    // Repeats are routine, but an older number may mean that the sender has restarted.
    if answer.outcome is :ignored(highest) and request.number() < highest {
      warnings.ignored(datagram, "older_number")
    }

    if answer.outcome is :refused(blocker) {
      match blocker {
        :sensor(sensor) => refusals.warn("reset refused", [("sensor", "{sensor.label()}")])
        :stall => refusals.warn("reset refused", [("reason", "stalled")])
      }
    }

    reply = protocol.format_reply(request, answer)
    _ = tasks.limit_waits(reply_timeout, () => Udp.reply(socket, sender, reply))
  }
}
