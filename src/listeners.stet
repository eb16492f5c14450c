// Carries datagrams between a socket and the supervisor.
import net
import tasks
import server/mailbox
import ./backlog { Backlog }
import ./curtain { Settings }
import ./protocol { Answer, Listener, Message, Request }
import ./supervisor { Requests }
import ./warnings { Warnings }

// A reply that can't be sent at once is dropped, since a beam break may be waiting behind it.
const reply_timeout = 1ms

// While the sensors' port is falling behind, each datagram on the panel's waits this long.
const give_way_time = 1ms

// No UDP datagram is longer. A socket that had to drop long ones could say that it's empty when it
// isn't, so the listeners take them all, and drop those themselves.
const max_udp_size = 65_535

// Handles one datagram at a time, to keep their order. Returns when it's canceled, or when the
// socket or the supervisor has gone.
pub fn serve(listener: Listener, socket: net.Socket, settings: Settings) {
  // A reply goes to the latest datagram's sender, with an answer that was given after it arrived.
  claim before Udp.reply(_, to, bytes) {
    last receive_in_turn returned :ok(_, sender)
      and to == sender
      and last mailbox.call<Message, Answer>(_, message) returned answer
      and message is :request(request)
      and bytes == protocol.format_reply(request, answer).bytes
      and after receive_in_turn returned _ { mailbox.call called }
  }

  // Nothing is sent or received in any other way. The exception doesn't let off `Udp.reply_all`,
  // and `receive_in_turn` claims that it sends nothing.
  claim never uses Udp except [receive_in_turn, Udp.reply]

  // The supervisor gets what was parsed, and only from the port that it belongs on.
  claim before mailbox.call<Message, Answer>(_, message) {
    last protocol.parse_request(bytes) returned parsed and match message {
      :request(request) => parsed == request and match request {
        :report(_, _) => listener is :sensors
        :reset(_) | :forget(_, _) => listener is :panel
        :status(_) | :sensors(_) => true
      }
      :unreadable_break => parsed is none and bytes.contains("broken") and listener is :sensors
    }
  }

  // Every datagram that isn't too long is parsed, and it's parsed just as it came.
  claim before receive_in_turn {
    after receive_in_turn(_, _, received, _) returned :ok(_, _) {
      received.size > protocol.max_datagram_size or protocol.parse_request called
    }
  }

  claim before receive_in_turn(_, _, into, _) { into.is_empty() }
  claim before protocol.parse_request(bytes) {
    last receive_in_turn(_, _, received, _) returned :ok(_, _) and bytes == received
  }

  // The sensors' listener never skips a report that it could read.
  claim before receive_in_turn {
    listener is :panel
      or after protocol.parse_request returned some(:report(_, _)) { mailbox.call called }
  }

  // Nor does it skip a break that it couldn't.
  claim before receive_in_turn {
    listener is :panel or after protocol.parse_request(bytes) returned none {
      not bytes.contains("broken") or mailbox.call called
    }
  }

  var warnings = Warnings(), datagram = List<u8>()
  datagram.reserve(max_udp_size + 1)  // With this much room, receiving is twice as fast.
  loop {
    datagram.clear()
    sender = match receive_in_turn(listener, socket, edit datagram, settings.check_interval()) {
      :ok(_, peer) => peer
      :refused | :timed_out => continue
      :closed | :canceled | :malformed => return
    }

    handle(listener, socket, sender, datagram, edit warnings) catch _ { return }
  }
}

// Fails if the supervisor has gone, or if this task is canceled while it waits for an answer.
fn handle(
  listener: Listener,
  socket: net.Socket,
  sender: net.Peer,
  datagram: [u8],
  edit warnings: Warnings,
) {
  match classify(listener, datagram) {
    :request(request) => {
      answer = mailbox.call(Requests, :request(request))
      warnings.check_outcome(datagram, request, answer.outcome)
      reply = protocol.format_reply(request, answer)
      _ = tasks.limit_waits(reply_timeout, () => Udp.reply(socket, sender, reply))
    }
    :unreadable_break => {
      _ = mailbox.call(Requests, :unreadable_break)
      warnings.datagram_ignored(datagram, "unreadable")
    }
    :unreadable => warnings.datagram_ignored(datagram, "unreadable")
    :wrong_port => warnings.datagram_ignored(datagram, "wrong_port")
    :too_long => warnings.datagram_too_long()
  }
}

// What a datagram is to the listener that received it.
type Kind = request(Request) | unreadable_break | unreadable | wrong_port | too_long

fn classify(listener: Listener, datagram: [u8]) -> Kind {
  if datagram.size > protocol.max_datagram_size { return :too_long }

  match protocol.parse_request(datagram) {
    some(request) if is_allowed(listener, request) => :request(request)
    some(_) => :wrong_port
    none if listener is :sensors and protocol.mentions_break(datagram) => :unreadable_break
    none => :unreadable
  }
}

table is_allowed(listener: Listener, request: Request) -> Bool {
  :sensors | :report(_, _) => true
  :panel   | :reset(_)     => true
  :panel   | :forget(_, _) => true
  _        | :status(_)    => true
  _        | :sensors(_)   => true
  _        | _             => false
}

// Returns the next datagram, as `Udp.receive` does, once the other tasks have had their turn. If
// one is waiting already, it gives way to them. If none is, it notes that it has caught up, and
// waits. It gives up after `interval`, so that a quiet socket is soon noted again.
fn receive_in_turn(
  listener: Listener,
  socket: net.Socket,
  edit into: List<u8>,
  interval: Duration,
) -> Udp.receive {
  claim never uses Udp except [Udp.receive, Udp.receive_now]

  // What a socket gives is passed on as it came, and no datagram is passed over.
  claim before Udp.receive_now(_, given, _) { given == old into }
  claim Udp.receive_now.calls.size <= 1 and Udp.receive.calls.size <= 1
  claim before Udp.receive(_, given, _) {
    last Udp.receive_now(_, left, _) returned :empty and given == left
  }

  claim every size: Int, sender: net.Peer {
    (result == :ok(size, sender))
      == if Udp.receive called {
        last Udp.receive(_, received, _) returned :ok(size, sender) and into == received
      } else {
        last Udp.receive_now(_, received, _) returned :ok(size, sender) and into == received
      }
  }

  claim if Udp.receive_now returned :closed { result is :closed }

  // The socket is never asked to drop a datagram, so `:empty` means what it says.
  claim before Udp.receive_now(_, _, max_bytes) { max_bytes >= 65_535 }

  // The time is from before the socket was found empty, since a hold-up may come in between.
  claim before Backlog.note_catch_up(noted, at) {
    noted == listener
      and last Clock.monotonic returned at
      and after Clock.monotonic returned _ { Udp.receive_now returned :empty }
  }

  if tasks.is_canceled() { return :canceled }

  // Nothing may wait between this and the note, which mustn't predate the supervisor's last look.
  now = Clock.monotonic()
  match Udp.receive_now(socket, edit into, max_udp_size) {
    :ok(size, sender) => {
      give_way(listener, now, interval)
      :ok(size, sender)
    }
    :refused => :refused
    :closed => :closed
    :empty => {
      Backlog.note_catch_up(listener, now)
      tasks.limit_waits(interval, () => Udp.receive(socket, edit into, max_udp_size))
    }
  }
}

// A listener whose queue never empties never waits, so a flood could hold up the other tasks.
// Taking turns isn't enough for a large curtain, whose reports would fall behind the panel's slower
// requests. So the panel's listener also sleeps once the sensors' has been behind for `interval`.
fn give_way(listener: Listener, now: MonotonicTime, interval: Duration) {
  is_in_the_way = listener is :panel and now - Backlog.sensors_caught_up() > interval
  _ = tasks.sleep(if is_in_the_way { give_way_time } else { 0s })
}
