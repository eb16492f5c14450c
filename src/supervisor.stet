// The one task that owns the curtain's state. The listeners call it through a mailbox.
import tasks
import server/mailbox
import ./curtain { Curtain, Outcome, Settings }
import ./protocol { Answer, Request }

pub shared port Requests = mailbox.Mailbox<Request, Answer>

// Answers requests in order of arrival, until it's canceled. It also wakes at each deadline, so
// that the line trips on time even if nothing arrives.
pub fn run(settings: Settings) {
  var state = Curtain.new(settings, Clock.monotonic())
  while not tasks.is_canceled() {
    call = tasks.limit_waits(state.time_left(), () => mailbox.receive(Requests))
    state.advance(Clock.monotonic())
    (ticket, request) = call else continue
    outcome = apply(edit state, request)
    Requests.reply(ticket, Answer { outcome, phase: state.phase })
  }

  Requests.close()
}

fn apply(edit state: Curtain, request: Request) -> Outcome {
  match request {
    :report(sensor, reading) => state.report(sensor, reading)
    :reset(number) => state.reset(number)
    :status(_) => :accepted
  }
}
