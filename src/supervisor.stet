// The one task that owns the curtain's state. The listeners call it through a mailbox.
import server/mailbox
import ./curtain { Curtain, Outcome, Settings }
import ./protocol { Answer, Request }

pub shared port Requests = mailbox.Mailbox<Request, Answer>

// Answers requests in order of arrival, until it's canceled.
pub fn run(settings: Settings) {
  var state = Curtain.new(settings)
  mailbox.serve(Requests, request => {
    outcome = apply(edit state, request)
    Answer { outcome, phase: state.phase }
  })
}

fn apply(edit state: Curtain, request: Request) -> Outcome {
  match request {
    :report(sensor, reading) => state.report(sensor, reading)
    :reset(number) => state.reset(number)
    :status(_) => :accepted
  }
}
