// The one task that owns the curtain's state. The listeners call it through a mailbox.
import server/mailbox
import ./curtain { Curtain }
import ./protocol { Answer, Request }

pub shared port Requests = mailbox.Mailbox<Request, Answer>

// Answers requests in order of arrival, until it's canceled.
pub fn run() {
  state = Curtain.new()
  mailbox.serve(Requests, request => answer(state, request))
}

fn answer(state: Curtain, request: Request) -> Answer {
  match request {
    :status(number) => Answer { number, phase: state.phase }
  }
}
