// The one task that owns the curtain's state. The listeners call it through a mailbox.
import tasks
import server/mailbox
import ./curtain { Curtain, Outcome, Phase, Settings }
import ./journal
import ./protocol { Answer, Request }

pub shared port Requests = mailbox.Mailbox<Request, Answer>

// Answers requests in order of arrival, until it's canceled. It also wakes at each deadline, so
// that the line trips on time even if nothing arrives.
pub fn run(settings: Settings) {
  // A caller is told what became of its own request, and the phase that this left the line in.
  claim before Requests.reply(ticket, answer) {
    last mailbox.receive<Request, Answer> returned some((asker, asked))
      and ticket == asker
      and last apply(state, request) returned outcome
      and request == asked
      and answer.outcome == outcome
      and answer.phase == state.phase
      and after mailbox.receive<Request, Answer> returned _ { apply called }
  }

  // The supervisor never makes up a report or a reset of its own.
  claim never uses Curtain.report except [apply]
  claim never uses Curtain.reset except [apply]
  claim before apply(_, request) {
    last mailbox.receive<Request, Answer> returned some((_, asked)) and request == asked
  }

  // A request is judged by a time that was read after it arrived, so no answer outlives a deadline.
  claim before apply(state, _) {
    last Clock.monotonic returned now
      and state.now == now
      and after mailbox.receive<Request, Answer> returned _ { Clock.monotonic called }
  }

  // The journal is given every change of phase, before the next one and before anyone is told.
  claim before journal.record_change(previous, _) { is_last_recorded(previous) }
  claim before apply(state, _) { is_last_recorded(state.phase) }
  claim before Requests.reply(_, answer) { is_last_recorded(answer.phase) }

  // The log ends with the line tripped, so no muting cycle is left open.
  claim last journal.record_change(_, state) returned _ and state.phase is :tripped(_)

  // A second curtain would have forgotten the sequence numbers.
  claim Curtain.new.calls.size <= 1

  var state = Curtain.new(settings, Clock.monotonic())
  journal.record_start(state)

  while not tasks.is_canceled() {
    call = tasks.limit_waits(state.time_left(), () => mailbox.receive(Requests))
    now = Clock.monotonic()
    change(edit state, (edit curtain) => curtain.advance(now))

    (ticket, request) = call else continue
    outcome = change(edit state, (edit curtain) => apply(edit curtain, request))
    Requests.reply(ticket, Answer { outcome, phase: state.phase })
  }

  Requests.close()
  change(edit state, (edit curtain) => curtain.shut_down())
}

spec fn is_last_recorded(phase: Phase) -> Bool {
  if journal.record_change called {
    last journal.record_change(_, state) returned _ and state.phase == phase
  } else {
    last journal.record_start(state) returned _ and state.phase == phase
  }
}

// Every change goes through here, so that the log misses none.
fn change<R: Owned>(edit state: Curtain, step: fn(edit Curtain) -> R) -> R {
  before = state.phase
  result = step(edit state)
  journal.record_change(before, state)
  result
}

fn apply(edit state: Curtain, request: Request) -> Outcome {
  claim never panics

  claim match request {
    :report(sensor, reading) => Curtain.report(_, sensor, reading) returned result
    :reset(number) => Curtain.reset(_, number) returned result
    :status(_) => result is :accepted and identical(state, old state)
  }

  claim before Curtain.report(_, sensor, reading) { request == :report(sensor, reading) }
  claim before Curtain.reset(_, number) { request == :reset(number) }

  match request {
    :report(sensor, reading) => state.report(sensor, reading)
    :reset(number) => state.reset(number)
    :status(_) => :accepted
  }
}
