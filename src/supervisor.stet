// The one task that owns the curtain's state. The listeners call it through a mailbox.
import tasks
import server/mailbox
import ./backlog { Backlog }
import ./curtain { Attention, Curtain, Outcome, Phase, Settings }
import ./journal
import ./protocol { Answer, Message }

pub shared port Requests = mailbox.Mailbox<Message, Answer>

// Answers requests in order of arrival, until it's canceled. It also wakes by itself, so that a
// deadline or a hold-up trips the line even if nothing arrives. No request is older than `began`.
pub fn run(settings: Settings, began: MonotonicTime) {
  // A caller is told what became of its own request, and the phase that this left the line in.
  claim before Requests.reply(ticket, answer) {
    last mailbox.receive<Message, Answer> returned some((asker, asked))
      and ticket == asker
      and last apply(state, message) returned outcome
      and message == asked
      and answer.outcome == outcome
      and answer.phase == state.phase
      and (message is not :request(:sensors(_)) or answer.attention == state.needing_attention())
      and after mailbox.receive<Message, Answer> returned _ { apply called }
  }

  // The supervisor never makes up a report, a break, a reset or a `forget` of its own.
  claim never uses Curtain.hear_unreadable_break except [apply]
  claim never uses Curtain.report except [apply]
  claim never uses Curtain.reset except [apply]
  claim never uses Curtain.forget except [apply]
  claim before apply(_, message) {
    last mailbox.receive<Message, Answer> returned some((_, asked)) and message == asked
  }

  // A request is judged by a time that was read after it arrived, so no answer outlives a deadline.
  claim before apply(state, _) {
    last Clock.monotonic returned now
      and state.now == now
      and after mailbox.receive<Message, Answer> returned _ { Clock.monotonic called }
  }

  // The rules are told that the sensors' port has caught up only when its listener has noted that.
  claim before Curtain.advance(_, _, catch_ups) { last Backlog.take_catch_ups returned catch_ups }

  // The journal is given every change of phase, before the next one and before anyone is told.
  claim before journal.record_change(previous, _) { is_last_recorded(previous) }
  claim before apply(state, _) { is_last_recorded(state.phase) }
  claim before Requests.reply(_, answer) { is_last_recorded(answer.phase) }

  // It's also given each beam that's forgotten, before anyone is told, and no other.
  claim before Requests.reply(_, answer) {
    if answer.outcome is :forgot(beam) {
      after apply returned _ { journal.record_forgotten(beam) called }
    }
  }

  claim before journal.record_forgotten(beam) { last apply returned :forgot(beam) }

  // The same goes for each entry during a trip.
  claim before Requests.reply(_, answer) {
    if answer.outcome is :entered(beam) {
      after apply returned _ { journal.record_entry(beam) called }
    }
  }

  claim before journal.record_entry(beam) { last apply returned :entered(beam) }

  // The log ends with the line tripped, so no muting cycle is left open.
  claim last journal.record_change(_, state) returned _ and state.phase is :tripped(_)

  // A second curtain would have forgotten the sequence numbers.
  claim Curtain.new.calls.size <= 1

  // The rules go by the settings that were given, and nothing else changes their state or puts
  // back an earlier one. So what's proved of each step holds for the whole run.
  claim before Curtain.advance(state, _, _) { is_latest(state) and state.settings == settings }
  claim before apply(state, _) { is_latest(state) }
  claim before Curtain.shut_down(state) { is_latest(state) }
  claim before journal.record_change(_, state) {
    is_latest(state) or (last Curtain.shut_down(left) returned _ and identical(state, left))
  }

  // A `shutdown` trip means that the supervisor has stopped answering.
  claim before Curtain.shut_down { Requests.close called }

  var state = Curtain.new(settings, began)
  journal.record_start(state)

  while not tasks.is_canceled() {
    invariant is_latest(state)

    call = tasks.limit_waits(state.time_to_sleep(), () => mailbox.receive(Requests))

    // This is a look, which finds any hold-up. src/curtain/hold_ups.stet says how.
    catch_ups = Backlog.take_catch_ups()
    now = Clock.monotonic()
    change(edit state, (edit curtain) => curtain.advance(now, catch_ups))

    (ticket, message) = call else continue
    outcome = change(edit state, (edit curtain) => apply(edit curtain, message))
    if outcome is :entered(beam) { journal.record_entry(beam) }
    if outcome is :forgot(beam) { journal.record_forgotten(beam) }

    attention: List<Attention> = if message is :request(:sensors(_)) {
      state.needing_attention()
    } else {
      []
    }

    Requests.reply(ticket, Answer { outcome, phase: state.phase, attention })
  }

  Requests.close()
  change(edit state, (edit curtain) => curtain.shut_down())
}

// Whether this is the curtain as the latest time or request left it.
spec fn is_latest(state: Curtain) -> Bool {
  if Curtain.advance never called {
    last Curtain.new returned left and identical(state, left)
  } else if after Curtain.advance returned _ { apply called } {
    last apply(left, _) returned _ and identical(state, left)
  } else {
    last Curtain.advance(left, _, _) returned _ and identical(state, left)
  }
}

spec fn is_last_recorded(phase: Phase) -> Bool {
  if journal.record_change called {
    last journal.record_change(_, state) returned _ and state.phase == phase
  } else {
    last journal.record_start(state) returned _ and state.phase == phase
  }
}

// Every change goes through here, so that the log misses none.
fn change<R: Owned>(edit state: Curtain, step: fn(edit Curtain) -> R) -> R {
  before = state.phase
  result = step(edit state)
  journal.record_change(before, state)
  result
}

fn apply(edit state: Curtain, message: Message) -> Outcome {
  claim never panics

  claim match message {
    :request(:report(sensor, reading)) =>
      last Curtain.report(left, sensor, reading, _) returned result and identical(state, left)
    :request(:reset(number)) =>
      last Curtain.reset(left, number, _) returned result and identical(state, left)
    :request(:forget(number, sensor)) =>
      last Curtain.forget(left, number, sensor) returned result and identical(state, left)
    :request(:status(_) | :sensors(_)) => result is :accepted and identical(state, old state)
    :unreadable_break => result is :accepted
      and last Curtain.hear_unreadable_break(left) returned _
      and identical(state, left)
  }

  claim before Curtain.report(given, sensor, reading, heard_until) {
    identical(given, old state)
      and message == :request(:report(sensor, reading))
      and last Backlog.heard_until returned heard_until
  }

  claim before Curtain.reset(given, number, heard_until) {
    identical(given, old state)
      and message == :request(:reset(number))
      and last Backlog.heard_until returned heard_until
  }

  claim before Curtain.forget(given, number, sensor) {
    identical(given, old state) and message == :request(:forget(number, sensor))
  }

  claim before Curtain.hear_unreadable_break(given) {
    identical(given, old state) and message is :unreadable_break
  }

  :request(request) = message else {
    state.hear_unreadable_break()
    return :accepted
  }

  match request {
    :report(sensor, reading) => state.report(sensor, reading, Backlog.heard_until())
    :reset(number) => state.reset(number, Backlog.heard_until())
    :forget(number, sensor) => state.forget(number, sensor)
    :status(_) | :sensors(_) => :accepted
  }
}
