// Hold-ups. Events carry no time, so the rules can only be trusted while the supervisor handles
// them promptly. These are the terms:
//
// - A *look* is a reading of the clock, which is given to `advance`.
// - The supervisor is *paused* if more than `max_stall` passes between two looks.
// - A listener *catches up* when it finds nothing waiting on its socket. The supervisor is *behind*
//   for as long as the sensors' listener doesn't, and that port may then be losing breaks.
// - A *hold-up* is being paused, or being behind for more than `max_stall`. It ends at the next
//   look or the next catch-up, and trips a running line. Users know it as a *stall*, so that word
//   is only in `max_stall` and the cause `stalled`.
// - The supervisor is *recovering* during a hold-up, for `max_stall` after its end, and beyond that
//   until both listeners have caught up since its end, as no length of time is sure to be enough
//   for that. What's handled meanwhile may have waited, so it's no sign of life and can't clear a
//   trip.
//
// The work is shared like this:
//
// 1. `listeners.receive_in_turn` notes each catch-up in the `Backlog`, and tries a quiet socket
//    again every `check_interval`. With `give_way`, it keeps a flood on the panel's port from
//    putting the supervisor behind.
// 2. `supervisor.run` takes a look before each request, and at least every `check_interval`. It
//    gives `advance` the sensors' listener's catch-ups since the look before.
// 3. `advance` asks `end_of_hold_up` whether there has been one. It keeps the last of those
//    catch-ups as `caught_up`, to measure from at the next look, since the rules can't use a port.
// 4. `report` and `reset` are given `Backlog.heard_until`, which is the older of the two listeners'
//    latest catch-ups, and ask `is_recovering`.
part of curtain

// The first and the last time that the sensors' listener caught up, between two looks.
pub data CatchUps { first: MonotonicTime, last: MonotonicTime }

// How often to look for a hold-up. One of half the limit then leaves a quarter for a late timer.
pub fn Settings.check_interval(self) -> Duration { max(@max_stall / 4, 1us) }

// If the supervisor has been held up since its last look, returns when that ended, or `now` if it
// hasn't ended. Catching up just before a look mustn't hide how long that took.
fn Curtain.end_of_hold_up(self, now: MonotonicTime, catch_ups: CatchUps?) -> MonotonicTime? {
  if now - @now > @settings.max_stall { return now }

  behind_until = catch_ups?.first else now
  if behind_until - @caught_up > @settings.max_stall { behind_until } else { none }
}

// How long it is until being behind becomes a hold-up, if the sensors' listener doesn't catch up.
fn Curtain.time_to_hold_up(self) -> Duration { @settings.max_stall - (@now - @caught_up) + 1us }

// A line that's running has recovered, since it can't be reset until then.
fn Curtain.is_recovering(self, heard_until: MonotonicTime) -> Bool {
  @phase is :tripped(_)
    and @hold_up_end is some(end)
    and (@now - end <= @settings.max_stall or heard_until < end)
}

// Recovering, as the claims define it for a line that's tripped.
spec fn Curtain.is_in_recovery(self, heard_until: MonotonicTime) -> Bool {
  @hold_up_end is some(end) and (@now - end <= @settings.max_stall or heard_until < end)
}
