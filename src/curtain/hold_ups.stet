// Hold-ups of the supervisor.
part of curtain

// The first and the last time that nothing was waiting on the sensors' port, between two looks at
// the clock.
pub data CatchUps { first: MonotonicTime, last: MonotonicTime }

// How often to look for a hold-up. One of half the limit then leaves a quarter for a late timer.
pub fn Settings.check_interval(self) -> Duration { max(@max_stall / 4, 1us) }

// If the supervisor has been held up since its last look, returns when that ended, or `now` if it
// hasn't. Catching up just before a look mustn't hide how long that took.
fn Curtain.end_of_stall(self, now: MonotonicTime, catch_ups: CatchUps?) -> MonotonicTime? {
  if now - @now > @settings.max_stall { return now }

  behind_until = catch_ups?.first else now
  if behind_until - @caught_up > @settings.max_stall { behind_until } else { none }
}

// Whether what's handled now may have waited through a hold-up. The line can't run until that's
// over.
fn Curtain.is_recovering(self, heard_until: MonotonicTime) -> Bool {
  @phase is :tripped(_)
    and @stall_end is some(end)
    and (@now - end <= @settings.max_stall or heard_until < end)
}

// A hold-up has just ended, or something that waited through one may still have to be handled.
spec fn Curtain.is_too_soon(self, heard_until: MonotonicTime) -> Bool {
  @stall_end is some(end) and (@now - end <= @settings.max_stall or heard_until < end)
}
