// The safety rules, as plain state that uses no clock, socket or log.

// Why the line tripped.
pub type Cause = startup

pub type Phase = tripped(Cause)

// It starts tripped, so that restarting the supervisor can't clear a trip.
pub type Curtain { pub readonly phase: Phase = :tripped(:startup) }

pub fn Curtain.new() -> Curtain { Curtain {} }
