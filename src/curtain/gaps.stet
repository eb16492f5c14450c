// Gaps in a load. Once every beam has been clear for longer than `max_gap` in a cycle that has
// broken one, the pallet has left the curtain, and whatever breaks a beam next is following it.
part of curtain

// If no beam is broken, the latest clearing is the one that began the gap.
fn Curtain.has_pallet_left(self) -> Bool {
  @last_clearing is some(cleared) and @now - cleared > @settings.max_gap and @broken_beam() is none
}

// When the clearing came that left no beam broken in this cycle, if none has broken since.
spec fn Curtain.gap_start(self) -> MonotonicTime? {
  if @are_beams_clear() { @last_clearing } else { none }
}
