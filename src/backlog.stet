// When the listeners caught up with their sockets' queues. They note that here, and the supervisor
// passes it on to the rules. src/curtain/hold_ups.stet says how these times are used.
import ./curtain { CatchUps }
import ./protocol { Listener }

pub shared port Backlog = CatchUpTimes {
  note_catch_up,
  heard_until,
  sensors_caught_up,
  take_catch_ups,
}

default Backlog = CatchUpTimes {}

pub type CatchUpTimes {
  // When each listener last caught up.
  sensors: MonotonicTime = MonotonicTime.distant_past(),
  panel: MonotonicTime = MonotonicTime.distant_past(),

  // When the sensors' listener first did since `take_catch_ups`.
  first_untaken: MonotonicTime? = none,
}

pub fn CatchUpTimes.note_catch_up(edit self, listener: Listener, at: MonotonicTime) {
  claim @sensors == if listener is :sensors { at } else { old @sensors }
  claim @panel == if listener is :panel { at } else { old @panel }

  // The panel's port has no bearing on whether the supervisor is behind.
  claim @first_untaken
    == if listener is :sensors { some((old @first_untaken) else at) } else { old @first_untaken }

  match listener {
    :sensors => {
      @sensors = at
      if @first_untaken is none { @first_untaken = at }
    }
    :panel => @panel = at
  }
}

// Every datagram that arrived before this time has been handled.
pub fn CatchUpTimes.heard_until(self) -> MonotonicTime {
  claim result <= @sensors and result <= @panel

  min(@sensors, @panel)
}

pub fn CatchUpTimes.sensors_caught_up(self) -> MonotonicTime { @sensors }

// Returns none if the sensors' listener hasn't caught up since the last call.
pub fn CatchUpTimes.take_catch_ups(edit self) -> CatchUps? {
  claim result == (old @first_untaken).map(first => CatchUps { first, last: @sensors })
    and @first_untaken is none
  claim @sensors == old @sensors and @panel == old @panel

  CatchUps { first: try @first_untaken.take(), last: @sensors }
}
