// How far the listeners have got with their sockets' queues. After a hold-up, no length of time
// is sure to be enough to read all that waited, and a queue that never empties may be losing
// breaks.
import ./curtain { CatchUps }
import ./protocol { Listener }

pub shared port Backlog = EmptyTimes { note_empty, heard_until, caught_up, take_catch_ups }

default Backlog = EmptyTimes {}

// When each listener last found nothing waiting.
pub type EmptyTimes {
  sensors: MonotonicTime = MonotonicTime.distant_past(),
  panel: MonotonicTime = MonotonicTime.distant_past(),
  catch_ups: CatchUps? = none,  // Those of the sensors' listener that haven't been taken.
}

pub fn EmptyTimes.note_empty(edit self, listener: Listener, at: MonotonicTime) {
  claim @sensors == if listener is :sensors { at } else { old @sensors }
  claim @panel == if listener is :panel { at } else { old @panel }

  // The panel's port has no bearing on whether the supervisor is behind.
  claim @catch_ups
    == if listener is :sensors {
      some(CatchUps { first: (old @catch_ups)?.first else at, last: at })
    } else {
      old @catch_ups
    }

  match listener {
    :sensors => {
      @sensors = at
      @catch_ups = CatchUps { first: @catch_ups?.first else at, last: at }
    }
    :panel => @panel = at
  }
}

// Every datagram that arrived before this time has been handled.
pub fn EmptyTimes.heard_until(self) -> MonotonicTime {
  claim result <= @sensors and result <= @panel

  min(@sensors, @panel)
}

// When nothing was last waiting on the sensors' port.
pub fn EmptyTimes.caught_up(self) -> MonotonicTime { @sensors }

// Returns none if the sensors' listener hasn't caught up since the last call.
pub fn EmptyTimes.take_catch_ups(edit self) -> CatchUps? {
  claim result == old @catch_ups and @catch_ups is none
  claim @sensors == old @sensors and @panel == old @panel

  @catch_ups.take()
}
