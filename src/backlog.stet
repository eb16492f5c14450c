// How far the listeners have got with their sockets' queues. After a hold-up, no length of time
// is sure to be enough to read all that waited.
import ./protocol { Listener }

pub shared port Backlog = EmptyTimes { note_empty, heard_until }

default Backlog = EmptyTimes {}

// When each listener last found nothing waiting.
pub type EmptyTimes {
  sensors: MonotonicTime = MonotonicTime.distant_past(),
  panel: MonotonicTime = MonotonicTime.distant_past(),
}

pub fn EmptyTimes.note_empty(edit self, listener: Listener, at: MonotonicTime) {
  claim @sensors == if listener is :sensors { at } else { old @sensors }
  claim @panel == if listener is :panel { at } else { old @panel }

  match listener {
    :sensors => @sensors = at
    :panel => @panel = at
  }
}

// Every datagram that arrived before this time has been handled.
pub fn EmptyTimes.heard_until(self) -> MonotonicTime {
  claim result <= @sensors and result <= @panel

  min(@sensors, @panel)
}
