// What the runner finds at one look at a filter.
import ./sighting { Sighting }
import ./stall { Activity }

pub type Look =
  // It has exited, or plays a recording.
  | no_process
  // It has opened this wire's named pipe again, and counts as waiting for that, whatever it does.
  | reopened(wire: Size)
  | seen(Sighting)

pub fn Look.sighting(self) -> read Sighting? {
  if self is :seen(sighting) { sighting } else { none }
}

// What the filter is doing, if a second look finds it just the same.
pub fn Look.activity(self) -> Activity {
  match self {
    :reopened(wire) => :blocked([wire], false)
    :seen(sighting) if sighting.excuse() is none =>
      :blocked(sighting.pipes.reads, sighting.pipes.writes)
    :seen(_) | :no_process => :busy
  }
}

pub fn Look.is_on_pipes(self) -> Bool { self is :reopened(_) or @sighting()?.is_on_pipes() == true }
