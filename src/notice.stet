// Decides what can truly be said of a filter that the render has been waiting for.
import ./sighting { Excuse, Sighting }

pub type Doing = taking_in_audio | excused(Excuse) | asleep

pub data Notice { doing: Doing, suggests_only_pipes: Bool = false }

pub data Evidence {
  // This is none for a filter that has opened a named pipe again.
  sighting: Sighting?,
  // A second look found that it hadn't woken.
  has_slept: Bool,
  is_taking_in_audio: Bool,
  // It's polling, and standard error was found to be full.
  has_no_room_to_print: Bool,
  has_only_pipes: Bool,
}

// Returns none if we only caught the filter between two things, and should look again.
pub fn of(seen: Evidence) -> Notice? {
  claim (result?.doing == Doing.taking_in_audio) == seen.is_taking_in_audio
  claim if result?.doing is some(:excused(excuse)) {
    seen.sighting?.excuse() == excuse
      or seen.sighting?.disregarded == excuse
      or (excuse is :printing and seen.has_no_room_to_print)
  }

  claim if result?.doing is some(:asleep) { seen.has_slept }
  claim if seen.has_slept or seen.sighting?.excuse() is not none or seen.has_no_room_to_print {
    result is not none
  }

  claim if result is some(notice) and notice.suggests_only_pipes {
    not seen.has_only_pipes
      and seen.sighting?.is_on_pipes() == true
      and notice.doing is :excused(:timer | :outside | :maybe_outside)
  }

  if seen.is_taking_in_audio { return Notice { doing: :taking_in_audio } }
  if seen.has_no_room_to_print { return Notice { doing: :excused(:printing) } }
  if seen.sighting is some(sighting) and sighting.excuse() is some(excuse) {
    would_help = excuse is :timer | :outside | :maybe_outside and sighting.is_on_pipes()
    return Notice {
      doing: :excused(excuse),
      suggests_only_pipes: would_help and not seen.has_only_pipes,
    }
  }

  if not seen.has_slept { return none }
  Notice {
    doing: if seen.sighting?.disregarded is some(excuse) { :excused(excuse) } else { :asleep },
  }
}
