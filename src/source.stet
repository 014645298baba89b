// Where one signal's audio comes from.
import ./look { Look }
import ./process { FilterProcess }
import ./recording { Player }

pub type Source =
  // Its command has yet to be started.
  | unstarted
  // `last_look` is from the latest check.
  | command(process: FilterProcess, last_look: Look)
  | recording(Playback)

// `played` is how much of the recording has been passed on.
pub data Playback { player: read Player, played: Size = 0 }

pub fn Source.process(self) -> edit FilterProcess {
  if edit self is :command(process, _) { process } else { panic("this source runs a command") }
}

pub fn Source.playback(self) -> edit Playback {
  if edit self is :recording(playback) { playback } else { panic("this source plays a recording") }
}

// Returns none unless a command is running.
pub fn Source.pid(self) -> Int? {
  if self is :command(process, _) { process.pid() } else { none }
}
