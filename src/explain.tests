import ./notice { Evidence }
import ./sighting { Sighting }

test "a notice speaks of a timer, the outside or only-pipes only if that's what was seen" (
  seen: Evidence,
) {
  text = long_wait("a", notice.of(seen) else return)
  excuse = seen.sighting?.excuse() else seen.sighting?.disregarded
  if text.contains("timer") { expect excuse is some(:timer) }
  if text.contains("is waiting for something outside") { expect excuse is some(:outside) }
  if text.contains("outside") { expect excuse is some(:outside | :maybe_outside) }
  if text.contains("messages") {
    expect excuse is some(:printing) or seen.has_no_room_to_print
  }

  if text.contains("only-pipes") {
    expect seen.sighting?.excuse() is some(:timer | :outside | :maybe_outside)
    expect not seen.has_only_pipes
  }

  expect (text == "still waiting for a, which is taking in audio") == seen.is_taking_in_audio
}

test "a filter with no excuse gets no notice, unless it slept through both looks" {
  seen = Evidence {
    sighting: Sighting {},
    has_slept: false,
    is_taking_in_audio: false,
    has_no_room_to_print: false,
    has_only_pipes: false,
  }

  expect notice.of(seen) is none
  expect notice.of(Evidence { ..seen, has_slept: true }) == Notice { doing: :asleep }
}
