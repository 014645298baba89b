import ./inspect { Excuse }

test "a notice speaks of a timer, the outside or only-pipes only if that's what was seen" (
  sighting: Sighting,
) {
  text = long_wait("a", sighting)
  if text.contains("timer") { expect sighting.excuse == Excuse.timer }
  if text.contains("outside") { expect sighting.excuse == Excuse.outside }
  if text.contains("only-pipes") { expect sighting.excuse is some(:timer | :outside) }
}
