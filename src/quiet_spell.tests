test "checks come less often as a spell goes on, and a slow one puts the next off" {
  start = Clock.monotonic()
  var quiet = QuietSpell(start)
  expect quiet.next_check == start + 2ms
  (age, took, pause) = each((2ms, 0ms, 2ms), (100ms, 0ms, 50ms), (1h, 0ms, 200ms), (1h, 1s, 2s))
  quiet.schedule_check(start + age, took)
  expect quiet.next_check == start + age + pause
}

test "a notice is due after five seconds, and again only if audio has moved and stopped since" {
  start = Clock.monotonic()
  var quiet = QuietSpell(start)
  quiet.note_movement(start + 4s)
  expect not quiet.is_notice_due(start + 4s) and quiet.is_notice_due(start + 5s)
  expect quiet.add_notice("running") and not quiet.is_notice_due(start + 1h)
  quiet.note_movement(start + 6s)
  expect not quiet.is_notice_due(start + 10s) and quiet.is_notice_due(start + 11s)
  expect not quiet.add_notice("running") and quiet.add_notice("asleep")
}
