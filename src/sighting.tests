test "a wait on a filter's own pipes has no excuse, and one on anything else has" {
  way = each(Way.all)
  expect wait_on([:wire(3), :private, :output(0)], way, 0)
    == ThreadWait { pipes: Pipes { reads: [3], writes: true } }
  expect wait_on([each(Role.outside, Role.output(1))], way, 0) == ThreadWait { excuse: :outside }
  expect wait_on([:wire(3), :outside], way, 0).excuse
    == if way is :poll { Excuse.maybe_outside } else { Excuse.outside }
}

test "only a write to standard error is sure to be waiting for room there" {
  polling = Pipes { polls_standard_error: true }
  expect wait_on([:standard_error], :transfer, 0) == ThreadWait { excuse: :printing }
  expect wait_on([:standard_error], :poll, 0) == ThreadWait { pipes: polling }
  expect wait_on([:standard_error], :epoll, 0) == ThreadWait { excuse: :outside, pipes: polling }
  expect not ThreadWait { excuse: :printing }.is_housekeeping()
}

test "a filter has the pipes of all its threads, and the last excuse" {
  var sighting = Sighting {}
  sighting.add(ThreadWait { excuse: :opening }, 10, 1)
  sighting.add(wait_on([:wire(3)], :poll, 0).with_timer(true), 11, 1)
  sighting.add(wait_on([:wire(3), :output(0)], :transfer, 0), 12, 1)
  expect sighting.excuses == [:opening, :timer] and sighting.excuse() == Excuse.timer
  expect sighting.pipes == Pipes { reads: [3], writes: true }
}

test "a disregarded thread gives no excuse, and shows progress only if it may have printed" {
  var sighting = Sighting {}
  sighting.add_disregarded(wait_on([:wire(3)], :poll, 0).with_timer(true), () => 5)
  expect sighting == Sighting { disregarded: :timer, pipes: Pipes { reads: [3] } }
  sighting.add_disregarded(wait_on([:standard_error], :epoll, 0), () => 7)
  expect sighting.excuse() is none and sighting.progress == Progress { bytes_written: 7 }
}
