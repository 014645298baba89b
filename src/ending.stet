// The end of a render, whose audio is complete. A filter that fed it may be just about to fail.
part of runner

const time_to_settle = 1s
const time_between_looks = 2ms

// Gives the filters that are still running a moment to exit, or to block on the pipes that we no
// longer serve.
fn Runner.let_filters_settle(edit self) {
  claim if succeeds { FilterProcess.check_exit never failed }

  // No filter is let off if it has exited, and we've yet to hear how.
  claim if succeeds {
    every filter, source in @sources {
      if source is :command(each, _) {
        each.has_exited_cleanly() or Runner.is_ending(_, filter) returned false
      }
    }
  }

  deadline = Clock.monotonic() + time_to_settle
  loop {
    var are_settled = true
    for filter in 0..@sources.size {
      if edit @sources[filter] is :command(each, _) { _ = each.check_exit() }
      if not @is_settled(filter) { are_settled = false }
    }

    if are_settled or Clock.monotonic() >= deadline { break }
    wait_a_moment()
  }

  for filter in 0..@sources.size {
    if not @is_ending(filter) { continue }
    while not @sources[filter].process().check_exit() { wait_a_moment() }
  }
}

// A zombie has no excuse either, so a filter that seems blocked has to be on its pipes as well.
fn Runner.is_settled(self, filter: Size) -> Bool {
  first = @look(filter)
  first is :no_process or (first.is_on_pipes() and @look_again(filter, first) is :blocked(_, _))
}

// Whether a filter has exited, though `check_exit` hasn't said so. That has to wait until all its
// processes have gone, and they're killed within a second.
fn Runner.is_ending(self, filter: Size) -> Bool {
  @sources[filter].pid() is some(pid) and inspect.has_exited(pid)
}

fn wait_a_moment() {
  _ = tasks.sleep(time_between_looks)
  fail_if_interrupted()
}
