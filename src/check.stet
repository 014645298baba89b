// What the runner does when the render stops growing.
part of runner

// Finds out why the render isn't growing, and deals with that or says what it's waiting for.
fn Runner.check(edit self, edit quiet: QuietSpell, pipes: Path) {
  // The verdict rests on what was just observed, and each observation gets one.
  claim before Runner.resolve(_, given) {
    last Runner.observe returned some(found) and given == found.activities
  }

  claim if succeeds { Runner.activities.calls.size == Runner.resolve.calls.size }
  claim if succeeds { FilterProcess.check_exit never failed }

  started = Clock.monotonic()
  if @movement.has_any_moved() { quiet.note_movement(started) }
  found = @observe(pipes, started) else return

  // What follows may have to wait for its messages to be read, which is no reason to back off.
  took = Clock.monotonic() - started
  match @resolve(found.activities) {
    :waiting(filters) => if quiet.is_notice_due(started) {
      @give_notices(edit quiet, filters, found)
    }
    else => quiet = QuietSpell(Clock.monotonic())
  }

  quiet.schedule_check(Clock.monotonic(), took)
}

// Grows buffers for as long as the filters that haven't been woken are still in a deadlock. Returns
// the first verdict.
fn Runner.resolve(edit self, take activities: List<Activity>) -> stall.Verdict {
  claim if succeeds { Runner.judge returned result }
  claim before Runner.judge(_, given) {
    every filter, activity in given { activity is :moving or activity == (old activities)[filter] }
  }

  claim before Runner.judge(now, given) { stall.are_undisturbed(now.board, old @board, given) }

  first = @judge(edit activities)
  var verdict = first
  while verdict is :grow(_) and @board.wires[@board.render_wire()].is_empty() {
    invariant if verdict is :grow(_) { stall.are_undisturbed(@board, old @board, activities) }

    fail_if_interrupted()
    verdict = @judge(edit activities)
  }

  first
}

// Reaches a verdict, and carries it out.
fn Runner.judge(edit self, edit activities: [Activity]) -> stall.Verdict {
  claim before stall.diagnose(_, given) { given == old activities }
  claim every filter, activity in activities {
    activity is :moving or activity == (old activities)[filter]
  }

  claim if succeeds and result is :grow(_) { stall.are_undisturbed(@board, old @board, activities) }
  claim if succeeds { last stall.diagnose returned verdict and verdict == result }

  // The verdict is carried out on the board that it was given for.
  claim before Board.grow(now, wire) {
    last stall.diagnose(then, _) returned :grow(chosen) and chosen == wire and identical(then, now)
  }

  claim before Board.drop(_, wire, cause) {
    last stall.diagnose returned :drop(chosen, found) and chosen == wire and found == cause
  }

  claim if succeeds {
    after stall.diagnose(_, _) returned verdict {
      match verdict {
        :waiting(_) => true
        :grow(wire) => Board.grow(_, wire) returned true
        :drop(wire, _) => Board.drop(_, wire, _) called
        :stop(_) => false
      }
    }
  }

  claim Board.grow.calls.size <= 1

  // No buffer that a recording feeds grows, or is dropped for being full.
  claim before Board.grow(now, wire) { not is_recorded(old @patch, now, wire) }
  claim before Board.drop(now, wire, _) { not is_recorded(old @patch, now, wire) }

  verdict = stall.diagnose(@board, activities)
  match verdict {
    :grow(wire) => {
      if not stall.grow(edit @board, edit activities, wire) {
        fail explain.ceiling_reached(@patch, @board, wire)
      }

      io.print_error("patchrun: {explain.growth(@patch, @board, wire)}")
    }
    :drop(wire, cause) => @board.drop(wire, cause)
    :stop(:too_long(signal)) => {
      limit = @limit else panic("only a limit cuts a signal off")
      fail explain.loop_too_long(@patch, signal, limit.text)
    }
    :stop(:starved(members)) => fail explain.starved(@patch, members)
    :stop(:reopened(wire)) => fail explain.reopened(@patch, @board, wire)
    :waiting(_) => {}
  }

  verdict
}

spec fn is_recorded(patch: Patch, board: Board, wire: Int) -> Bool {
  board.wires.get(wire) is some(found) and patch.filters.get(found.source)?.recording is not none
}

fn Runner.give_notices(self, edit quiet: QuietSpell, filters: [Size], found: Observation) {
  for filter in filters {
    message = @describe_wait(filter, found) else continue
    if quiet.add_notice(message) { io.print_error("patchrun: {message}") }
  }
}

// Returns none if there's nothing sure to say yet.
fn Runner.describe_wait(self, filter: Size, found: Observation) -> Text? {
  if found.looks[filter] is :no_process { return none }
  now = Clock.monotonic()
  seen = notice.Evidence {
    sighting: found.looks[filter].sighting(),
    has_slept: found.activities[filter] is :blocked(_, _),
    is_taking_in_audio: @board.inputs_of(filter)
      .any(wire => @board.wires[wire].is_open() and @inlets[wire].meter.is_flowing(now)),
    has_no_room_to_print: found.printers.has(filter),
    has_only_pipes: @patch.filters[filter].waits_only_for_pipes,
  }

  explain.long_wait(@patch.filters[filter].name, try notice.of(seen))
}
