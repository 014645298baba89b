// What the runner does when the render stops growing.
part of runner

// Looks at every filter, tries every pipe, and looks again. A filter that slept all the while, and
// whose wires didn't move, was blocked on the wires as they are now.
fn Runner.check(edit self, edit quiet: QuietSpell, pipes: Path) {
  // Every pipe is tried between the two looks, and the verdict rests on what those saw.
  claim before Runner.sweep { Runner.look.calls.size == old @patch.filters.size }
  claim before Runner.activities(now, firsts) {
    Runner.look.calls.size == old @patch.filters.size
      and (every filter, first in firsts { Runner.look(_, filter) returned first })
      and last Runner.sweep(swept, _) returned _
      and now.stirred.has_all(swept.stirred)
  }

  claim before Runner.resolve(_, given) {
    last Runner.activities returned seen and last Runner.excuse_printers(_, _, seen) returned given
  }

  claim if succeeds { Runner.activities.calls.size == Runner.resolve.calls.size }
  claim if succeeds { FilterProcess.check_exit never failed }

  started = Clock.monotonic()
  var before = List.filled_by(@patch.filters.size, filter => @look(filter))
  @note_empty_pipes(before, started)
  if not @stirred.is_empty() { quiet.note_movement(started) }
  @stirred.clear()
  @sweep(pipes)
  @close_abandoned()
  @drop_reopened()
  @let_openers_in(before, pipes)

  // The render has something to take, so it isn't stalled any more.
  if not @board.wires[@board.render_wire()].is_empty() { return }
  activities = @excuse_printers(edit before, @activities(before))

  // What follows may have to wait for its messages to be read, which is no reason to back off.
  took = Clock.monotonic() - started
  match @resolve(activities) {
    :waiting(filters) => if quiet.is_notice_due(started) {
      for filter in filters {
        message = @describe_wait(filter, before[filter], activities[filter]) else continue
        if quiet.add_notice(message) { io.print_error("patchrun: {message}") }
      }
    }
    else => quiet = QuietSpell(Clock.monotonic())
  }

  quiet.schedule_check(Clock.monotonic(), took)
}

// Grows buffers for as long as the filters that haven't been woken are still in a deadlock. Returns
// the first verdict.
fn Runner.resolve(edit self, take activities: List<Activity>) -> stall.Verdict {
  claim if succeeds { Runner.judge returned result }
  claim before Runner.judge(_, given) {
    every filter, activity in given { activity is :moving or activity == (old activities)[filter] }
  }

  claim before Runner.judge(now, given) { stall.are_undisturbed(now.board, old @board, given) }

  first = @judge(edit activities)
  var verdict = first
  while verdict is :grow(_) and @board.wires[@board.render_wire()].is_empty() {
    invariant if verdict is :grow(_) { stall.are_undisturbed(@board, old @board, activities) }

    fail_if_interrupted()
    verdict = @judge(edit activities)
  }

  first
}

// Reaches a verdict, and carries it out.
fn Runner.judge(edit self, edit activities: [Activity]) -> stall.Verdict {
  claim before stall.diagnose(_, given) { given == old activities }
  claim every filter, activity in activities {
    activity is :moving or activity == (old activities)[filter]
  }

  claim if succeeds and result is :grow(_) { stall.are_undisturbed(@board, old @board, activities) }
  claim if succeeds { last stall.diagnose returned verdict and verdict == result }

  // The verdict is carried out on the board that it was given for.
  claim before Board.grow(now, wire) {
    last stall.diagnose(then, _) returned :grow(chosen) and chosen == wire and identical(then, now)
  }

  claim before Board.drop(_, wire, cause) {
    last stall.diagnose returned :close(chosen, found) and chosen == wire and found == cause
  }

  claim if succeeds {
    after stall.diagnose(_, _) returned verdict {
      match verdict {
        :waiting(_) => true
        :grow(wire) => Board.grow(_, wire) returned true
        :close(wire, _) => Board.drop(_, wire, _) called
        :stop(_) => false
      }
    }
  }

  claim Board.grow.calls.size <= 1

  // No buffer that a recording feeds grows, or is dropped for being full.
  claim before Board.grow(now, wire) { not is_recorded(old @patch, now, wire) }
  claim before Board.drop(now, wire, _) { not is_recorded(old @patch, now, wire) }

  verdict = stall.diagnose(@board, activities)
  match verdict {
    :grow(wire) => {
      if not stall.grow(edit @board, edit activities, wire) {
        fail explain.ceiling_reached(@patch, @board, wire)
      }

      io.print_error("patchrun: {explain.growth(@patch, @board, wire)}")
    }
    :close(wire, cause) => @board.drop(wire, cause)
    :stop(:too_long(signal)) => {
      limit = @limit else panic("only a limit cuts a signal off")
      fail explain.loop_too_long(@patch, signal, limit.text)
    }
    :stop(:starved(members)) => fail explain.starved(@patch, members)
    :stop(:reopened(wire)) => fail explain.reopened(@patch, @board, wire)
    :waiting(_) => {}
  }

  verdict
}

spec fn is_recorded(patch: Patch, board: Board, wire: Int) -> Bool {
  board.wires.get(wire) is some(found) and patch.filters.get(found.source)?.recording is not none
}

// /proc doesn't say which named pipe a filter is waiting to open, so this tries each of its own.
fn Runner.let_openers_in(self, looks: [Look], pipes: Path) {
  for filter, look in looks {
    if look.sighting()?.is_opening != true { continue }
    for wire in @board.inputs_of(filter) { @inlets[wire].let_opener_in(pipes) }
  }
}

fn Runner.note_empty_pipes(edit self, looks: [Look], now: MonotonicTime) {
  for filter, look in looks {
    // A filter that polls lists pipes that it may not be reading, so it has to have woken as well.
    if look is :seen(sighting) and @last_looks[filter] != look {
      for wire in sighting.reads { @intakes[wire].note_empty(now) }
    }
  }

  @last_looks = looks
}

// Returns none if there's nothing sure to say yet.
fn Runner.describe_wait(self, filter: Size, look: Look, activity: Activity) -> Text? {
  if look is :no_process { return none }
  now = Clock.monotonic()
  seen = notice.Evidence {
    sighting: look.sighting(),
    has_slept: activity is :blocked(_, _),
    is_taking_in_audio: @board.inputs_of(filter)
      .any(wire => @board.wires[wire].is_open() and @intakes[wire].is_flowing(now)),
    has_only_pipes: @patch.filters[filter].waits_only_for_pipes,
  }

  explain.long_wait(@patch.filters[filter].name, try notice.of(seen))
}

fn Runner.look(self, filter: Size) -> Look {
  pid = @processes.get(filter)?.pid() else return :no_process
  for wire, cause in @board.dropped {
    if cause == DeadEnd.reopened(wire) and @board.wires[wire].reader == filter {
      return :reopened(wire)
    }
  }

  waits_only_for_pipes = @patch.filters[filter].waits_only_for_pipes
  :seen(@inspector.look(inspect.Subject { filter, pid, waits_only_for_pipes }))
}

// Takes the second look at each filter that had no excuse at the first.
fn Runner.activities(self, firsts: [Look]) -> List<Activity> {
  // A filter is blocked only if its wires didn't move, and `look_again` says so.
  claim every filter, activity in result {
    if activity is :blocked(_, _) { not @has_moved(filter) }
  }

  claim result.size == firsts.size
  claim before Runner.look_again(_, filter, first) {
    filter < firsts.size and firsts[filter] == first
  }

  claim every filter, activity in result {
    activity is :moving or Runner.look_again(_, filter) returned activity
  }

  is_moving = @moving_filters(firsts.size)
  var activities = List<Activity>()
  for filter, first in firsts {
    activities.push(if is_moving[filter] { :moving } else { @look_again(filter, first) })
  }

  activities
}

fn Runner.moving_filters(self, count: Size) -> List<Bool> {
  claim result.size == count
  claim every filter, is_moving in result { is_moving or not @has_moved(filter) }

  var is_moving = List.filled_by(count, filter => @stirred.has(filter))
  for wire in @board.wires {
    if wire.is_open() and @stirred.has(wire.source) and wire.reader is some(reader) {
      is_moving[reader] = true
    }
  }

  is_moving
}

// Whether a filter's own signal has moved since the check began, or one that it reads.
spec fn Runner.has_moved(self, filter: Size) -> Bool {
  @stirred.has(filter) or any wire in @board.wires {
    wire.is_open() and wire.reader == filter and @stirred.has(wire.source)
  }
}

fn Runner.look_again(self, filter: Size, first: Look) -> Activity {
  // A filter is blocked only if the second look finds it just as the first did.
  claim if result is :blocked(_, _) {
    last Runner.look(_, filter) returned second and second == first
  }

  claim if result is :blocked(reads, writes) {
    match first {
      :seen(sighting) =>
        sighting.excuse is none and sighting.reads == reads and sighting.writes == writes
      :reopened(wire) => reads == [wire] and not writes
      :no_process => false
    }
  }

  activity = first.activity()
  if activity is :blocked(_, _) and @look(filter) == first { activity } else { :busy }
}

// A filter that's polling may only be waiting for someone to read its messages. It isn't, if
// there's room for them and it still hasn't woken. That's slow to find out, so we ask only if the
// verdict would otherwise be acted on.
fn Runner.excuse_printers(self, edit firsts: [Look], activities: [Activity]) -> List<Activity> {
  require firsts.size == activities.size
  claim result.size == activities.size
  claim every filter, activity in result { activity is :busy or activity == activities[filter] }
  claim every filter, activity in result {
    if activity is :blocked(_, _) and (old firsts)[filter].sighting()?.may_print == true {
      (result == activities and stall.diagnose(_, activities) returned :waiting(_))
        or (process.has_room_for_messages returned true
          and Runner.look_again(_, filter) returned :blocked(_, _))
    }
  }

  is_in_doubt = List.filled_by(activities.size, filter => {
    activities[filter] is :blocked(_, _) and firsts[filter].sighting()?.may_print == true
  })

  var excused = copy activities
  if not is_in_doubt.has(true) or stall.diagnose(@board, activities) is :waiting(_) {
    return excused
  }

  has_room = process.has_room_for_messages()
  for filter in 0..activities.size {
    if not is_in_doubt[filter] { continue }
    if not has_room and edit firsts[filter] is :seen(first) { first.excuse = :printing }
    if not has_room or @look_again(filter, firsts[filter]) is not :blocked(_, _) {
      excused[filter] = :busy
    }
  }

  excused
}
