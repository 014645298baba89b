// Finds out what each filter is doing, for a check.
part of runner

data Observation {
  // The first look at each filter.
  looks: List<Look>,
  activities: List<Activity>,
  // The filters that don't count as blocked only because they're polling a full standard error.
  printers: List<Size> = [],
}

// Looks at every filter, tries every pipe, and looks again. A filter that slept all the while, and
// whose wires didn't move, was blocked on the wires as they are now. Returns none if the render has
// something to take, and so isn't stalled any more.
fn Runner.observe(edit self, pipes: Path, started: MonotonicTime) -> Observation? {
  // Every pipe is tried between the two looks, and the answer rests on what those saw.
  claim before Runner.sweep { Runner.look.calls.size == old @patch.filters.size }
  claim before Runner.activities(now, firsts) {
    Runner.look.calls.size == old @patch.filters.size
      and (every filter, first in firsts { Runner.look(_, filter) returned first })
      and last Runner.sweep(swept, _) returned _
      and now.movement.keeps_moves_of(swept.movement)
  }

  claim if succeeds and result is some(found) {
    last Runner.activities returned seen and last Runner.excuse_printers(_, _, seen) returned found
  }

  claim if succeeds {
    Runner.activities.calls.size == if result is none { 0 } else { 1 }
  }

  claim if succeeds { FilterProcess.check_exit never failed }

  firsts = List.filled_by(@patch.filters.size, filter => @look(filter))
  @note_empty_pipes(firsts, started)
  @movement.forget_moves()
  @sweep(pipes)
  @close_readerless()
  @drop_reopened()
  @let_openers_in(firsts, pipes)
  if not @board.wires[@board.render_wire()].is_empty() { return none }
  @excuse_printers(firsts, @activities(firsts))
}

fn Runner.look(self, filter: Size) -> Look {
  pid = @sources[filter].pid() else return :no_process
  for wire, cause in @board.dropped {
    if cause == DeadEnd.reopened(wire) and @board.wires[wire].reader == filter {
      return :reopened(wire)
    }
  }

  waits_only_for_pipes = @patch.filters[filter].waits_only_for_pipes
  :seen(@inspector.look(inspect.Subject { filter, pid, waits_only_for_pipes }))
}

fn Runner.note_empty_pipes(edit self, looks: [Look], now: MonotonicTime) {
  for filter, look in looks {
    :command(_, last_look) = edit @sources[filter] else continue

    // A filter that polls lists pipes that it may not be reading, so it has to have woken as well.
    if look is :seen(sighting) and last_look != look {
      for wire in sighting.pipes.reads { @inlets[wire].meter.note_empty(now) }
    }

    last_look = look
  }
}

// A write finds out that a reader has closed its pipe, but there may be nothing to write.
fn Runner.close_readerless(edit self) {
  claim @movement.keeps_moves_of(old @movement)
  claim before Runner.close(now, wire) {
    last Inlet.has_lost_reader(asked) returned true
      and wire < now.inlets.size
      and identical(asked, now.inlets[wire])
  }

  for wire in 0..@inlets.size {
    if not (@board.wires[wire].is_empty() and @inlets[wire].has_lost_reader()) { continue }
    @close(wire)
    @inlets[wire].abandon()
  }
}

// A filter that has opened a named pipe again gets no more from it, and no end.
fn Runner.drop_reopened(edit self) {
  claim @movement.keeps_moves_of(old @movement)
  claim before Board.drop(_, wire, cause) {
    last Inlet.is_reopened returned true and cause == DeadEnd.reopened(wire)
  }

  for wire in 0..@inlets.size {
    if @board.dropped.get(wire) == DeadEnd.reopened(wire) { continue }
    if not @inlets[wire].is_reopened() { continue }
    @board.drop(wire, :reopened(wire))
    @movement.note_all()
  }
}

// /proc doesn't say which named pipe a filter is waiting to open, so this tries each of its own.
fn Runner.let_openers_in(self, looks: [Look], pipes: Path) {
  for filter, look in looks {
    if look.sighting()?.excuses.has(:opening) != true { continue }
    for wire in @board.inputs_of(filter) { @inlets[wire].let_opener_in(pipes) }
  }
}

// Takes the second look at each filter that had no excuse at the first.
fn Runner.activities(self, firsts: [Look]) -> List<Activity> {
  // A filter is blocked only if its wires didn't move, and `look_again` says so.
  claim every filter, activity in result {
    if activity is :blocked(_, _) { not @has_moved(filter) }
  }

  claim result.size == firsts.size
  claim before Runner.look_again(_, filter, first) {
    filter < firsts.size and firsts[filter] == first
  }

  claim every filter, activity in result {
    activity is :moving or Runner.look_again(_, filter) returned activity
  }

  is_moving = @moving_filters(firsts.size)
  var activities = List<Activity>()
  for filter, first in firsts {
    activities.push(if is_moving[filter] { :moving } else { @look_again(filter, first) })
  }

  activities
}

fn Runner.moving_filters(self, count: Size) -> List<Bool> {
  claim result.size == count
  claim every filter, is_moving in result { is_moving or not @has_moved(filter) }

  var is_moving = List.filled_by(count, filter => @movement.has_moved(filter))
  for wire in @board.wires {
    if wire.is_open() and @movement.has_moved(wire.source) and wire.reader is some(reader) {
      is_moving[reader] = true
    }
  }

  is_moving
}

// Whether a filter's own signal has moved since the check began, or one that it reads.
spec fn Runner.has_moved(self, filter: Size) -> Bool {
  @movement.has_moved(filter) or any wire in @board.wires {
    wire.is_open() and wire.reader == filter and @movement.has_moved(wire.source)
  }
}

fn Runner.look_again(self, filter: Size, first: Look) -> Activity {
  // A filter is blocked only if the second look finds it just as the first did.
  claim if result is :blocked(_, _) {
    last Runner.look(_, filter) returned second and second == first
  }

  claim if result is :blocked(reads, writes) {
    match first {
      :seen(sighting) => sighting.excuse() is none
        and sighting.pipes.reads == reads
        and sighting.pipes.writes == writes
      :reopened(wire) => reads == [wire] and not writes
      :no_process => false
    }
  }

  activity = first.activity()
  if activity is :blocked(_, _) and @look(filter) == first { activity } else { :busy }
}

// A filter that's polling may only be waiting for someone to read its messages. It isn't, if
// there's room for them and it still hasn't woken. That's slow to find out, so we ask only if the
// verdict would otherwise be acted on.
fn Runner.excuse_printers(self, firsts: [Look], activities: [Activity]) -> Observation {
  require firsts.size == activities.size
  claim result.looks == firsts and result.activities.size == activities.size
  claim every filter, activity in result.activities {
    activity is :busy or activity == activities[filter]
  }

  claim every filter, activity in result.activities {
    if activity is :blocked(_, _)
        and firsts[filter].sighting()?.pipes.polls_standard_error == true {
      (result.activities == activities and stall.diagnose(_, activities) returned :waiting(_))
        or (process.has_room_for_messages returned true
          and Runner.look_again(_, filter) returned :blocked(_, _))
    }
  }

  claim result.printers.is_empty() or process.has_room_for_messages returned false

  is_in_doubt = List.filled_by(activities.size, filter => {
    activities[filter] is :blocked(_, _)
      and firsts[filter].sighting()?.pipes.polls_standard_error == true
  })

  var found = Observation { looks: firsts, activities }
  if not is_in_doubt.has(true) or stall.diagnose(@board, activities) is :waiting(_) { return found }

  has_room = process.has_room_for_messages()
  for filter in 0..activities.size {
    if not is_in_doubt[filter] { continue }
    if not has_room { found.printers.push(filter) }
    if not has_room or @look_again(filter, firsts[filter]) is not :blocked(_, _) {
      found.activities[filter] = :busy
    }
  }

  found
}
