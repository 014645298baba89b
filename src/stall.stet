// Works out why the render isn't growing, from the wires and from what each filter is doing.
//
// A filter is *stuck* if all that it waits for would have to come from filters that are stuck too.
// If the render depends on one, there's a deadlock. Following the waits from the render then finds
// a full wire, which can grow, or else what no buffer would help: a signal that has been cut off at
// the longest length, or a loop of empty wires.
import graph
import ./board { Board }
import ./deadlock { is_deadlock, is_holding_back }
import ./survey { Blocker, Survey, Waits }

pub type Activity =
  // Audio went into or out of one of its wires while we were looking.
  | moving
  // It's computing or sleeping or has exited, or we can't tell.
  | busy
  // It won't wake until it can read one of these wires or, if `writes`, write its output.
  | blocked(reads: List<Size>, writes: Bool)

pub type Verdict =
  // There's no deadlock. The render is waiting for these filters.
  | waiting(List<Size>)
  | grow(wire: Size)
  // This full wire's reader is waiting for more of a signal that's cut off, and will never go on.
  | close(wire: Size)
  // The render needs more of this signal, which has been cut off.
  | too_long(signal: Size)
  // Each of these filters is waiting for the next one's signal, and the last for the first's.
  | starved(List<Size>)

// `activities` has an entry for each filter, and the render has taken all that it was given.
pub fn diagnose(board: Board, activities: [Activity]) -> Verdict {
  require activities.size == board.signals.size, board.wires[board.render_wire()].is_empty()

  // Every deadlock is found.
  claim every members: List<Bool> {
    if is_deadlock(board, activities, members) { result is not :waiting(_) }
  }

  // A wire grows only in a deadlock, and only if its reader is part of that.
  claim if result is :grow(at) {
    board.wires.get(at)?.reader is some(reader)
      and any members: List<Bool> { is_deadlock(board, activities, members) and members[reader] }
  }

  // A wire grows or is closed only if it's full, its source has more to give, and its reader is
  // blocked.
  claim if result is :grow(at) | :close(at) {
    at < board.wires.size
      and is_holding_back(board, at)
      and has_blocked_reader(board, activities, at)
  }

  claim if result is :too_long(signal) {
    signal < board.signals.size and board.signals[signal].is_cut_off
  }

  // A loop is called starved only if every filter in it is blocked on an empty wire from the next.
  claim if result is :starved(members) {
    members.size > 0 and every i in 0..members.size {
      is_starved_by(
        board,
        activities,
        members[i],
        members[if i + 1 < members.size { i + 1 } else { 0 }],
      )
    }
  }

  seen = Survey(board, activities)
  filters = seen.filters
  stuck = seen.find_stuck(List.filled(filters.size, true))
  output = board.wires[board.render_wire()].source
  prove every members: List<Bool> {
    if is_deadlock(board, activities, members) {
      seen.are_lasting(members) and survey.is_subset(members, stuck)
    }
  }

  if not seen.is_dry(stuck, output) {
    return :waiting(waited_for(filters, :deliver(output), _ => true).filter_map(goal => match goal {
      :run(filter) if not filters[filter].is_blocked() => filter
      else => none
    }))
  }

  if find_cut_off(filters, :deliver(output)) is some(signal) { return :too_long(signal) }
  for blocker in wires_to_blame(filters, stuck, output) {
    if find_cut_off(filters, :run(blocker.reader)) is not none { return :close(blocker.wire) }
  }

  lasting = seen.find_lasting(stuck)
  if seen.is_dry(lasting, output) {
    prove is_deadlock(board, activities, lasting)

    // Growing the smallest keeps the buffers bounded whenever any sizes would do (Parks, 1995).
    to_blame = wires_to_blame(filters, lasting, output)
    smallest = to_blame.min_by(blocker => board.wires[blocker.wire].capacity)
      else return :starved(find_loop(filters, output))
    return :grow(smallest.wire)
  }

  is_heard = board.heard_filters()
  var busy = List<Size>()
  for filter, waits in filters {
    is_over = waits.is_cut_off or board.signals[filter].has_ended
    if is_heard[filter] and not is_over and not waits.is_blocked() { busy.push(filter) }
  }

  :waiting(busy)
}

// Returns the nearest cut-off signal that a stuck goal is waiting for. Returns none if the goal is
// waiting behind a full wire too, since it may get by without that signal once the wire has grown.
fn find_cut_off(filters: [Waits], stuck_goal: Goal) -> Size? {
  claim if result is some(signal) { signal < filters.size and filters[signal].is_cut_off }

  // This only saves the search.
  if not filters.any(waits => waits.is_cut_off) { return none }
  var found: Size? = none
  for goal in waited_for(filters, stuck_goal, _ => false) {
    :deliver(signal) = goal else continue
    if not filters[signal].blockers.is_empty() { return none }
    if found is none and filters[signal].is_cut_off { found = signal }
  }

  found
}

// Returns the full wires that the output is waiting behind, and whose readers are stuck.
fn wires_to_blame(filters: [Waits], stuck: [Bool], output: Size) -> List<Blocker> {
  claim every blocker in result { is_to_blame(filters, stuck, blocker) }

  var found = List<Blocker>()
  for goal in waited_for(filters, :deliver(output), reader => stuck[reader]) {
    :deliver(filter) = goal else continue
    for blocker in filters[filter].blockers {
      if stuck[blocker.reader] { found.push(blocker) }
    }
  }

  found
}

spec fn is_to_blame(filters: [Waits], stuck: [Bool], blocker: Blocker) -> Bool {
  blocker.reader < stuck.size
    and stuck[blocker.reader]
    and any waits in filters { waits.blockers.has(blocker) }
}

spec fn has_blocked_reader(board: Board, activities: [Activity], at: Int) -> Bool {
  board.wires[at].reader is some(reader)
    and reader < activities.size
    and activities[reader] is :blocked(_, _)
}

spec fn is_starved_by(board: Board, activities: [Activity], filter: Int, source: Int) -> Bool {
  0 <= filter < activities.size and activities[filter] is :blocked(reads, _) and any at in reads {
    at < board.wires.size and board.wires[at].source == source and board.wires[at].buffer.size == 0
  }
}

// Something that has to happen: a filter has to run, or more of its signal has to be delivered.
type Goal = run(Size) | deliver(Size)

// All that a goal is waiting for, nearest first. It goes through a full wire only if `follows` is
// true of its reader.
fn waited_for(filters: [Waits], start: Goal, follows: fn(Size) -> Bool) -> List<Goal> {
  graph
    .reachable([start], goal => match goal {
      :deliver(filter) if filters[filter].is_cut_off => []
      :deliver(filter) if filters[filter].blockers.is_empty() => [Goal.run(filter)]
      :deliver(filter) => {
        filters[filter].blockers
          .filter(each => follows(each.reader))
          .map(each => Goal.run(each.reader))
      }
      :run(filter) => {
        var goals = filters[filter].needs.map(source => Goal.deliver(source))
        if filters[filter].is_writing { goals.push(:deliver(filter)) }
        goals
      }
    })
    .keys()
}

// Follows empty wires back from the output until they come round.
fn find_loop(filters: [Waits], output: Size) -> List<Size> {
  claim result.size > 0
  claim every i in 0..result.size {
    result[i] < filters.size
      and filters[result[i]].needs.has(result[if i + 1 < result.size { i + 1 } else { 0 }])
  }

  var path: List<Size> = [output]
  loop {
    invariant every i in 1..path.size {
      path[i - 1] < filters.size and filters[path[i - 1]].needs.has(path[i])
    }

    next = filters[path[path.size - 1]].needs.first() else panic("a stuck filter needs something")
    if path.find(next) is some(start) { return copy path[start..] }
    path.push(next)
  }
}
