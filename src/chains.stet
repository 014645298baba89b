// Follows the waits from one filter to the next.
part of survey

// All that a goal is waiting for, nearest first. It goes through a full wire only if its reader is
// one of the `members`, and never with `stops_at_full`.
pub fn Survey.waited_for(
  self,
  start: Goal,
  members: [Bool],
  stops_at_full: Bool = false,
) -> List<Goal> {
  require members.size == @filters.size
  claim result.has(start)
  claim every goal in result { @has_causes_of(result, goal) }
  claim every goal in result { depends_on(@board, @activities, start, goal) }
  claim if @are_stuck(members) and @is_held_up(members, start) {
    every goal in result { @is_held_up(members, goal) }
  }

  claim every goal in result { @leads_to(members, start, goal) }
  claim stops_at_full or @has_all_next(members, result, result)

  var goals: List<Goal> = [start], known = Set.of([start]), done = 0
  while done < goals.size {
    // Each goal was reached from an earlier one, and those that are done have all their causes.
    invariant done <= goals.size
      and @is_chain(members, start, goals)
      and every goal in goals[..done] { @has_causes_of(goals, goal) }

    invariant every goal in goals { @leads_to(members, start, goal) }

    causes = @next_goals(goals[done], members, stops_at_full)
    spec earlier = goals
    for at, cause in causes {
      invariant earlier.is_prefix_of(goals) and @is_chain(members, start, goals)
      invariant every goal: Goal { known.has(goal) == goals.has(goal) }
      invariant every goal in causes[..at] { goals.has(goal) }
      invariant every goal in goals { earlier.has(goal) or causes.has(goal) }

      if known.has(cause) { continue }
      known.add(cause)
      goals.push(cause)
    }

    prove @has_causes_of(goals, goals[done])
    done += 1
  }

  prove every at, goal in goals {
    depends_within(@board, @activities, start, goal, at)
      and (not (@are_stuck(members) and @is_held_up(members, start)) or @is_held_up(members, goal))
  } by {
    along_chain(self, members, start, goals, at, at)
  }

  goals
}

fn Survey.next_goals(self, goal: Goal, members: [Bool], stops_at_full: Bool) -> List<Goal> {
  require members.size == @filters.size
  claim every next in result { @follows(members, goal, next) }
  claim @has_causes_of(result, goal)
  claim every next in result { @is_next(members, goal, next) }
  claim stops_at_full or every next: Goal {
    if @is_next(members, goal, next) { result.has(next) }
  }

  match goal {
    :deliver(filter) if @filters[filter].is_cut_off => []
    :deliver(filter) if @filters[filter].blockers.is_empty() => [Goal.run(filter)]
    :deliver(_) if stops_at_full => []
    :deliver(filter) => {
      @filters[filter].blockers
        .filter(each => members[each.reader])
        .map(each => Goal.run(each.reader))
    }
    :run(filter) => {
      var goals = @filters[filter].needs.map(source => Goal.deliver(source))
      if @filters[filter].is_writing { goals.push(:deliver(filter)) }
      goals
    }
  }
}

// Whether `goals` has all that a goal is waiting for, unless that's a full wire's reader.
pub spec fn Survey.has_causes_of(self, goals: [Goal], goal: Goal) -> Bool {
  match goal {
    :deliver(signal) => signal < @filters.size
      and (@filters[signal].is_cut_off or @filters[signal].has_backlog or goals.has(:run(signal)))
    :run(filter) => filter < @filters.size
      and (not @filters[filter].is_writing or goals.has(:deliver(filter)))
      and every source in @filters[filter].needs { goals.has(:deliver(source)) }
  }
}

// Whether a goal is waiting directly for `next`, which is one of the `members` if it's the reader
// of a full wire.
spec fn Survey.is_next(self, members: [Bool], goal: Goal, next: Goal) -> Bool {
  match (goal, next) {
    (:run(filter), :deliver(signal)) => filter < @filters.size
      and (@filters[filter].needs.has(signal) or (signal == filter and @filters[filter].is_writing))
    (:deliver(signal), :run(filter)) => signal < @filters.size
      and not @filters[signal].is_cut_off
      and if @filters[signal].blockers.size == 0 {
        filter == signal
      } else {
        members.get(filter) == true
          and any each in @filters[signal].blockers { each.reader == filter }
      }
    else => false
  }
}

// Whether `goals` has all that each of `these` is waiting for directly.
pub spec fn Survey.has_all_next(self, members: [Bool], goals: [Goal], these: [Goal]) -> Bool {
  every goal in these {
    every next: Goal {
      if @is_next(members, goal, next) { goals.has(next) }
    }
  }
}

// Whether following every wait from `start` would have to come to `goal`.
pub spec fn Survey.leads_to(self, members: [Bool], start: Goal, goal: Goal) -> Bool {
  every goals: List<Goal> {
    if goals.has(start) and @has_all_next(members, goals, goals) { goals.has(goal) }
  }
}

// Whether a goal can't be met until one of the `members` does something.
pub spec fn Survey.is_held_up(self, members: [Bool], goal: Goal) -> Bool {
  match goal {
    :run(filter) => members.get(filter) == true
    :deliver(signal) => is_held_by(@board, @activities, members, signal)
  }
}

spec fn Survey.follows(self, members: [Bool], goal: Goal, next: Goal) -> Bool {
  waits_for(@board, @activities, goal, next)
    and (not (@are_stuck(members) and @is_held_up(members, goal)) or @is_held_up(members, next))
}

spec fn Survey.is_chain(self, members: [Bool], start: Goal, goals: [Goal]) -> Bool {
  every at, goal in goals {
    goal == start or any earlier in 0..at { @follows(members, goals[earlier], goal) }
  }
}

proof fn along_chain(
  seen: Survey,
  members: [Bool],
  start: Goal,
  goals: [Goal],
  index: Int,
  hops: Int,
) {
  require seen.is_chain(members, start, goals), 0 <= index < goals.size, index <= hops
  decreases index
  claim depends_within(seen.board, seen.activities, start, goals[index], hops)
  claim if seen.are_stuck(members) and seen.is_held_up(members, start) {
    seen.is_held_up(members, goals[index])
  }

  prove every earlier in 0..index {
    depends_within(seen.board, seen.activities, start, goals[earlier], hops - 1)
      and (not (seen.are_stuck(members) and seen.is_held_up(members, start))
        or seen.is_held_up(members, goals[earlier]))
  } by {
    along_chain(seen, members, start, goals, earlier, hops - 1)
  }
}

// Returns the full wires that a stuck goal is waiting behind, and whose readers are stuck too.
pub fn Survey.wires_to_blame(self, stuck: [Bool], start: Goal) -> List<Blocker> {
  require stuck.size == @filters.size
  proved require @are_stuck(stuck), @is_held_up(stuck, start)
  claim every blocker in result { @is_to_blame(stuck, start, blocker) }
  claim if result.is_empty() { is_hopeless(@board, @activities, start) }
  claim every blocker: Blocker { result.has(blocker) == @is_behind(stuck, start, blocker) }

  var found = List<Blocker>()
  goals = @waited_for(start, stuck)
  for at, goal in goals {
    invariant every blocker: Blocker {
      found.has(blocker) == any goal in goals[..at] { @is_held_back(stuck, goal, blocker) }
    }

    invariant if found.is_empty() {
      every done in 0..at {
        if goals[done] is :deliver(signal) { not @filters[signal].has_backlog }
      }
    }

    :deliver(signal) = goal else continue
    found.append(@filters[signal].blockers.filter(blocker => stuck[blocker.reader]))
  }

  proof if found.is_empty() { without_backlog(self, stuck, goals, start) }
  found
}

spec fn Survey.is_held_back(self, stuck: [Bool], goal: Goal, blocker: Blocker) -> Bool {
  goal is :deliver(signal)
    and signal < @filters.size
    and @filters[signal].blockers.has(blocker)
    and stuck.get(blocker.reader) == true
}

// Whether the waits lead from `start` to a signal that this wire, with a stuck reader, holds back.
pub spec fn Survey.is_behind(self, stuck: [Bool], start: Goal, blocker: Blocker) -> Bool {
  any goal: Goal {
    @leads_to(stuck, start, goal) and @is_held_back(stuck, goal, blocker)
  }
}

// With fewer filters stuck, no other wire is to blame.
pub proof fn Survey.fewer_are_to_blame(self, few: [Bool], more: [Bool], start: Goal) {
  require is_subset(few, more)
  claim every blocker: Blocker {
    if @is_behind(few, start, blocker) { @is_behind(more, start, blocker) }
  }
}

// If stuck goals wait only for each other, and none for a full wire, the filters among them starve.
proof fn without_backlog(seen: Survey, stuck: [Bool], goals: [Goal], start: Goal) {
  require seen.are_stuck(stuck), goals.has(start)
  require every goal in goals {
    seen.has_causes_of(goals, goal)
      and seen.is_held_up(stuck, goal)
      and not (goal is :deliver(signal) and seen.filters[signal].has_backlog)
  }

  claim is_hopeless(seen.board, seen.activities, start)

  members = range_list(0, seen.filters.size)
    .map(filter => any goal in goals { goal is :run(each) and each == filter })
  prove every goal in goals {
    match goal {
      :deliver(signal) => has_run_out(seen.board, members, signal)
      :run(filter) => members[filter]
        and is_waiting(seen.board, seen.activities, filter)
        and not waits_to_write(seen.board, seen.activities, filter)
    }
  }

  prove every goal in goals {
    if goal is :run(filter) {
      every source in seen.filters[filter].needs { has_run_out(seen.board, members, source) }
    }
  }

  prove are_starving(seen.board, seen.activities, members)
}

pub spec fn Survey.is_to_blame(self, stuck: [Bool], start: Goal, blocker: Blocker) -> Bool {
  stuck.get(blocker.reader) == true
    and is_holding_back(@board, blocker.wire)
    and @board.wires[blocker.wire].reader == blocker.reader
    and depends_on(@board, @activities, start, :deliver(@board.wires[blocker.wire].source))
}

// Returns why a stuck goal can never be met: the nearest cut-off signal that it's waiting for, or
// else a dropped wire's cause, or else a starved loop. Returns none if the goal is waiting behind a
// full wire too, since it may get by once that has grown.
pub fn Survey.find_dead_end(self, stuck: [Bool], start: Goal) -> DeadEnd? {
  require stuck.size == @filters.size
  proved require @are_stuck(stuck), @is_held_up(stuck, start)
  claim if result is some(cause) { is_stopped_by(@board, @activities, start, cause) }
  claim (result is not none) == is_hopeless(@board, @activities, start)

  goals = @waited_for(start, stuck, stops_at_full: true)
  prove every goal in goals {
    every hops: Size {
      if is_hopeless(@board, @activities, start)
          and depends_within(@board, @activities, start, goal, hops) {
        is_hopeless(@board, @activities, goal)
      }
    }
  } by {
    hopeless_throughout(@board, @activities, start, goal, hops)
  }

  if goals.any(goal => goal is :deliver(signal) and @filters[signal].has_backlog) { return none }
  proof without_backlog(self, stuck, goals, start)
  for goal in goals {
    if goal is :deliver(signal) and @filters[signal].is_cut_off { return :too_long(signal) }
  }

  for goal in goals {
    if goal is :run(filter) and @filters[filter].dropped_input is some(wire) {
      return @board.dropped.get(wire)
    }
  }

  (:run(first) | :deliver(first)) = start
  :starved(find_loop(@filters, first))
}

// Follows empty wires back from a filter until they come round.
fn find_loop(filters: [Waits], start: Size) -> List<Size> {
  claim result.size > 0
  claim every i in 0..result.size {
    result[i] < filters.size
      and filters[result[i]].needs.has(result[if i + 1 < result.size { i + 1 } else { 0 }])
  }

  var path: List<Size> = [start]
  loop {
    invariant every i in 1..path.size {
      path[i - 1] < filters.size and filters[path[i - 1]].needs.has(path[i])
    }

    next = filters[path[path.size - 1]].needs.first() else panic("a stuck filter needs something")
    if path.find(next) is some(at) { return copy path[at..] }
    path.push(next)
  }
}
