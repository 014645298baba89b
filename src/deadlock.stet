// What a deadlock is, in terms of the wires and of what each filter was seen doing. The claims in
// src/stall are written in these words. Nothing here runs, or uses the code that it judges.
import ./board { Board }
import ./stall { Activity, DeadEnd }
import ./survey { Goal }

// Whether a full wire is holding back a byte that its source has written.
pub spec fn is_holding_back(board: Board, at: Int) -> Bool {
  0 <= at < board.wires.size
    and 0 < board.wires[at].capacity <= board.wires[at].buffer.size
    and board.signals[board.wires[at].source].held.size > 0
}

// Whether a filter is asleep on a wire that has nothing to give it.
pub spec fn waits_to_read(board: Board, activities: [Activity], filter: Int, at: Int) -> Bool {
  activities.get(filter) is some(:blocked(reads, _))
    and (any listed in reads { listed == at })
    and 0 <= at < board.wires.size
    and board.wires[at].capacity > 0
    and board.wires[at].buffer.size == 0
}

// Whether a filter is asleep on its output, and the wires are taking no more of that.
pub spec fn waits_to_write(board: Board, activities: [Activity], filter: Int) -> Bool {
  activities.get(filter) is some(:blocked(_, true))
    and 0 <= filter < board.signals.size
    and board.signals[filter].held.size > 0
}

// Whether a filter is asleep on a wire that has been dropped, and so will never give it anything.
pub spec fn waits_in_vain(board: Board, activities: [Activity], filter: Int, at: Size) -> Bool {
  activities.get(filter) is some(:blocked(reads, _))
    and (any listed in reads { listed == at })
    and board.dropped.has(at)
}

// Whether a filter is asleep until audio moves, and what it writes still counts.
pub spec fn is_waiting(board: Board, activities: [Activity], filter: Int) -> Bool {
  0 <= filter < board.signals.size
    and not board.signals[filter].is_cut_off
    and not board.signals[filter].has_ended
    and (waits_to_write(board, activities, filter)
      or (any at in 0..board.wires.size { waits_to_read(board, activities, filter, at) })
      or any at: Size { waits_in_vain(board, activities, filter, at) })
}

// Whether no more of a signal can move until one of the `members` does something.
pub spec fn is_held_by(board: Board, activities: [Activity], members: [Bool], signal: Int) -> Bool {
  if not 0 <= signal < board.signals.size { return false }
  if board.signals[signal].held.size == 0 {
    return board.signals[signal].is_cut_off or members.get(signal) == true
  }

  activities.get(signal) is not some(:moving) and any at, wire in board.wires {
    wire.source == signal
      and is_holding_back(board, at)
      and wire.reader is some(reader)
      and members.get(reader) == true
  }
}

// Whether a filter is waiting, and all that could wake it is held by the `members`.
pub spec fn is_stuck_on(
  board: Board,
  activities: [Activity],
  members: [Bool],
  filter: Int,
) -> Bool {
  is_waiting(board, activities, filter)
    and (not waits_to_write(board, activities, filter)
      or is_held_by(board, activities, members, filter))
    and every at, wire in board.wires {
      if waits_to_read(board, activities, filter, at) {
        is_held_by(board, activities, members, wire.source)
      }
    }
}

// The render is waiting for the `members`, and they're waiting for each other. Each also leads to
// the render by way of the others, or else an outsider could have its wires closed by exiting.
// `members` has an entry for each filter.
pub spec fn is_deadlock(board: Board, activities: [Activity], members: [Bool]) -> Bool {
  render = board.wires[board.wires.size - 1]
  members.size == board.signals.size
    and render.buffer.size == 0
    and is_held_by(board, activities, members, render.source)
    and every filter, is_member in members {
      if is_member {
        is_stuck_on(board, activities, members, filter) and board.is_heard(members, filter)
      }
    }
}

// Whether each filter was seen reading only its own inputs.
spec fn reads_own_inputs(board: Board, activities: [Activity]) -> Bool {
  every filter, activity in activities {
    if activity is :blocked(reads, _) {
      every at in reads { at < board.wires.size and board.wires[at].reader == filter }
    }
  }
}

// This is why that definition is the right one. Whatever another filter reads, writes or closes,
// and even if it exits, there's still the same deadlock. So its members don't wake, and the render
// gets neither another byte nor its end.
pub proof fn a_deadlock_lasts(
  after: Board,
  before: Board,
  activities: [Activity],
  members: [Bool],
  outsider: Size,
) {
  require is_deadlock(before, activities, members), reads_own_inputs(before, activities)
  require members.get(outsider) == false, after.is_after_step(before, outsider)
  claim is_deadlock(after, activities, members)
  claim not after.is_drained(after.wires.size - 1)

  // The members are still heard, so their inputs are still open.
  prove board.spares_inputs_of(after, before, members)
  prove every filter in 0..members.size {
    every hops: Size {
      if before.is_heard_within(members, filter, hops) {
        after.is_heard_within(members, filter, hops) and after.has_listener(filter)
      }
    }
  } by {
    board.stays_heard(after, before, members, filter, hops)
  }

  // A signal that they held hasn't moved.
  prove every signal in 0..members.size {
    if is_held_by(before, activities, members, signal) {
      is_held_by(after, activities, members, signal)
        and after.signals[signal].held.size == before.signals[signal].held.size
    }
  }

  // So each is waiting for just what it was.
  prove every filter, is_member in members {
    if is_member {
      waits_to_write(after, activities, filter) == waits_to_write(before, activities, filter)
    }
  }

  prove every filter, is_member in members {
    every at in 0..before.wires.size {
      if is_member {
        waits_to_read(after, activities, filter, at)
          == waits_to_read(before, activities, filter, at)
      }
    }
  }
}

// Nor is that definition too narrow. If the filters at both ends of every open wire are waiting,
// and all lead to the render, they're in a deadlock.
pub proof fn a_standstill_is_a_deadlock(now: Board, activities: [Activity], members: [Bool]) {
  require members.size == now.signals.size, now.wires[now.wires.size - 1].buffer.size == 0
  require every wire in now.wires {
    if wire.is_open() {
      members[wire.source] and members[wire.reader else wire.source]
    }
  }

  require every filter, is_member in members {
    if is_member {
      is_waiting(now, activities, filter) and now.is_heard(members, filter)
    }
  }

  claim is_deadlock(now, activities, members)
}

// Whether `goal` is waiting directly for `next`.
pub spec fn waits_for(board: Board, activities: [Activity], goal: Goal, next: Goal) -> Bool {
  match (goal, next) {
    (:run(filter), :deliver(signal)) => (signal == filter
        and waits_to_write(board, activities, filter))
      or any at, wire in board.wires {
        wire.source == signal and waits_to_read(board, activities, filter, at)
      }
    (:deliver(signal), :run(filter)) => {
      is_jammed = activities.get(signal) is not some(:moving) and any at, wire in board.wires {
        wire.source == signal and is_holding_back(board, at) and wire.reader is not none
      }

      if is_jammed {
        any at, wire in board.wires {
          wire.source == signal and is_holding_back(board, at) and wire.reader == filter
        }
      } else {
        filter == signal and board.signals.get(signal)?.is_cut_off == false
      }
    }
    else => false
  }
}

// Whether a chain of at most `hops` waits leads from `start` to `goal`.
pub spec fn depends_within(
  board: Board,
  activities: [Activity],
  start: Goal,
  goal: Goal,
  hops: Int,
) -> Bool {
  decreases max(hops, 0)

  goal == start
    or (hops > 0 and any earlier: Goal {
      waits_for(board, activities, earlier, goal)
        and depends_within(board, activities, start, earlier, hops - 1)
    })
}

pub spec fn depends_on(board: Board, activities: [Activity], start: Goal, goal: Goal) -> Bool {
  any hops: Size { depends_within(board, activities, start, goal, hops) }
}

// Whether a signal's filter reads nothing, and it has only one reader. That's so of a recording's.
pub spec fn is_unshared(board: Board, signal: Int) -> Bool {
  every at, wire in board.wires {
    wire.reader != signal and every other, each in board.wires {
      if wire.source == signal and each.source == signal { other == at }
    }
  }
}

// Only that reader could be waiting for such a signal, and it isn't while its wire is full.
pub proof fn nothing_waits_behind(
  board: Board,
  activities: [Activity],
  start: Size,
  full: Size,
  hops: Int,
) {
  require is_holding_back(board, full), is_unshared(board, board.wires[full].source)
  require start != board.wires[full].source
  decreases max(hops, 0)

  spec signal = board.wires[full].source
  claim not depends_within(board, activities, :deliver(start), :deliver(signal), hops)
  claim not depends_within(board, activities, :deliver(start), :run(signal), hops)

  if hops > 0 {
    nothing_waits_behind(board, activities, start, full, hops - 1)
  }
}

// Whether all of a signal has been passed on, and any more would have to come from the `members`.
pub spec fn has_run_out(board: Board, members: [Bool], signal: Int) -> Bool {
  board.signals.get(signal) is some(found)
    and found.held.size == 0
    and (found.is_cut_off or members.get(signal) == true)
}

// Whether the `members` are waiting only to read, and only from each other, from cut-off signals
// or from dropped wires.
pub spec fn are_starving(board: Board, activities: [Activity], members: [Bool]) -> Bool {
  every filter, is_member in members {
    if is_member {
      is_waiting(board, activities, filter)
        and not waits_to_write(board, activities, filter)
        and every at, wire in board.wires {
          if waits_to_read(board, activities, filter, at) {
            has_run_out(board, members, wire.source)
          }
        }
    }
  }
}

// Whether a goal can never be met, and no larger buffer would help.
pub spec fn is_hopeless(board: Board, activities: [Activity], goal: Goal) -> Bool {
  any members: List<Bool> {
    are_starving(board, activities, members) and match goal {
      :run(filter) => members.get(filter) == true
      :deliver(signal) => has_run_out(board, members, signal)
    }
  }
}

// All that a hopeless goal is waiting for is hopeless too.
pub proof fn hopeless_throughout(
  board: Board,
  activities: [Activity],
  start: Goal,
  goal: Goal,
  hops: Int,
) {
  require is_hopeless(board, activities, start)
  decreases max(hops, 0)
  claim if depends_within(board, activities, start, goal, hops) {
    is_hopeless(board, activities, goal)
  }

  if hops > 0 {
    prove every earlier: Goal {
      if depends_within(board, activities, start, earlier, hops - 1) {
        is_hopeless(board, activities, earlier)
      }
    } by {
      hopeless_throughout(board, activities, start, earlier, hops - 1)
    }
  }
}

// Whether a goal can never be met, and that's for this reason. It may instead be waiting for the
// reader of a wire that was dropped for this reason.
pub spec fn is_stopped_by(
  board: Board,
  activities: [Activity],
  goal: Goal,
  cause: DeadEnd,
) -> Bool {
  is_hopeless(board, activities, goal)
    and (is_behind_drop(board, activities, goal, cause) or match cause {
      :too_long(signal) => board.signals.get(signal)?.is_cut_off == true
        and depends_on(board, activities, goal, :deliver(signal))
      :starved(members) => is_starved_loop(board, activities, members)
      :reopened(_) => false
    })
}

spec fn is_behind_drop(board: Board, activities: [Activity], goal: Goal, cause: DeadEnd) -> Bool {
  any filter: Size {
    depends_on(board, activities, goal, :run(filter)) and any at: Size {
      waits_in_vain(board, activities, filter, at) and board.dropped.get(at) == cause
    }
  }
}

// Whether each of the `members` is blocked on an empty wire from the next, and the last from the
// first.
pub spec fn is_starved_loop(board: Board, activities: [Activity], members: [Size]) -> Bool {
  members.size > 0 and every i in 0..members.size {
    is_starved_by(
      board,
      activities,
      members[i],
      members[if i + 1 < members.size { i + 1 } else { 0 }],
    )
  }
}

spec fn is_starved_by(board: Board, activities: [Activity], filter: Int, source: Int) -> Bool {
  0 <= filter < activities.size and activities[filter] is :blocked(reads, _) and any at in reads {
    at < board.wires.size and board.wires[at].source == source and board.wires[at].buffer.size == 0
  }
}
