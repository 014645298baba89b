// Works out why the render isn't growing, from the wires and from what each filter is doing.
//
// A filter is *stuck* if all that it waits for would have to come from filters that are stuck too.
// If the render depends on one, and no other filter could end that by exiting, there's a deadlock.
// Following the waits from the render then finds a full wire, which can grow, or else what no
// buffer would help: a signal that has been cut off at the longest length, a loop of empty wires,
// or a wire that was dropped, for one of those or because its pipe was opened again.
import ./board { Board }
import ./deadlock {
  depends_on, is_deadlock, is_holding_back, is_hopeless, is_stopped_by, is_unshared,
  nothing_waits_behind,
}
import ./survey { Goal, Survey }

pub type Activity =
  // Audio went into or out of one of its wires while we were looking.
  | moving
  // It's computing or sleeping, has exited or plays a recording, or we can't tell.
  | busy
  // It won't wake until it can read one of these wires or, if `writes`, write its output.
  | blocked(reads: List<Size>, writes: Bool)

pub type Verdict =
  // There's no deadlock. The render is waiting for these filters.
  | waiting(List<Size>)
  | grow(wire: Size)
  // This full wire's reader will never go on.
  | drop(wire: Size, cause: DeadEnd)
  // Nor will the render.
  | stop(DeadEnd)

// What a wait can lead to that no buffer would help.
pub type DeadEnd =
  // This signal has been cut off.
  | too_long(signal: Size)
  // Each of these filters is waiting for the next one's signal, and the last for the first's.
  | starved(List<Size>)
  // This wire's reader has opened its named pipe again.
  | reopened(wire: Size)

// `activities` has an entry for each filter, and the render has taken all that it was given.
pub fn diagnose(board: Board, activities: [Activity]) -> Verdict {
  require activities.size == board.signals.size, board.wires[board.render_wire()].is_empty()

  spec render = Goal.deliver(board.wires[board.wires.size - 1].source)

  // Every deadlock is found.
  claim every members: List<Bool> {
    if is_deadlock(board, activities, members) { result is not :waiting(_) }
  }

  // A wire grows only in a deadlock, and only if its reader is part of that.
  claim if result is :grow(at) {
    board.wires.get(at)?.reader is some(reader)
      and any members: List<Bool> { is_deadlock(board, activities, members) and members[reader] }
  }

  // No wire grows for a reader that can never go on, however large the buffers are.
  claim if result is :grow(at) {
    board.wires.get(at)?.reader is some(reader) and not is_hopeless(board, activities, :run(reader))
  }

  // A wire grows or is dropped only if it's full, its source has more to give, its reader is
  // blocked, and the render is waiting for its signal.
  claim if result is :grow(at) | :drop(at, _) {
    at < board.wires.size
      and is_holding_back(board, at)
      and has_blocked_reader(board, activities, at)
      and depends_on(board, activities, render, :deliver(board.wires[at].source))
  }

  // So neither happens to a wire that has a recording to itself.
  claim if result is :grow(at) | :drop(at, _) { not is_unshared(board, board.wires[at].source) }

  // A wire is dropped only if its reader can never go on, and no larger buffer would help.
  claim if result is :drop(at, cause) {
    board.wires.get(at)?.reader is some(reader)
      and is_stopped_by(board, activities, :run(reader), cause)
  }

  // The same goes for giving up the render.
  claim if result is :stop(cause) { is_stopped_by(board, activities, render, cause) }

  seen = Survey(board, activities)
  filters = seen.filters
  everyone = List.filled(filters.size, true)
  stuck = seen.find_stuck(everyone)
  output = board.wires[board.render_wire()].source
  prove every at, wire in board.wires {
    every hops: Size {
      if is_holding_back(board, at) and is_unshared(board, wire.source) {
        not deadlock.depends_within(board, activities, render, :deliver(wire.source), hops)
      }
    }
  } by {
    nothing_waits_behind(board, activities, output, at, hops)
  }

  if not seen.cannot_flow(stuck, output) {
    return :waiting(seen.waited_for(:deliver(output), everyone).filter_map(goal => match goal {
      :run(filter) if not filters[filter].is_blocked() => filter
      else => none
    }))
  }

  if seen.find_dead_end(stuck, :deliver(output)) is some(cause) { return :stop(cause) }
  blockers = seen.wires_to_blame(stuck, :deliver(output))
  for at, blocker in blockers {
    invariant every done in blockers[..at] { not is_hopeless(board, activities, :run(done.reader)) }

    cause = seen.find_dead_end(stuck, :run(blocker.reader)) else continue
    return :drop(blocker.wire, cause)
  }

  lasting = seen.find_lasting(stuck)
  if seen.cannot_flow(lasting, output) {
    // These are the members of the deadlock, and they include those of any other.
    prove is_deadlock(board, activities, lasting)

    // Growing the smallest keeps the buffers bounded whenever any sizes would do (Parks, 1995).
    to_blame = seen.wires_to_blame(lasting, :deliver(output))

    // There is one, since the render isn't at a dead end. And nor is any of their readers.
    prove not to_blame.is_empty()
    proof seen.fewer_are_to_blame(lasting, stuck, :deliver(output))
    prove every blocker in to_blame { blockers.has(blocker) }
    smallest = to_blame.min_by(blocker => board.wires[blocker.wire].capacity)
      else panic("only a full wire or a dead end can hold the render up")
    return :grow(smallest.wire)
  }

  is_heard = board.heard_filters()
  var busy = List<Size>()
  for filter, waits in filters {
    is_over = waits.is_cut_off or board.signals[filter].has_ended
    if is_heard[filter] and not is_over and not waits.is_blocked() { busy.push(filter) }
  }

  :waiting(busy)
}

// Grows a wire as `Board.grow` does, and notes which filters that may wake. The rest are blocked
// just as they were, so there can be another verdict without another look at them.
pub fn grow(edit board: Board, edit activities: [Activity], wire: Size) -> Bool {
  require activities.size == board.signals.size
  require wire < board.wires.size, board.wires[wire].is_open()
  claim before Board.grow(now, at) { at == wire and identical(now, old board) }
  claim Board.grow returned result, Board.grow.calls.size == 1
  claim every filter, activity in activities {
    activity is :moving or activity == (old activities)[filter]
  }

  claim are_undisturbed(board, old board, activities)

  were_held = board.signals.map(signal => signal.held.size)
  were_empty = board.wires.map(each => each.is_empty())
  has_grown = board.grow(wire)
  for filter, signal in board.signals {
    if signal.held.size != were_held[filter] { activities[filter] = :moving }
  }

  for at, each in board.wires {
    invariant every done in 0..at {
      if were_empty[done]
          and not board.wires[done].is_empty()
          and board.wires[done].reader is some(reader) {
        activities[reader] is :moving
      }
    }

    if were_empty[at] and not each.is_empty() and each.reader is some(reader) {
      activities[reader] = :moving
    }
  }

  has_grown
}

// Whether no filter that counts as blocked has been let write, or been given something to read.
pub spec fn are_undisturbed(after: Board, before: Board, activities: [Activity]) -> Bool {
  every filter, activity in activities {
    if activity is :blocked(_, _) {
      after.signals.get(filter)?.held.size == before.signals.get(filter)?.held.size
        and every at, each in before.wires {
          if each.reader == filter and each.is_empty() {
            after.wires.get(at) is some(now) and now.reader == filter and now.is_empty()
          }
        }
    }
  }
}

spec fn has_blocked_reader(board: Board, activities: [Activity], at: Int) -> Bool {
  board.wires[at].reader is some(reader)
    and reader < activities.size
    and activities[reader] is :blocked(_, _)
}
