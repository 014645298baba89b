// Who is waiting for whom, at one check of a stalled render.
part chains

import ./board { Board }
import ./deadlock {
  are_starving, depends_on, depends_within, has_run_out, hopeless_throughout, is_held_by,
  is_holding_back, is_hopeless, is_starved_loop, is_stopped_by, is_stuck_on, is_waiting, waits_for,
  waits_in_vain, waits_to_read, waits_to_write,
}
import ./stall { Activity, DeadEnd }

// What a filter is waiting for. Any one of `needs` and `is_writing` would wake it.
pub data Waits {
  // The filters whose signals it has run out of.
  needs: List<Size> = [],
  is_writing: Bool = false,
  // A wire that it's reading though that has been dropped, as it may be after an alarm.
  dropped_input: Size? = none,
  // It has written more than its wires have taken.
  has_backlog: Bool,
  // The full wires that hold that back. Its signal moves only when they all do.
  blockers: List<Blocker> = [],
  // No more of its signal will come, whatever it does.
  is_cut_off: Bool,
}

pub data Blocker { wire: Size, reader: Size }

pub fn Waits.is_blocked(self) -> Bool {
  @is_writing or not @needs.is_empty() or @dropped_input is not none
}

// Something that has to happen: a filter has to run, or more of its signal has to be delivered.
pub type Goal = run(Size) | deliver(Size)

pub type Survey {
  pub readonly board: read Board,
  pub readonly activities: [Activity],
  pub readonly filters: List<Waits>,
}
  claim @filters.size == @board.signals.size and @activities.size == @board.signals.size
  claim every filter, waits in @filters { is_borne_out(@board, @activities, filter, waits) }

pub fn Survey.new(board: Board, activities: [Activity]) -> Survey {
  require activities.size == board.signals.size
  claim identical(result.board, board), result.activities == activities

  filters = List.filled_by(activities.size, filter => waits_of(board, activities, filter))
  Survey { board, activities, filters }
}

// Whether `waits` says just what the board and the filter's activity do.
spec fn is_borne_out(board: Board, activities: [Activity], filter: Int, waits: Waits) -> Bool {
  0 <= filter < min(activities.size, board.signals.size)
    and waits.is_cut_off == board.signals[filter].is_cut_off
    and waits.has_backlog == (board.signals[filter].held.size > 0)
    and are_blockers(board, activities, filter, waits.blockers)
    and if is_waiting(board, activities, filter) {
      waits.is_writing == waits_to_write(board, activities, filter)
        and are_needs(board, activities, filter, waits.needs)
        and match waits.dropped_input {
          some(at) => waits_in_vain(board, activities, filter, at)
          none => every at: Size { not waits_in_vain(board, activities, filter, at) }
        }
    } else {
      not waits.is_writing and waits.needs.size == 0 and waits.dropped_input is none
    }
}

spec fn are_needs(board: Board, activities: [Activity], filter: Int, needs: [Size]) -> Bool {
  (every source in needs {
    any at, wire in board.wires {
      wire.source == source and waits_to_read(board, activities, filter, at)
    }
  })
    and every at, wire in board.wires {
      if waits_to_read(board, activities, filter, at) { needs.has(wire.source) }
    }
}

spec fn are_blockers(
  board: Board,
  activities: [Activity],
  filter: Int,
  blockers: [Blocker],
) -> Bool {
  if activities.get(filter) is some(:moving) { return blockers.size == 0 }
  (every each in blockers { is_blocker(board, filter, each) }) and every at, wire in board.wires {
    if wire.source == filter and is_holding_back(board, at) and wire.reader is not none {
      any each in blockers { each.wire == at }
    }
  }
}

pub spec fn is_blocker(board: Board, filter: Int, blocker: Blocker) -> Bool {
  is_holding_back(board, blocker.wire)
    and board.wires[blocker.wire].source == filter
    and board.wires[blocker.wire].reader == blocker.reader
}

fn waits_of(board: Board, activities: [Activity], filter: Size) -> Waits {
  require filter < activities.size, filter < board.signals.size
  claim is_borne_out(board, activities, filter, result)

  signal = board.signals[filter]
  var waits = Waits { has_backlog: not signal.held.is_empty(), is_cut_off: signal.is_cut_off }
  if signal.is_cut_off or activities[filter] is :moving { return waits }
  if waits.has_backlog { waits.blockers = blockers_of(board, filter) }

  // A filter that polls lists pipes that it may not be waiting for. Only these can be holding it.
  if activities[filter] is :blocked(reads, writes) and not signal.has_ended {
    waits.is_writing = writes and waits.has_backlog
    waits.needs = sources_of_empty(board, reads)
    waits.dropped_input = reads.first_where(at => board.dropped.has(at))
  }

  waits
}

fn sources_of_empty(board: Board, wires: [Size]) -> List<Size> {
  claim every at in wires {
    at < board.wires.size and (not board.wires[at].is_empty() or result.has(board.wires[at].source))
  }

  claim every source in result {
    any at in wires {
      board.wires[at].is_empty() and board.wires[at].source == source
    }
  }

  var sources = List<Size>()
  for at in wires {
    if board.wires[at].is_empty() { sources.push(board.wires[at].source) }
  }

  sources
}

fn blockers_of(board: Board, filter: Size) -> List<Blocker> {
  require filter < board.signals.size, not board.signals[filter].held.is_empty()
  claim every each in result { is_blocker(board, filter, each) }
  claim every at, wire in board.wires {
    if wire.source == filter and wire.is_full() and wire.reader is not none {
      any each in result { each.wire == at }
    }
  }

  var blockers = List<Blocker>()
  for at, wire in board.wires {
    // The render takes whatever it's given, so its wire never counts.
    if wire.source == filter and wire.is_full() and wire.reader is some(reader) {
      blockers.push(Blocker { wire: at, reader })
    }
  }

  blockers
}

// Whether no more of a filter's signal can come.
pub fn Survey.cannot_flow(self, stuck: [Bool], filter: Size) -> Bool {
  require filter < @filters.size, stuck.size == @filters.size
  claim result == is_held_by(@board, @activities, stuck, filter)

  waits = @filters[filter]
  if waits.has_backlog {
    waits.blockers.any(blocker => stuck[blocker.reader])
  } else {
    stuck[filter] or waits.is_cut_off
  }
}

fn Survey.cannot_wake(self, stuck: [Bool], filter: Size) -> Bool {
  require filter < @filters.size, stuck.size == @filters.size
  claim result == is_stuck_on(@board, @activities, stuck, filter)

  waits = @filters[filter]
  waits.is_blocked()
    and waits.needs.all(source => @cannot_flow(stuck, source))
    and (not waits.is_writing or @cannot_flow(stuck, filter))
}

pub spec fn is_subset(some_filters: [Bool], others: [Bool]) -> Bool {
  some_filters.size == others.size and every at, is_in in some_filters { not is_in or others[at] }
}

// Whether each of these filters could only be woken by another of them.
pub spec fn Survey.are_stuck(self, members: [Bool]) -> Bool {
  members.size == @filters.size and every filter, is_member in members {
    if is_member { is_stuck_on(@board, @activities, members, filter) }
  }
}

// Supposes that all the suspects are stuck, and then clears those that another filter could wake.
pub fn Survey.find_stuck(self, suspects: [Bool]) -> List<Bool> {
  require suspects.size == @filters.size
  claim @are_stuck(result) and is_subset(result, suspects)
  claim every members: List<Bool> {
    if @are_stuck(members) and is_subset(members, suspects) { is_subset(members, result) }
  }

  var stuck = copy suspects
  loop {
    invariant is_subset(stuck, suspects)
    invariant every members: List<Bool> {
      if @are_stuck(members) and is_subset(members, suspects) { is_subset(members, stuck) }
    }

    var has_changed = false
    for filter in 0..@filters.size {
      invariant is_subset(stuck, suspects)
      invariant every members: List<Bool> {
        if @are_stuck(members) and is_subset(members, suspects) { is_subset(members, stuck) }
      }

      invariant has_changed or every done in 0..filter {
        if stuck[done] { is_stuck_on(@board, @activities, stuck, done) }
      }

      if stuck[filter] and not @cannot_wake(stuck, filter) {
        stuck[filter] = false
        has_changed = true
      }
    }

    if not has_changed { return stuck }
  }
}

pub spec fn Survey.are_lasting(self, members: [Bool]) -> Bool {
  @are_stuck(members) and every filter, is_member in members {
    if is_member { @board.is_heard(members, filter) }
  }
}

// If a stuck filter is only heard by way of one that isn't stuck, that one may yet exit. The stuck
// one's wires would then be closed, and needn't have grown. That may free others, which may exit in
// turn. This returns the stuck filters that no such exit can affect.
pub fn Survey.find_lasting(self, stuck: [Bool]) -> List<Bool> {
  require stuck.size == @filters.size
  proved require @are_stuck(stuck)
  claim @are_lasting(result) and is_subset(result, stuck)
  claim every members: List<Bool> {
    if @are_lasting(members) and is_subset(members, stuck) { is_subset(members, result) }
  }

  var lasting = copy stuck
  loop {
    // No member of a lasting set is ever cleared.
    invariant every members: List<Bool> {
      if @are_lasting(members) and is_subset(members, stuck) { is_subset(members, lasting) }
    }

    is_heard = @board.heard_through(lasting)
    heard = List.filled_by(lasting.size, at => lasting[at] and is_heard[at])
    if heard == lasting { return lasting }
    prove every members: List<Bool> {
      if @are_lasting(members) and is_subset(members, lasting) {
        every filter, is_member in members {
          if is_member { @board.is_heard(lasting, filter) }
        }
      }
    } by {
      all_heard_through_more(@board, members, lasting)
    }

    lasting = @find_stuck(heard)
  }
}

proof fn all_heard_through_more(board: Board, few: [Bool], more: [Bool]) {
  require is_subset(few, more)
  claim every filter in 0..few.size {
    if board.is_heard(few, filter) { board.is_heard(more, filter) }
  }

  prove every filter in 0..few.size {
    every hops: Size {
      if board.is_heard_within(few, filter, hops) { board.is_heard_within(more, filter, hops) }
    }
  } by {
    heard_through_more(board, few, more, filter, hops)
  }
}

proof fn heard_through_more(board: Board, few: [Bool], more: [Bool], filter: Int, hops: Int) {
  require is_subset(few, more)
  decreases max(hops, 0)
  claim if board.is_heard_within(few, filter, hops) { board.is_heard_within(more, filter, hops) }

  if hops > 0 {
    prove every reader in 0..few.size {
      if board.is_heard_within(few, reader, hops - 1) {
        board.is_heard_within(more, reader, hops - 1)
      }
    } by {
      heard_through_more(board, few, more, reader, hops - 1)
    }
  }
}
