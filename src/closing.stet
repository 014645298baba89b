// Which filters the render can still hear, and the closing of wires that it has no use for.
part of board

// Whether a filter's signal gets to the render by at most `hops` open wires, passing only through
// filters that `through` has.
pub spec fn Board.is_heard_within(self, through: [Bool], filter: Int, hops: Int) -> Bool {
  decreases max(hops, 0)

  hops > 0 and any wire in @wires {
    wire.source == filter and wire.is_open() and match wire.reader {
      some(reader) => through.get(reader) == true and @is_heard_within(through, reader, hops - 1)
      none => true
    }
  }
}

pub spec fn Board.is_heard(self, through: [Bool], filter: Int) -> Bool {
  any hops: Size { @is_heard_within(through, filter, hops) }
}

// Whether a filter's signal goes anywhere.
pub spec fn Board.has_listener(self, filter: Int) -> Bool {
  any wire in @wires { wire.source == filter and wire.is_open() }
}

// Whether nothing more that a wire's reader writes can count.
pub spec fn is_unwanted(board: Board, wire: Int) -> Bool {
  board.wires.get(wire)?.reader is some(reader)
    and (board.signals[reader].is_cut_off or not board.has_listener(reader))
}

// Whether each wire that's still open has the capacity and the audio that it had.
pub spec fn keeps_open_wires(after: Board, before: Board) -> Bool {
  after.wires.size == before.wires.size and every at, wire in after.wires {
    if wire.is_open() {
      wire.capacity == before.wires[at].capacity and after.owed(at) == before.owed(at)
    }
  }
}

// Whether the wires into `through`'s filters were left open, except where nobody listens any more.
pub spec fn spares_inputs_of(after: Board, before: Board, through: [Bool]) -> Bool {
  has_same_wiring(after, before) and every at, wire in before.wires {
    if wire.is_open() and wire.reader is some(reader) and through.get(reader) == true {
      after.wires[at].is_open() or not after.has_listener(reader)
    }
  }
}

// Sparing those is enough to keep every route to the render open, from end to end.
pub proof fn stays_heard(after: Board, before: Board, through: [Bool], filter: Int, hops: Int) {
  require spares_inputs_of(after, before, through)
  decreases max(hops, 0)
  claim if before.is_heard_within(through, filter, hops) {
    after.is_heard_within(through, filter, hops)
  }

  if hops > 0 {
    prove every reader in 0..before.signals.size {
      if before.is_heard_within(through, reader, hops - 1) {
        after.is_heard_within(through, reader, hops - 1) and after.has_listener(reader)
      }
    } by {
      stays_heard(after, before, through, reader, hops - 1)
    }
  }
}

// Closes a wire whose reader wants no more. That may cut other filters off from the render, and
// then their inputs are closed too, so that they can't hold up a signal that's still wanted.
pub fn Board.close(edit self, wire: Size) {
  require wire < @render_wire()
  claim not @wires[wire].is_open() and keeps_open_wires(self, old self)
  claim if @wires[wire].reader is some(reader) { @is_after_step(old self, reader) }

  // Any other wire stays open for as long as its reader's signal goes anywhere.
  claim every at, each in old @wires {
    if at != wire and each.is_open() and each.reader is some(reader) and @has_listener(reader) {
      @wires[at].is_open()
    }
  }

  @close_one(wire)
  is_heard = @heard_filters()
  spec first = self
  for at in 0..@wires.size {
    invariant has_same_wiring(self, first) and keeps_open_wires(self, first)
    invariant every other, each in first.wires {
      @wires[other].is_open()
        == (each.is_open()
          and not (other < at and each.reader is some(reader) and not is_heard[reader]))
    }

    if @wires[at].reader is some(reader) and not is_heard[reader] { @close_one(at) }
  }
}

// Closes a wire whose reader can never go on. That reader's pipe stays open, so that it doesn't see
// a false end if an alarm wakes it after all.
pub fn Board.drop(edit self, wire: Size, take cause: DeadEnd) {
  require wire < @render_wire()
  claim before Board.close(_, at) { at == wire }
  claim not @wires[wire].is_open() and keeps_open_wires(self, old self)
  claim every at: Size {
    @dropped.get(at) == if at == wire { some(cause) } else { (old @dropped).get(at) }
  }

  @close(wire)
  @dropped[wire] = cause
}

fn Board.close_one(edit self, wire: Size) {
  require wire < @render_wire()
  claim keeps_open_wires(self, old self)
  claim every at, each in old @wires { @wires[at].is_open() == (each.is_open() and at != wire) }

  if not @wires[wire].is_open() { return }
  source = @wires[wire].source
  @wires[wire] = Wire { ..@wires[wire], capacity: 0, buffer: Buffer() }
  spread(edit @wires, source, edit @signals[source].held)
}

// Nothing more that a cut-off filter writes can count, so its inputs mustn't hold up other readers.
fn Board.close_cut_off_inputs(edit self) {
  claim keeps_open_wires(self, old self)
  claim every at, wire in old @wires {
    if wire.is_open() { @wires[at].is_open() or is_unwanted(self, at) }
  }

  claim every wire in @wires {
    if wire.reader is some(reader) and @signals[reader].is_cut_off { not wire.is_open() }
  }

  claim if not @signals.any(signal => signal.is_cut_off) { identical(self, old self) }

  for at in 0..@render_wire() {
    if @wires[at].is_open() and @wires[at].reader is some(reader) and @signals[reader].is_cut_off {
      @close(at)
    }
  }
}

// For each filter, whether it leads to the render by open wires.
pub fn Board.heard_filters(self) -> List<Bool> { @heard_through(List.filled(@signals.size, true)) }

// The same, by way of only the filters that `through` has.
pub fn Board.heard_through(self, through: [Bool]) -> List<Bool> {
  require through.size == @signals.size
  claim is_closed_upstream(self, through, result)
  claim every filter, is_heard in result { is_heard == @is_heard(through, filter) }

  var sources = List.filled(@signals.size, List<Size>())
  for at, wire in @wires {
    invariant sources.size == @signals.size
    invariant every done in 0..at {
      if @wires[done].is_open() and @wires[done].reader is some(reader) and through[reader] {
        sources[reader].has(@wires[done].source)
      }
    }

    invariant every reader, list in sources {
      every source in list { feeds(self, through, source, reader) }
    }

    if wire.is_open() and wire.reader is some(reader) and through[reader] {
      sources[reader].push(wire.source)
    }
  }

  heard = graph.reachable([@wires[@render_wire()].source], reader => copy sources[reader])
  prove every at, filter in heard.keys() {
    filter == @wires[@wires.size - 1].source
      or any earlier in 0..at { feeds(self, through, filter, heard.keys()[earlier]) }
  }

  prove every at, filter in heard.keys() { @is_heard(through, filter) } by {
    all_found_are_heard(self, through, heard.keys(), at, at + 1)
  }

  is_heard = List.filled_by(@signals.size, filter => heard.has(filter))
  prove is_closed_upstream(self, through, is_heard)
  prove every filter in 0..@signals.size {
    every hops: Size {
      if @is_heard_within(through, filter, hops) { is_heard[filter] }
    }
  } by {
    all_heard_are_found(self, through, is_heard, filter, hops)
  }

  is_heard
}

spec fn feeds(board: Board, through: [Bool], source: Int, reader: Int) -> Bool {
  through.get(reader) == true and any wire in board.wires {
    wire.is_open() and wire.source == source and wire.reader == reader
  }
}

// Whether `found` has the render's source, and whatever feeds a filter that it has.
spec fn is_closed_upstream(board: Board, through: [Bool], found: [Bool]) -> Bool {
  found.size == board.signals.size and every wire in board.wires {
    if wire.is_open() {
      found[wire.source]
        or (wire.reader is some(reader) and not (through.get(reader) == true and found[reader]))
    }
  }
}

proof fn all_found_are_heard(board: Board, through: [Bool], found: [Size], index: Int, hops: Int) {
  require 0 <= index < found.size, index < hops
  require every at, filter in found {
    filter == board.wires[board.wires.size - 1].source
      or any earlier in 0..at { feeds(board, through, filter, found[earlier]) }
  }

  decreases index
  claim board.is_heard_within(through, found[index], hops)

  prove every earlier in 0..index { board.is_heard_within(through, found[earlier], hops - 1) } by {
    all_found_are_heard(board, through, found, earlier, hops - 1)
  }
}

proof fn all_heard_are_found(board: Board, through: [Bool], found: [Bool], filter: Int, hops: Int) {
  require is_closed_upstream(board, through, found)
  decreases max(hops, 0)
  claim if board.is_heard_within(through, filter, hops) { found.get(filter) == true }

  if hops > 0 {
    prove every reader in 0..found.size {
      if board.is_heard_within(through, reader, hops - 1) { found[reader] }
    } by {
      all_heard_are_found(board, through, found, reader, hops - 1)
    }
  }
}
