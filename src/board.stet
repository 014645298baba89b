// The wires of a running patch, and the audio that's waiting in them. A wire carries one signal to
// one reader, so a signal that's split has several. Nothing here touches the system.
part closing

import graph
import ./buffer { Buffer }
import ./deadlock
import ./patch { Patch }
import ./stall { DeadEnd }

// The most that's taken from a filter at once, which is what a pipe holds.
const chunk_bytes = 64 << 10

pub type Capacity = Size where it > 0

pub type Wire {
  pub readonly source: Size,
  // This is none for the wire that leads to the render.
  pub readonly reader: Size?,
  // A wire is closed once nothing more is wanted from it. It then has no capacity.
  pub readonly capacity: Size,
  // What it started with, counting the room for its priming.
  pub readonly first_capacity: Capacity,
  pub readonly buffer: Buffer = Buffer(),
}

pub fn Wire.is_open(self) -> Bool { @capacity > 0 }
pub fn Wire.is_empty(self) -> Bool { @is_open() and @buffer.size == 0 }
pub fn Wire.is_full(self) -> Bool { @is_open() and @buffer.size >= @capacity }

pub type Signal {
  // What the filter has written that doesn't fit in all its wires yet. Reading one byte too many is
  // how we know that a full wire is holding audio back, and not just the end of the signal.
  pub readonly held: List<u8> = [],
  pub readonly has_ended: Bool = false,
  // How much more of it may be passed on. Only a signal that's on a loop has a limit.
  pub readonly allowance: Size? = none,
  // Its filter wrote more than that. Its readers still get all that was allowed, but never an end,
  // so how far a loop has run ahead of them makes no difference to what they read.
  pub readonly is_cut_off: Bool = false,
}

pub type Board {
  // The wires of each filter's inputs, in the patch's order, and last the render's.
  pub readonly wires: List<Wire>,
  pub readonly signals: List<Signal>,
  pub readonly ceiling: Size,
  // The wires that were closed though their readers may want more, and why.
  pub readonly dropped: Map<Size, DeadEnd> = Map(),
}
  claim @wires.sum(wire => wire.capacity) <= @ceiling
  claim every wire in @wires { wire.buffer.size <= wire.capacity }
  claim every wire in @wires { not wire.is_open() or wire.first_capacity <= wire.capacity }
  claim every wire in @wires { wire.source < @signals.size }
  // The render's wire is never closed, so none of its audio is ever dropped.
  claim ends_with_render(@wires, @signals.size)
  // Outside the buffers there's at most one byte of each signal, and only if it has nowhere to go.
  claim every at, signal in @signals {
    signal.held.is_empty()
      or (signal.held.size == 1 and not signal.is_cut_off and has_no_room(@wires, at))
  }
  claim every method { @ceiling == old @ceiling and has_same_wiring(self, old self) }
  claim every method {
    every at, wire in old @wires { @wires[at].first_capacity == wire.first_capacity }
  }
  // Only a write adds to a signal, counts toward its longest length, or cuts it off.
  claim every method except [receive] {
    every at, signal in old @signals {
      @signals[at].allowance == signal.allowance
        and @signals[at].is_cut_off == signal.is_cut_off
        and @signals[at].held.size <= signal.held.size
    }
  }
  claim every method except [drop] { identical(@dropped, old @dropped) }
  claim every method except [end_signal] {
    every at, signal in old @signals { @signals[at].has_ended == signal.has_ended }
  }

// The wires' first capacities already add up to more than the ceiling.
pub data TooLarge {}

// All that a wire's reader has yet to be given, of what its source has written.
pub spec fn Board.owed(self, wire: Int) -> [u8] {
  if not 0 <= wire < @wires.size { return [] }
  @wires[wire].buffer.contents() + @signals[@wires[wire].source].held
}

// Whether each wire leads to a filter, except for the last, which is open.
spec fn ends_with_render(wires: [Wire], filter_count: Int) -> Bool {
  wires.size > 0 and wires[wires.size - 1].is_open() and every at, wire in wires {
    match wire.reader {
      some(filter) => filter < filter_count and at < wires.size - 1
      none => at == wires.size - 1
    }
  }
}

// Whether one of a signal's wires is full, or else none is open.
spec fn has_no_room(wires: [Wire], source: Int) -> Bool {
  (any wire in wires { wire.source == source and wire.is_full() })
    or every wire in wires { wire.source != source or not wire.is_open() }
}

// Whether the same wires join the same filters.
spec fn has_same_wiring(after: Board, before: Board) -> Bool {
  after.signals.size == before.signals.size
    and after.wires.size == before.wires.size
    and every at, wire in before.wires {
      after.wires[at].source == wire.source and after.wires[at].reader == wire.reader
    }
}

// The most that one filter can change by a read, a write, closing an input or exiting. src/deadlock
// shows that no such step by an outsider ends a deadlock.
pub spec fn Board.is_after_step(self, before: Board, filter: Int) -> Bool {
  has_same_wiring(self, before)
    and identical(@dropped, before.dropped)
    and (every at, signal in before.signals {
      if at == filter {
        @signals[at].is_cut_off or not signal.is_cut_off
      } else {
        @signals[at].is_cut_off == signal.is_cut_off
          and @signals[at].has_ended == signal.has_ended
          and @signals[at].held.size <= signal.held.size
      }
    })
    and every at, wire in before.wires {
      source = before.signals[wire.source]
      may_add = wire.source == filter and source.held.size == 0 and not source.is_cut_off
      if not @wires[at].is_open() {
        not wire.is_open() or wire.reader == filter or is_unwanted(self, at)
      } else {
        @wires[at].capacity == wire.capacity
          and (wire.reader == filter
            or (@wires[at].buffer.size >= wire.buffer.size
              and (may_add or @owed(at).size == before.owed(at).size)))
      }
    }
}

// Each wire starts with `capacity`, and one that's primed has room for its silence as well. A
// signal that's on a loop is cut off after `longest` bytes, counting its silence.
pub fn Board.new(patch: Patch, capacity: Capacity, ceiling: Size, longest: Size? = none) -> Board {
  claim if succeeds {
    result.ceiling == ceiling and result.signals.size == patch.filters.size
  }

  claim if succeeds {
    result.wires.map(wire => (wire.source, wire.reader)) == patch.connections()
  }

  // A wire starts with its signal's priming, and nothing else.
  claim if succeeds and patch.on_loop() returns loops {
    every at, wire in result.wires {
      silence = patch.filters[wire.source].silence
      priming = if loops[wire.source] and longest is some(most) {
        min(silence, most)
      } else {
        silence
      }

      if wire.is_open() {
        result.owed(at) == repeated_byte(0, priming)
          and wire.capacity == capacity + priming
          and wire.first_capacity == wire.capacity
      }
    }
  }

  // Just the signals on loops have a limit, and their priming counts against it.
  claim if succeeds and patch.on_loop() returns loops {
    every at, signal in result.signals {
      silence = patch.filters[at].silence
      if loops[at] and longest is some(most) {
        signal.allowance == max(most - silence, 0) and signal.is_cut_off == (silence > most)
      } else {
        signal.allowance is none and not signal.is_cut_off
      }
    }
  }

  claim if succeeds { result.signals.all(signal => not signal.has_ended) }
  claim if succeeds { result.dropped.is_empty() }

  // Every wire starts open, unless a signal's silence alone was too long.
  claim if succeeds {
    result.wires.all(wire => wire.is_open()) or result.signals.any(signal => signal.is_cut_off)
  }

  claim if succeeds {
    every at, wire in result.wires { wire.is_open() or is_unwanted(result, at) }
  }

  var signals = List.filled(patch.filters.size, Signal {})
  var silences = patch.filters.map(filter => filter.silence)
  loops = patch.on_loop()
  for at, is_on_loop in loops {
    // The signals that are done have their limits, and the rest are untouched.
    invariant every other, signal in signals {
      silence = patch.filters[other].silence
      if other < at and loops[other] and longest is some(most) {
        signal.allowance == max(most - silence, 0)
          and signal.is_cut_off == (silence > most)
          and silences[other] == min(silence, most)
      } else {
        signal.allowance is none and not signal.is_cut_off and silences[other] == silence
      }
    }

    if is_on_loop and longest is some(most) {
      signals[at].is_cut_off = silences[at] > most
      silences[at] = min(silences[at], most)
      signals[at].allowance = most - silences[at]
    }
  }

  var board = Board { wires: primed_wires(patch, silences, capacity, ceiling), signals, ceiling }
  board.close_cut_off_inputs()
  board
}

fn primed_wires(patch: Patch, silences: [Size], capacity: Capacity, ceiling: Size) -> List<Wire> {
  claim if succeeds {
    result.sum(wire => wire.capacity) <= ceiling
      and ends_with_render(result, patch.filters.size)
      and result.map(wire => (wire.source, wire.reader)) == patch.connections()
      and every wire in result { is_primed(wire, silences, capacity) }
  }

  var wires = List<Wire>(), spare = ceiling
  connections = patch.connections()
  for at, (source, reader) in connections {
    invariant wires.size == at
    invariant wires.sum(wire => wire.capacity) + spare == ceiling

    room = capacity + silences[source]
    if room > spare { fail TooLarge {} }
    spare -= room
    buffer = silent_buffer(silences[source])
    wires.push(Wire { source, reader, capacity: room, first_capacity: room, buffer })
  }

  wires
}

spec fn is_primed(wire: Wire, silences: [Size], capacity: Int) -> Bool {
  wire.source < silences.size
    and wire.capacity == capacity + silences[wire.source]
    and wire.first_capacity == wire.capacity
    and wire.buffer.contents() == repeated_byte(0, silences[wire.source])
}

fn silent_buffer(size: Size) -> Buffer {
  claim result.contents() == repeated_byte(0, size)

  var buffer = Buffer()
  while buffer.size < size {
    buffer.push(List.filled(min(size - buffer.size, chunk_bytes), u8(0)))
  }

  buffer
}

// How much more the wires may grow, all together.
pub fn Board.spare(self) -> Size { @ceiling - @wires.sum(wire => wire.capacity) }

pub fn Board.render_wire(self) -> Size { @wires.size - 1 }

// The wires that a filter reads, in the order of its inputs.
pub fn Board.inputs_of(self, reader: Size) -> List<Size> {
  claim every at in result { at < @wires.size and @wires[at].reader == reader }

  var inputs = List<Size>()
  for at, wire in @wires {
    if wire.reader == reader { inputs.push(at) }
  }

  inputs
}

// Whether a signal's filter reads nothing, and no two wires carry it.
pub fn Board.is_unshared(self, signal: Size) -> Bool {
  claim if result { deadlock.is_unshared(self, signal) }

  only = @wires.find_where(wire => wire.source == signal)
  for at, wire in @wires {
    if wire.reader == signal or (wire.source == signal and only != at) { return false }
  }

  true
}

// How much of a signal fits in all its open wires, or none if nobody wants it any more.
fn room_for(wires: [Wire], source: Size) -> Size? {
  claim every wire in wires {
    if wire.source == source and wire.is_open() {
      result is some(room) and room <= max(wire.capacity - wire.buffer.size, 0)
    }
  }

  claim if result is some(room) {
    any wire in wires {
      wire.source == source and wire.is_open() and room == max(wire.capacity - wire.buffer.size, 0)
    }
  }

  var room: Size? = none
  for wire in wires {
    if wire.source != source or not wire.is_open() { continue }
    free = max(wire.capacity - wire.buffer.size, 0)
    room = min(room else free, free)
  }

  room
}

// How many bytes to take from a filter now. A filter that nobody listens to is left to block.
pub fn Board.appetite(self, source: Size) -> Size {
  signal = @signals[source]
  if not signal.can_pass_more() { return 0 }
  room = room_for(@wires, source) else return 0
  max(min(min(room, signal.allowance else room), chunk_bytes), 1)
}

// For each signal, whether there's any appetite for it. This goes through the wires only once.
pub fn Board.signals_to_collect(self) -> List<Bool> {
  claim result.size == @signals.size
  claim every source, has_appetite in result { has_appetite == (@appetite(source) > 0) }

  var has_appetite = List.filled(@signals.size, false)
  for wire in @wires {
    if wire.is_open() and @signals[wire.source].can_pass_more() { has_appetite[wire.source] = true }
  }

  has_appetite
}

fn Signal.can_pass_more(self) -> Bool { not @has_ended and not @is_cut_off and @held.is_empty() }

// Passes on what a filter has written, or cuts its signal off if that's more than it's allowed.
pub fn Board.receive(edit self, source: Size, bytes: [u8]) {
  require source < @signals.size
  proved require bytes.size <= @appetite(source)
  claim @is_after_step(old self, source)
  claim if not (old @signals[source]).is_overrun_by(bytes) {
    every at, wire in old @wires { @wires[at].capacity == wire.capacity }
  }

  claim if not (old @signals[source]).is_overrun_by(bytes) {
    every at, wire in old @wires {
      if wire.is_open() {
        @owed(at)
          == if wire.source == source { (old self).owed(at) + bytes } else { (old self).owed(at) }
      }
    }
  }

  // A signal is cut off only by a byte past its limit, and its readers lose nothing by that.
  claim if (old @signals[source]).is_overrun_by(bytes) {
    keeps_open_wires(self, old self) and every at, wire in old @wires {
      if wire.is_open() { @wires[at].is_open() or is_unwanted(self, at) }
    }
  }

  claim @signals[source].is_cut_off
    == (old @signals[source].is_cut_off or (old @signals[source]).is_overrun_by(bytes))
  claim match old @signals[source].allowance {
    some(left) => @signals[source].allowance == max(left - bytes.size, 0)
    none => @signals[source].allowance is none
  }

  claim every at, signal in old @signals {
    if at != source {
      @signals[at].allowance == signal.allowance and @signals[at].is_cut_off == signal.is_cut_off
    }
  }

  if @signals[source].allowance is some(left) {
    if bytes.size > left {
      @signals[source].is_cut_off = true
      return @close_cut_off_inputs()
    }

    @signals[source].allowance = left - bytes.size
  }

  @signals[source].held.extend(bytes)
  spread(edit @wires, source, edit @signals[source].held)
}

spec fn Signal.is_overrun_by(self, bytes: [u8]) -> Bool { @allowance == 0 and bytes.size > 0 }

// Moves as much as fits from what's `held` of a signal to its wires.
fn spread(edit wires: [Wire], source: Size, edit held: List<u8>) {
  proved require every wire in wires { wire.buffer.size <= wire.capacity }
  claim held.size <= (old held).size and held == (old held)[(old held).size - held.size..]
  claim every at, wire in old wires {
    is_after_copy(wires[at], wire, source, (old held)[..(old held).size - held.size])
  }

  claim every wire in wires { wire.buffer.size <= wire.capacity }
  claim wires.sum(wire => wire.capacity) == (old wires).sum(wire => wire.capacity)
  claim held.is_empty() or has_no_room(wires, source)

  room = room_for(wires, source) else return
  fitting = min(room, held.size)
  copy_to_wires(edit wires, source, held[..fitting])
  held.remove_range(0, fitting)
}

fn copy_to_wires(edit wires: [Wire], source: Size, bytes: [u8]) {
  claim every at, wire in old wires { is_after_copy(wires[at], wire, source, bytes) }
  claim wires.sum(wire => wire.capacity) == (old wires).sum(wire => wire.capacity)

  for at in 0..wires.size {
    // The wires that are done have their bytes, and the rest are untouched.
    invariant every done in 0..at { is_after_copy(wires[done], (old wires)[done], source, bytes) }
    invariant every left in at..wires.size { identical(wires[left], (old wires)[left]) }

    if wires[at].source == source and wires[at].is_open() { wires[at].buffer.push(bytes) }
  }
}

spec fn is_after_copy(after: Wire, before: Wire, source: Int, bytes: [u8]) -> Bool {
  added = if before.source == source and before.is_open() { bytes } else { [] }
  after.source == before.source
    and after.reader == before.reader
    and after.capacity == before.capacity
    and after.first_capacity == before.first_capacity
    and after.buffer.contents() == before.buffer.contents() + added
}

// Removes the bytes that a wire's reader has been given.
pub fn Board.deliver(edit self, wire: Size, count: Size) {
  require wire < @wires.size, count <= @wires[wire].buffer.front().size
  claim if @wires[wire].reader is some(reader) { @is_after_step(old self, reader) }
  claim every at, each in old @wires { @wires[at].capacity == each.capacity }
  claim every at, each in old @wires {
    if each.is_open() {
      @owed(at) == if at == wire { (old self).owed(at)[count..] } else { (old self).owed(at) }
    }
  }

  @wires[wire].buffer.remove_front(count)
  source = @wires[wire].source
  spread(edit @wires, source, edit @signals[source].held)
}

pub fn Board.end_signal(edit self, source: Size) {
  claim @is_after_step(old self, source)
  claim identical(@wires, old @wires)
  claim every at, signal in old @signals {
    @signals[at].held == signal.held
      and @signals[at].has_ended == (signal.has_ended or at == source)
  }

  @signals[source].has_ended = true
}

// Whether an open wire's reader has been given its whole signal.
pub fn Board.is_drained(self, wire: Size) -> Bool {
  require wire < @wires.size
  spec source = @signals[@wires[wire].source]
  claim result == (source.has_ended and not source.is_cut_off and @owed(wire).is_empty())

  signal = @signals[@wires[wire].source]
  signal.has_ended
    and not signal.is_cut_off
    and signal.held.is_empty()
    and @wires[wire].buffer.size == 0
}

// Returns some of the render's next bytes. It's empty only if there are none, or no more is
// `wanted`. A render that wants its whole signal passes none.
pub fn Board.next_to_render(self, wanted: Size?) -> [u8] {
  bytes = @wires[@render_wire()].buffer.front()
  if wanted is some(most) { bytes.first_items(most) } else { bytes }
}

pub fn Board.is_render_complete(self, wanted: Size?) -> Bool {
  wanted == 0 or @is_drained(@render_wire())
}

// Whether a wire has grown, and has more room than it needs for all that it's owed.
spec fn Board.has_room_to_spare(self, wire: Int) -> Bool {
  0 <= wire < @wires.size
    and @wires[wire].capacity > @wires[wire].first_capacity
    and @wires[wire].capacity > @owed(wire).size
}

// Doubles a wire's capacity, or comes as near as the ceiling allows. At the ceiling it takes room
// from another wire, and returns false if none has any to spare.
pub fn Board.grow(edit self, wire: Size) -> Bool {
  require wire < @wires.size, @wires[wire].is_open()
  spec is_at_ceiling = old @wires.sum(each => each.capacity) == old @ceiling
  claim result
    == (not is_at_ceiling
      or any at in 0..@wires.size { at != wire and (old self).has_room_to_spare(at) })
  claim if result {
    old @wires[wire].capacity < @wires[wire].capacity <= 2 * old @wires[wire].capacity
  } else {
    identical(self, old self)
  }

  // Another wire can only lose room, at the ceiling, and keeps enough for all that it's owed.
  claim every at, each in old @wires {
    if at != wire and @wires[at].capacity != each.capacity {
      is_at_ceiling
        and @wires[at].is_open()
        and (old self).owed(at).size <= @wires[at].capacity < each.capacity
    }
  }

  claim every at, each in old @wires {
    if each.is_open() { @owed(at) == (old self).owed(at) }
  }

  if @spare() == 0 {
    unused = List.filled_by(@wires.size, at => if at == wire { 0 } else { @unused_room(at) })
    donor = unused.find_max_by(room => room) else panic("a board has a wire")
    if unused[donor] == 0 { return false }

    // If it took all, two wires that fill together would trade that back and forth for each byte.
    @wires[donor].capacity -= min(unused[donor].ceil_div(2), @wires[wire].capacity)
  }

  @wires[wire].capacity += min(@wires[wire].capacity, @spare())
  source = @wires[wire].source
  spread(edit @wires, source, edit @signals[source].held)
  true
}

// The room that a wire gained by growing, and isn't using. A byte that's held back for it counts as
// using some, or two full wires could pass the room for it to and fro forever.
fn Board.unused_room(self, wire: Size) -> Size {
  each = @wires[wire]
  used = each.buffer.size + @signals[each.source].held.size
  max(each.capacity - max(used, each.first_capacity), 0)
}
