// The wires of a running patch, and the audio that's waiting in them. A wire carries one signal to
// one reader, so a signal that's split has several. Nothing here touches the system.
import graph
import ./buffer { Buffer }
import ./patch { Patch }

// The most that's taken from a filter at once, which is what a pipe holds.
const chunk_bytes = 64 << 10

pub type Capacity = Size where it > 0

pub type Wire {
  pub readonly source: Size,
  // This is none for the wire that leads to the render.
  pub readonly reader: Size?,
  // A wire is closed once nothing more is wanted from it. It then has no capacity.
  pub readonly capacity: Size,
  pub readonly buffer: Buffer = Buffer(),
}

pub fn Wire.is_open(self) -> Bool { @capacity > 0 }
pub fn Wire.is_empty(self) -> Bool { @is_open() and @buffer.size == 0 }
pub fn Wire.is_full(self) -> Bool { @is_open() and @buffer.size >= @capacity }

pub type Signal {
  // What the filter has written that doesn't fit in all its wires yet. Reading one byte too many is
  // how we know that a full wire is holding audio back, and not just the end of the signal.
  pub readonly held: List<u8> = [],
  pub readonly has_ended: Bool = false,
  // How much more of it may be passed on. Only a signal that's on a loop has a limit.
  pub readonly allowance: Size? = none,
  // Its filter wrote more than that. Its readers still get all that was allowed, but never an end,
  // so how far a loop has run ahead of them makes no difference to what they read.
  pub readonly is_cut_off: Bool = false,
}

pub type Board {
  // The wires of each filter's inputs, in the patch's order, and last the render's.
  pub readonly wires: List<Wire>,
  pub readonly signals: List<Signal>,
  pub readonly ceiling: Size,
}
  claim @wires.sum(wire => wire.capacity) <= @ceiling
  claim every wire in @wires { wire.buffer.size <= wire.capacity }
  claim every wire in @wires { wire.source < @signals.size }
  claim every method { @ceiling == old @ceiling }

// The wires' first capacities already add up to more than the ceiling.
pub data TooLarge {}

// All that a wire's reader has yet to be given, of what its source has written.
pub spec fn Board.owed(self, wire: Int) -> [u8] {
  if not 0 <= wire < @wires.size { return [] }
  @wires[wire].buffer.contents() + @signals[@wires[wire].source].held
}

spec fn is_unchanged(after: Board, before: Board, wire: Int) -> Bool {
  0 <= wire < min(after.wires.size, before.wires.size)
    and after.wires[wire].capacity == before.wires[wire].capacity
    and after.owed(wire) == before.owed(wire)
}

// Each wire starts with `capacity`, and one that's primed has room for its silence as well. A
// signal that's on a loop is cut off after `longest` bytes, counting its silence.
pub fn Board.new(patch: Patch, capacity: Capacity, ceiling: Size, longest: Size? = none) -> Board {
  claim if succeeds { result.ceiling == ceiling }

  var signals = List.filled(patch.filters.size, Signal {})
  var silences = patch.filters.map(filter => filter.silence)
  for at, is_on_loop in patch.on_loop() {
    if is_on_loop and longest is some(most) {
      silences[at] = min(silences[at], most)
      signals[at].allowance = most - silences[at]
    }
  }

  var board = Board { wires: [], signals, ceiling }
  for reader, filter in patch.filters {
    for input in filter.inputs {
      board.add_wire(input.source, reader, capacity, silences[input.source])
    }
  }

  board.add_wire(patch.output, none, capacity, silences[patch.output])
  for at, filter in patch.filters {
    if silences[at] < filter.silence { board.cut_off(at) }
  }

  board
}

fn Board.add_wire(edit self, source: Size, reader: Size?, capacity: Capacity, silence: Size) {
  require source < @signals.size

  if capacity + silence > @spare() { fail TooLarge {} }
  var buffer = Buffer()
  while buffer.size < silence {
    buffer.push(List.filled(min(silence - buffer.size, chunk_bytes), u8(0)))
  }

  @wires.push(Wire { source, reader, capacity: capacity + silence, buffer })
}

// How much more the wires may grow, all together.
pub fn Board.spare(self) -> Size { @ceiling - @wires.sum(wire => wire.capacity) }

pub fn Board.render_wire(self) -> Size { @wires.size - 1 }

// The wires that a filter reads, in the order of its inputs.
pub fn Board.inputs_of(self, reader: Size) -> List<Size> {
  var inputs = List<Size>()
  for at, wire in @wires {
    if wire.reader == reader { inputs.push(at) }
  }

  inputs
}

// How much of a signal fits in all its open wires, or none if nobody wants it any more.
fn room_for(wires: [Wire], source: Size) -> Size? {
  claim every wire in wires {
    if wire.source == source and wire.is_open() {
      result is some(room) and room <= max(wire.capacity - wire.buffer.size, 0)
    }
  }

  var room: Size? = none
  for wire in wires {
    if wire.source != source or not wire.is_open() { continue }
    free = max(wire.capacity - wire.buffer.size, 0)
    room = min(room else free, free)
  }

  room
}

// How many bytes to take from a filter now. A filter that nobody listens to is left to block.
pub fn Board.appetite(self, source: Size) -> Size {
  signal = @signals[source]
  if signal.has_ended or signal.is_cut_off or not signal.held.is_empty() { return 0 }
  room = room_for(@wires, source) else return 0
  max(min(min(room, signal.allowance else room), chunk_bytes), 1)
}

// Passes on what a filter has written, or cuts its signal off if that's more than it's allowed.
pub fn Board.receive(edit self, source: Size, bytes: [u8]) {
  require source < @signals.size, bytes.size <= @appetite(source)
  claim @wires.size == old @wires.size
  claim if not (old @signals[source]).is_overrun_by(bytes) {
    every at, wire in old @wires { @wires[at].capacity == wire.capacity }
  }

  claim if not (old @signals[source]).is_overrun_by(bytes) {
    every at, wire in old @wires {
      if wire.is_open() {
        @owed(at)
          == if wire.source == source { (old self).owed(at) + bytes } else { (old self).owed(at) }
      }
    }
  }

  // A signal is cut off only by a byte past its limit, and nothing that was owed is lost by that.
  claim if (old @signals[source]).is_overrun_by(bytes) {
    every at, wire in @wires {
      if wire.is_open() { is_unchanged(self, old self, at) }
    }
  }

  claim @signals[source].is_cut_off
    == (old @signals[source].is_cut_off or (old @signals[source]).is_overrun_by(bytes))
  claim if old @signals[source].allowance is some(left) {
    @signals[source].allowance == max(left - bytes.size, 0)
  }

  if @signals[source].allowance is some(left) {
    if bytes.size > left { return @cut_off(source) }
    @signals[source].allowance = left - bytes.size
  }

  @signals[source].held.extend(bytes)
  @spread(source)
}

spec fn Signal.is_overrun_by(self, bytes: [u8]) -> Bool { @allowance == 0 and bytes.size > 0 }

// Nothing more that the filter writes can count, so its inputs mustn't hold up any other reader.
fn Board.cut_off(edit self, source: Size) {
  @signals[source].is_cut_off = true
  for wire in @inputs_of(source) { @close(wire) }
}

// Moves as much as fits from `held` to the wires.
fn Board.spread(edit self, source: Size) {
  require source < @signals.size
  claim @wires.size == old @wires.size, @signals.size == old @signals.size
  claim every at, wire in old @wires {
    @wires[at].capacity == wire.capacity and @wires[at].source == wire.source
  }

  claim every at, wire in old @wires {
    if wire.is_open() { @owed(at) == (old self).owed(at) }
  }

  room = room_for(@wires, source) else return
  count = min(room, @signals[source].held.size)
  copy_to_wires(edit @wires, source, @signals[source].held[..count])
  @signals[source].held.remove_range(0, count)
}

fn copy_to_wires(edit wires: [Wire], source: Size, bytes: [u8]) {
  claim every at, wire in old wires { is_after_copy(wires[at], wire, source, bytes) }
  claim wires.sum(wire => wire.capacity) == (old wires).sum(wire => wire.capacity)

  for at in 0..wires.size {
    // The wires that are done have their bytes, and the rest are untouched.
    invariant every done in 0..at { is_after_copy(wires[done], (old wires)[done], source, bytes) }
    invariant every left in at..wires.size { identical(wires[left], (old wires)[left]) }

    if wires[at].source == source and wires[at].is_open() { wires[at].buffer.push(bytes) }
  }
}

spec fn is_after_copy(after: Wire, before: Wire, source: Int, bytes: [u8]) -> Bool {
  added = if before.source == source and before.is_open() { bytes } else { [] }
  after.source == before.source
    and after.capacity == before.capacity
    and after.buffer.contents() == before.buffer.contents() + added
}

// Removes the bytes that a wire's reader has been given.
pub fn Board.deliver(edit self, wire: Size, count: Size) {
  require wire < @wires.size, count <= @wires[wire].buffer.front().size
  claim @wires.size == old @wires.size
  claim every at, each in old @wires { @wires[at].capacity == each.capacity }
  claim every at, each in old @wires {
    if each.is_open() {
      @owed(at) == if at == wire { (old self).owed(at)[count..] } else { (old self).owed(at) }
    }
  }

  @wires[wire].buffer.remove_front(count)
  @spread(@wires[wire].source)
}

pub fn Board.end_signal(edit self, source: Size) { @signals[source].has_ended = true }

// Whether a wire's reader has been given its whole signal.
pub fn Board.is_drained(self, wire: Size) -> Bool {
  require wire < @wires.size
  claim if result {
    @owed(wire).is_empty() and not @signals[@wires[wire].source].is_cut_off
  }

  signal = @signals[@wires[wire].source]
  signal.has_ended
    and not signal.is_cut_off
    and signal.held.is_empty()
    and @wires[wire].buffer.size == 0
}

// Closes a wire whose reader wants no more. That may cut other filters off from the render, and
// then their inputs are closed too, so that they can't hold up a signal that's still wanted.
pub fn Board.close(edit self, wire: Size) {
  claim @wires.size == old @wires.size
  claim every at, each in @wires {
    if each.is_open() { is_unchanged(self, old self, at) }
  }

  @close_one(wire)
  is_heard = @heard_filters(_ => true)
  for at in 0..@wires.size {
    if @wires[at].reader is some(reader) and not is_heard[reader] { @close_one(at) }
  }
}

// For each filter, whether it leads to the render by open wires whose readers pass `follows`.
pub fn Board.heard_filters(self, follows: fn(Size) -> Bool) -> List<Bool> {
  var sources = List.filled(@signals.size, List<Int>())
  for wire in @wires {
    if wire.is_open() and wire.reader is some(reader) and follows(reader) {
      sources[reader].push(wire.source)
    }
  }

  // allow(slow-guard): there is only one start to check.
  graph.Graph.of_lists(sources).reached([@wires[@render_wire()].source])
}

fn Board.close_one(edit self, wire: Size) {
  require wire < @wires.size
  claim @wires.size == old @wires.size
  claim every at, each in @wires {
    if each.is_open() { is_unchanged(self, old self, at) }
  }

  if not @wires[wire].is_open() { return }
  source = @wires[wire].source
  @wires[wire] = Wire { source, reader: @wires[wire].reader, capacity: 0 }
  @spread(source)
}

// Doubles a wire's capacity, or comes as near as the ceiling allows. Returns false if the ceiling
// has been reached.
pub fn Board.grow(edit self, wire: Size) -> Bool {
  require wire < @wires.size, @wires[wire].is_open()
  claim result == (old @wires.sum(each => each.capacity) < @ceiling)
  claim @wires.size == old @wires.size
  claim every at, each in old @wires {
    if result and at == wire {
      each.capacity < @wires[at].capacity <= 2 * each.capacity
    } else {
      @wires[at].capacity == each.capacity
    }
  }

  claim every at, each in old @wires {
    if each.is_open() { @owed(at) == (old self).owed(at) }
  }

  more = min(@wires[wire].capacity, @spare())
  if more == 0 { return false }
  @wires[wire].capacity += more
  @spread(@wires[wire].source)
  true
}
