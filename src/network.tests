// Runs made-up networks of tiny filters in two ways. One has endless buffers and no deadlock
// detection. The other uses the real board and diagnosis, with small buffers and any schedule.
import random
import ./audio
import ./board { Board }
import ./patch { Filter, Input, Patch }
import ./stall { Activity }

// This is far more than any of these filters writes.
const no_limit = 1000

// A filter reads a byte from one of its inputs, or writes one that depends on all it has read.
type Step = read_first | read_second | read_third | write
data Design { first: u8, second: u8, third: u8?, steps: List<(Step, u8)>, silence: u8 }

// A recording only writes.
data Program { sources: List<Size>, steps: Deque<Step>, state: u8 = 1, is_recording: Bool = false }
type Ending = complete | starved | too_long(signal: Size) | at_ceiling
data Outcome { render: List<u8>, ending: Ending }

// Repeats each step, so that one branch gets well ahead of another.
fn program_of(design: Design, count: Size) -> Program {
  var steps = Deque<Step>()
  for (step, times) in design.steps.first_items(8) {
    for _ in 0..=times % 6 { steps.push_back(step) }
  }

  var sources: List<Size> = [Int(design.first) % count, Int(design.second) % count]
  if design.third is some(third) { sources.push(Int(third) % count) }
  Program { sources, steps }
}

// Returns the programs and the priming of a network, which has at least one of the designs.
fn network_of(designs: [Design], count: u8, most_silence: Size) -> (List<Program>, List<Size>) {
  used = designs[..1 + Int(count) % designs.size]
  silences: List<Size> = used.map(design => Int(design.silence) % (most_silence + 1))
  (used.map(design => program_of(design, used.size)), silences)
}

// A filter that has no third input writes instead.
fn Program.wanted_input(self) -> Size? {
  match try @steps.first() {
    :read_first => 0
    :read_second => 1
    :read_third => if @sources.size > 2 { 2 } else { none }
    :write => none
  }
}

// Takes the next step, which reads `byte` or the end of its input, or writes the result.
fn Program.advance(edit self, byte: u8?) -> u8 {
  @steps.pop_front()
  @state = @state *% 31 +% (byte else 7)
  @state
}

fn is_on_loop(programs: [Program], at: Size) -> Bool {
  var upstream = copy programs[at].sources
  for _ in programs {
    upstream = Set.of(upstream.flat_map(each => programs[each].sources)).keys() + upstream
  }

  upstream.has(at)
}

// No filter gets more than `longest` bytes of a signal that's on a loop, and nor does the render.
fn run_plainly(take programs: List<Program>, silences: [Size], longest: Size) -> Outcome {
  allowed =
    List.filled_by(programs.size, at => if is_on_loop(programs, at) { longest } else { no_limit })
  var signals = silences.map(size => List.filled(size, u8(0)))
  var positions = List.filled(programs.size, [0, 0, 0]), has_moved = true
  while replace(edit has_moved, false) {
    for at in 0..programs.size {
      if programs[at].steps.is_empty() { continue }
      if programs[at].wanted_input() is some(input) {
        source = programs[at].sources[input]
        byte: u8? = signals[source].get(positions[at][input])
        if byte is none and not programs[source].steps.is_empty() { continue }
        if byte is not none and positions[at][input] >= allowed[source] { continue }
        positions[at][input] += 1
        _ = programs[at].advance(byte)
      } else {
        signals[at].push(programs[at].advance(none))
      }

      has_moved = true
    }
  }

  render = signals[0].first_items(longest)
  if signals[0].size > longest { return Outcome { render, ending: :too_long(0) } }

  // Follow the waits back from the render. A byte that's there, but wasn't read, is past the limit.
  var at = 0
  for _ in programs {
    input = programs[at].wanted_input() else return Outcome { render, ending: :complete }
    source = programs[at].sources[input]
    if positions[at][input] < signals[source].size {
      return Outcome { render, ending: :too_long(source) }
    }

    at = source
  }

  Outcome { render, ending: :starved }
}

// With --first, a render that gets that far is complete, whatever would have come of the rest.
fn Outcome.cut_to(self, first: Size) -> Outcome {
  if @render.size < first { return self }
  Outcome { render: @render[..first], ending: :complete }
}

data Simulation { programs: List<Program>, board: Board, wanted: Size?, render: List<u8> = [] }

fn Simulation.activity(self, at: Size) -> Activity {
  program = @programs[at]
  if program.steps.is_empty() { return :busy }
  input = program.wanted_input() else {
    return if @board.appetite(at) > 0 or program.is_recording { :busy } else { :blocked([], true) }
  }

  wire = @board.inputs_of(at)[input]
  can_read = @board.wires[wire].buffer.size > 0 or @board.is_drained(wire)
  if can_read and @board.wires[wire].is_open() { :busy } else { :blocked([wire], false) }
}

// Lets a filter take one step, and returns false if it can't.
fn Simulation.step(edit self, at: Size) -> Bool {
  if @board.signals[at].has_ended or @activity(at) is not :busy { return false }
  if @programs[at].is_recording and @board.appetite(at) == 0 { return false }
  if @programs[at].steps.is_empty() {
    @board.end_signal(at)
    for wire in @board.inputs_of(at) { @board.close(wire) }
  } else if @programs[at].wanted_input() is some(input) {
    wire = @board.inputs_of(at)[input]
    byte: u8? = @board.wires[wire].buffer.front().first()
    if byte is not none { @board.deliver(wire, 1) }
    _ = @programs[at].advance(byte)
  } else {
    @board.receive(at, [@programs[at].advance(none)])
  }

  @drain()
  true
}

fn Simulation.drain(edit self) {
  loop {
    bytes = @board.next_to_render(@wanted)
    if bytes.is_empty() { return }
    @render.extend(bytes)
    if @wanted is some(left) { @wanted = left - bytes.size }
    @board.deliver(@board.render_wire(), bytes.size)
  }
}

fn Simulation.is_complete(self) -> Bool { @board.is_render_complete(@wanted) }

// Whether the render would go no further if every filter ran for as long as it could, and this wire
// would still be holding audio back.
fn Simulation.is_deadlocked(self, wire: Size) -> Bool {
  var future = copy self, has_moved = true
  while replace(edit has_moved, false) {
    for at in 0..@programs.size {
      if future.step(at) { has_moved = true }
    }
  }

  full = future.board.wires[wire]
  future.render == @render
    and not future.is_complete()
    and full.is_full()
    and not future.board.signals[full.source].held.is_empty()
}

// Whether a wire has more room than it had at the `start`, and than the audio that's written for
// it.
fn Simulation.has_room_to_spare(self, start: Board) -> Bool {
  for at, wire in @board.wires {
    written = wire.buffer.size + @board.signals[wire.source].held.size
    if wire.capacity > max(start.wires[at].capacity, written) { return true }
  }

  false
}

// Whether a filter would take another step if every buffer were as large as it needed to be.
fn Simulation.could_go_on(self, filter: Size) -> Bool {
  var future = copy self, has_moved = true
  while replace(edit has_moved, false) {
    for at in 0..@programs.size {
      if not future.step(at) { continue }
      if at == filter { return true }
      has_moved = true
    }

    for at in 0..@board.wires.size {
      is_holding_back = future.board.wires[at].is_full()
        and not future.board.signals[@board.wires[at].source].held.is_empty()
      if is_holding_back and future.board.grow(at) { has_moved = true }
    }
  }

  false
}

fn run_on_board(
  programs: List<Program>,
  silences: [Size],
  longest: Size,
  capacity: board.Capacity,
  seed: u64,
  room_to_grow: Size = 10_000,
  first: Size? = none,
) -> Outcome {
  filters = List.filled_by(programs.size, at => Filter {
    name: "{at}",
    words: [],
    inputs: programs[at].sources.map(source => Input { source, is_named: true }),
    silence: silences[at],
    recording: if programs[at].is_recording { at } else { none },
  })

  var patch = Patch { format: audio.Format {}, filters, output: 0 }
  patch.separate_readers()
  copies = patch.filters[programs.size..].filter_map(filter => programs.get(try filter.recording))

  // The buffers fit exactly, with their silence and with `room_to_grow` left over.
  ceiling = room_to_grow + ([0] + programs.flat_map(program => program.sources)).sum(source => {
    capacity
      + if is_on_loop(programs, source) { min(silences[source], longest) } else { silences[source] }
  })

  if room_to_grow == 0 {
    expect Board(patch, capacity, ceiling - 1, longest) fails board.TooLarge {}
  }

  wires = Board(patch, capacity, ceiling, longest) catch _ { panic("the buffers fit") }
  var simulation = Simulation { programs: programs + copies, board: wires, wanted: first }
  var rng = random.new(seed)

  // A real patch can't have filters that lead nowhere, so these are cut off from the start.
  for at, is_heard in wires.heard_filters() {
    if not is_heard and wires.inputs_of(at).first() is some(wire) { simulation.board.close(wire) }
  }

  // After a growth, the runner reaches another verdict without looking at the filters again.
  var known: List<Activity>? = none
  simulation.drain()
  loop {
    // This is src/render_file's part.
    if simulation.render.size > longest {
      return Outcome { render: simulation.render[..longest], ending: :too_long(0) }
    }

    if simulation.is_complete() {
      return Outcome { render: simulation.render, ending: :complete }
    }

    has_looked = known is none
    var activities =
      known.take() else List.filled_by(patch.filters.size, at => simulation.activity(at))
    match stall.diagnose(simulation.board, activities) {
      :waiting(_) if not has_looked => {}
      :waiting(busy) => {
        // If there were a deadlock, there would be nobody to wait for.
        expect busy.any(at => {
          var trial = copy simulation
          trial.step(at)
        })

        _ = simulation.step(rng.below(patch.filters.size))
      }
      :grow(wire) => {
        expect simulation.is_deadlocked(wire)
        expect not simulation.programs[wires.wires[wire].source].is_recording
        used = simulation.board.wires.sum(each => each.capacity)
        has_room = used < ceiling or simulation.has_room_to_spare(wires)
        expect used <= ceiling
          and stall.grow(edit simulation.board, edit activities, wire) == has_room
        if not has_room {
          return Outcome { render: simulation.render, ending: :at_ceiling }
        }

        if simulation.board.next_to_render(none).is_empty() { known = activities }
        simulation.drain()
      }
      :drop(wire, cause) => {
        expect simulation.board.wires[wire].reader is some(reader)
          and not simulation.could_go_on(reader)
        simulation.board.drop(wire, cause)
        simulation.drain()
      }
      :stop(:too_long(signal)) => return Outcome {
        render: simulation.render,
        ending: :too_long(signal),
      }
      :stop(:starved(_)) => return Outcome { render: simulation.render, ending: :starved }
      :stop(:reopened(_)) => panic("these filters have no pipes to open")
    }
  }
}

test "any schedule and buffer size render what endless buffers would, and grow only in a deadlock" (
  designs: [Design; 5],
  count: u8,
  capacity: u8,
  seed: u64,
) {
  (programs, silences) = network_of(designs, count, most_silence: 2)
  expect run_on_board(programs, silences, no_limit, 1 + Int(capacity) % 3, seed)
    == run_plainly(programs, silences, no_limit)
}

test "with any schedule and buffer size, a render stops just when it needs too much of a loop" (
  designs: [Design; 5],
  count: u8,
  seed: u64,
) {
  (programs, silences) = network_of(designs, count, most_silence: 4)
  for longest in 0..10 {
    for capacity in [1, 2, 100] {
      expect run_on_board(programs, silences, longest, capacity, seed)
        == run_plainly(programs, silences, longest)
    }
  }
}

test "under a low ceiling, a render is the same, or stops in a deadlock with a true start of it" (
  designs: [Design; 5],
  count: u8,
  seed: u64,
) {
  (programs, silences) = network_of(designs, count, most_silence: 2)
  for longest in [4, no_limit] {
    plain = run_plainly(programs, silences, longest)
    for room_to_grow in [0, 1, 2, 5] {
      outcome = run_on_board(programs, silences, longest, 1, seed, room_to_grow)
      if outcome.ending is :at_ceiling {
        expect plain.render.starts_with(outcome.render)
      } else {
        expect outcome == plain
      }
    }
  }
}

test "with any schedule and buffer size, --first gives just the start of the whole render" (
  designs: [Design; 5],
  count: u8,
  seed: u64,
) {
  (programs, silences) = network_of(designs, count, most_silence: 4)
  for longest in [4, no_limit] {
    whole = run_plainly(programs, silences, longest)
    for first in [1, 3, max(whole.render.size, 1), whole.render.size + 1] {
      for capacity in [1, 100] {
        expect run_on_board(programs, silences, longest, capacity, seed, first: first)
          == whole.cut_to(first)
      }
    }
  }
}

test "every reader gets all of a recording, and no buffer that it feeds ever grows" (
  designs: [Design; 3],
  lengths: [u8; 2],
  seed: u64,
) {
  filter_count = each(0..=3)
  var programs = designs[..filter_count].map(design => program_of(design, filter_count + 2))
  var silences: List<Size> = designs[..filter_count].map(design => Int(design.silence) % 3)
  for length in lengths {
    programs.push(Program { ..program([], repeated(:write, Int(length) % 30)), is_recording: true })
    silences.push(Int(length) / 30 % 3)
  }

  for longest in [4, no_limit] {
    expect run_on_board(programs, silences, longest, 1, seed)
      == run_plainly(programs, silences, longest)
  }
}

fn repeated(step: Step, times: Size) -> List<Step> { List.filled(times, step) }

fn program(sources: [Size], steps: [Step]) -> Program {
  var queue = Deque<Step>()
  for step in steps { queue.push_back(step) }
  Program { sources, steps: queue }
}

// The output reads all 20 bytes of a signal by one wire before it touches the other, so that one
// has to hold them all. Every wire starts with one byte.
test "a render needs no more room than the audio that has to wait" (seed: u64) {
  programs = [
    program([1, 1], repeated(:read_first, 20) + repeated(:read_second, 20) + repeated(:write, 1)),
    program([], repeated(:write, 20)),
  ]

  expect run_on_board(programs, [0, 0], no_limit, 1, seed, room_to_grow: 18).ending == :at_ceiling
  expect run_on_board(programs, [0, 0], no_limit, 1, seed, room_to_grow: 19)
    == run_plainly(programs, [0, 0], no_limit)
}

test "a recording's readers need no room, however far apart they are" (seed: u64) {
  programs = [
    program([1, 1], repeated(:read_first, 20) + repeated(:read_second, 20) + repeated(:write, 1)),
    Program { ..program([], repeated(:write, 20)), is_recording: true },
  ]

  expect run_on_board(programs, [0, 2], no_limit, 1, seed, room_to_grow: 0)
    == run_plainly(programs, [0, 2], no_limit)
}

// The output takes all of a signal that also feeds a chain of filters, each waiting for the next.
// The chain comes round to any of them, and the output may then need it or not.
test "a starved loop takes no room to grow, wherever it is behind the reader" (seed: u64) {
  length = each(1..=4)
  (loop_start, needs_loop, longest) = (each(0..length), each(false, true), each(3, no_limit))
  ending = repeated(:read_second, if needs_loop { 1 } else { 0 }) + [Step.write]
  var programs: List<Program> = [program([1, 2], repeated(:read_first, 9) + ending)]
  programs.push(program([], repeated(:write, 9)))
  for link in 1..=length {
    next = 2 + if link < length { link } else { loop_start }
    programs.push(program([1, next], [:read_second, :read_first, :write]))
  }

  silences: List<Size> = List.filled(programs.size, 0)
  outcome = run_on_board(programs, silences, longest, 1, seed, room_to_grow: 0)
  expect outcome == run_plainly(programs, silences, longest)
  expect outcome.ending == if needs_loop { :starved } else { :complete }
}

// A wire from `long` to `stuck` is full, and `stuck` is heard only through `jammed`. That's
// stuck too, but only until `busy` exits. Then it exits itself, and the full wire is closed.
test "nothing grows while a filter's exit could free another, whose exit would close the wire" (
  seed: u64,
) {
  (long, stuck, jammed, deaf, busy) = (1, 2, 3, 4, 5)
  programs = [
    program([long, jammed, busy], [Step.read_second] + repeated(:read_first, 5) + [Step.write]),
    program([], repeated(:write, 5)),
    program([long, each(stuck, long)], repeated(:read_second, 5)),
    program([stuck], repeated(:write, 3)),
    program([jammed, deaf], [:read_second]),
    program([deaf], []),
  ]

  silences: List<Size> = List.filled(6, 0)
  expect run_on_board(programs, silences, no_limit, 1, seed)
    == run_plainly(programs, silences, no_limit)
}
