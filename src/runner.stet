// Starts a patch's filters, and carries the audio between them until the render is complete.
import exec
import io
import net
import tasks
import ./board { Board }
import ./failure
import ./inlet { Inlet }
import ./patch { Patch }
import ./process { FilterProcess }

pub data Options {
  // Where the filters run.
  folder: Path,
  capacity: board.Capacity,
  ceiling: Size,
}

// No event tells us that a filter has opened a named pipe, so we look this often.
const longest_wait = 5ms

type Runner {
  patch: Patch,
  board: Board,
  // There's one for each filter that has started.
  processes: List<FilterProcess> = [],
  // There's one for each of those filters' wires.
  inlets: List<Inlet> = [],
  chunk: List<u8> = [],
}

// Passes the whole render to `emit`, or fails. Either way, no process is left when it ends.
pub fn render<E>(patch: Patch, options: Options, emit: fn([u8]) fails E) {
  wires = Board(patch, options.capacity, options.ceiling) catch board.TooLarge {} {
    fail failure.Failure {
      kind: :runaway,
      message: "the buffers would start above the ceiling. Raise --ceiling, or lower --buffer or the priming",
    }
  }

  var runner = Runner { patch, board: wires }
  io.with_temp_folder(pipes => {
    runner.run(options, pipes, emit) catch e {
      process.stop_all(runner.processes)
      fail e
    }

    process.stop_all(runner.processes)
  })

  fail_if_interrupted()
}

fn fail_if_interrupted() {
  if not tasks.yield_now() { fail failure.broken("interrupted") }
}

fn Runner.run<E>(edit self, options: Options, pipes: Path, emit: fn([u8]) fails E) {
  for at in 0..@patch.filters.size { @start_filter(at, options.folder, pipes) }
  while not @board.is_drained(@board.render_wire()) {
    fail_if_interrupted()
    moved = @pump(pipes)
    if not @drain_render(emit) and not moved { @wait(longest_wait) }
  }
}

fn Runner.start_filter(edit self, at: Size, folder: Path, pipes: Path) {
  fail_if_interrupted()
  filter = @patch.filters[at]
  var paths = List<Text>(), standard_input: net.Conn? = none
  for input in filter.inputs {
    if input.is_named {
      name = @inlets.size
      @inlets.push(Inlet.named(pipes, name))
      paths.push(io.real_path("{pipes}/{name}"))
    } else {
      (reader, writer) = process.make_pipe()
      @inlets.push(:open(writer))
      standard_input = reader
    }
  }

  words = filter.command(input => paths[input])
  @processes.push(FilterProcess.start(filter.name, words, folder, standard_input?.id()))
}

// Gives every pipe one turn, without waiting. Returns whether anything changed.
fn Runner.pump(edit self, pipes: Path) -> Bool {
  var moved = false
  for filter in 0..@processes.size {
    if @collect(filter) { moved = true }
  }

  for wire in 0..@inlets.size {
    if @feed(wire, pipes) { moved = true }
  }

  moved
}

// Takes what a filter has written, and notices when it ends.
fn Runner.collect(edit self, filter: Size) -> Bool {
  if @board.signals[filter].has_ended { return false }
  var moved = false
  if @processes[filter].check_exit() {
    for wire in @board.inputs_of(filter) { @close(wire) }
    moved = true
  }

  appetite = @board.appetite(filter)
  if appetite > 0 {
    @processes[filter].read(appetite, edit @chunk)
    @board.receive(filter, @chunk)
    if not @chunk.is_empty() { moved = true }
  }

  if not @processes[filter].is_finished() { return moved }
  @board.end_signal(filter)
  true
}

// Gives a wire's reader as much as its pipe will take, and then the end of its signal.
fn Runner.feed(edit self, wire: Size, pipes: Path) -> Bool {
  // A filter that's no longer heard keeps its pipes. Closing them would give it a false end, which
  // it might report as a failure.
  if not @board.wires[wire].is_open() { return false }
  pipe = @inlets[wire].connect(pipes) else return false
  if @board.is_drained(wire) {
    @close(wire)
    return true
  }

  bytes = @board.wires[wire].buffer.front()
  if bytes.is_empty() { return false }
  match Net.write_some(pipe, bytes) {
    :sent(0) => return false
    :sent(count) => @board.deliver(wire, count)
    :closed => @close(wire)
    :secured => panic("a pipe doesn't use TLS")
  }

  true
}

fn Runner.close(edit self, wire: Size) {
  @inlets[wire] = :closed
  if @board.wires[wire].is_open() { @board.close(wire) }
}

// Returns whether the render grew.
fn Runner.drain_render<E>(edit self, emit: fn([u8]) fails E) -> Bool {
  wire = @board.render_wire()
  has_audio = not @board.wires[wire].is_empty()
  while not @board.wires[wire].is_empty() {
    bytes = @board.wires[wire].buffer.front()
    emit(bytes)
    @board.deliver(wire, bytes.size)
  }

  has_audio
}

// Waits until there may be something to pump, or for `limit`.
fn Runner.wait(self, limit: Duration) {
  var events = List<exec.Awaited>()
  for filter, each in @processes { each.add_events(@board.appetite(filter) > 0, edit events) }
  for wire, each in @inlets {
    if each is :open(pipe) and @board.wires[wire].buffer.size > 0 {
      events.push(:writable(pipe.id()))
    }
  }

  if tasks.limit_waits(limit, () => Exec.wait_for_any(events)) is :unknown { _ = tasks.sleep(1ms) }
}
