// Starts a patch's filters, and carries the audio between them until the render is complete.
part check, ending, observation

import exec
import io
import net
import tasks
import ./board { Board }
import ./deadlock { is_unshared }
import ./explain
import ./failure
import ./inlet { Inlet }
import ./inspect { Inspector }
import ./look { Look }
import ./movement { Movement }
import ./notice
import ./patch { Patch }
import ./process { FilterProcess, Launch }
import ./quiet_spell { QuietSpell }
import ./recording { Player }
import ./source { Playback, Source }
import ./stall { Activity, DeadEnd }

pub data Options {
  // Where the filters run.
  folder: Path,
  capacity: board.Capacity,
  ceiling: Size,
  // The longest that the render may be, and the most that it may need of a signal on a loop.
  limit: LengthLimit?,
  // The render is complete once it has this many bytes, even if its signal goes on.
  first: Size?,
  // There's one for each of the patch's recordings.
  players: List<Player>,
}

pub data LengthLimit { text: Text, bytes: Size }

// No event tells us that a filter has opened a named pipe, so we look this often.
const time_between_opens = 5ms

// A sweep that was itself held up, as by Ctrl-Z, mustn't put the next one off for long.
const longest_time_between_sweeps = 100ms

type Runner {
  patch: Patch,
  limit: LengthLimit?,
  // How much more the render takes, or none if it takes its whole signal.
  wanted: Size?,
  board: Board,
  inspector: Inspector,
  // There's one for each signal.
  sources: List<Source>,
  // There's one for each wire but the render's.
  inlets: List<Inlet> = [],
  movement: Movement,
  chunk: List<u8> = [],
}
  claim every signal, filter in @patch.filters {
    if filter.recording is not none { is_unshared(@board, signal) }
  }
  // Only audio that's emitted counts toward the render's length.
  claim every method except [run, drain_render, render_next] { @wanted == old @wanted }

// Passes the whole render to `emit`, or fails. Either way, no process is left when it ends.
pub fn render<E>(patch: Patch, options: Options, emit: fn([u8]) fails E) {
  claim before Board.new(wired, capacity, ceiling, longest) {
    identical(wired, patch)
      and capacity == options.capacity
      and ceiling == options.ceiling
      and longest == options.limit?.bytes
  }

  claim before Runner.run(runner, _, _, _) { runner.wanted == options.first }
  claim after Runner.run returned _ { process.stop_all called }
  claim after Runner.run failed _ { process.stop_all called }
  claim if succeeds { Runner.run returned _ and Runner.run never failed }

  // These are the only ways in and out of the wires, so their claims cover all the audio.
  claim never uses Board.receive except [Runner.collect, Runner.play]
  claim never uses Board.end_signal except [Runner.collect, Runner.play]
  claim never uses Board.deliver except [Runner.feed, Runner.render_next]
  claim never uses pass_on except [Runner.render_next]
  claim never uses Board.grow except [Runner.judge]
  claim never uses Runner.close except [Runner.collect, Runner.feed, Runner.close_readerless]
  claim never uses Board.close except [Board.new, Board.receive, Runner.close, Board.drop]
  claim never uses Board.drop except [Runner.judge, Runner.drop_reopened]

  // These are the only ways to give a filter the end of an input while it's running.
  claim never uses Inlet.end except [Runner.feed]
  claim never uses Inlet.release except [Runner.collect]

  // An interrupt counts even if it comes while the filters are being stopped.
  claim if succeeds {
    after process.stop_all returned _ { fail_if_interrupted returned _ }
  }

  wires = Board(
    patch,
    options.capacity,
    options.ceiling,
    options.limit?.bytes,
  ) catch board.TooLarge {} {
    fail explain.no_room_to_start(options.ceiling)
  }

  for signal, filter in patch.filters {
    if filter.recording is not none and not wires.is_unshared(signal) {
      panic("each reader of a recording has a signal of its own")
    }
  }

  var runner = Runner {
    patch,
    limit: options.limit,
    wanted: options.first,
    board: wires,
    inspector: Inspector(),
    sources: patch.filters.map(filter => match filter.recording {
      some(recording) => Source.recording(Playback { player: options.players[recording] })
      none => Source.unstarted
    }),
    movement: Movement(patch.filters.size),
  }

  inlet.with_folder(pipes => {
    runner.run(options, pipes, emit) catch e {
      // An interrupt makes whatever was under way fail, such as starting a filter.
      was_interrupted = tasks.is_canceled()
      process.stop_all(runner.processes())
      if was_interrupted { fail failure.interrupted() }
      fail e
    }

    process.stop_all(runner.processes())
  })

  fail_if_interrupted()
}

// The processes of the filters that have been started.
fn Runner.processes(self) -> List<read FilterProcess> {
  @sources.filter_map(source => if source is :command(each, _) { each } else { none })
}

fn fail_if_interrupted() {
  if not tasks.yield_now() { fail failure.interrupted() }
}

fn Runner.run<E>(edit self, options: Options, pipes: Path, emit: fn([u8]) fails E) {
  // It succeeds only once the render has had all that it wants, and no filter was seen to fail.
  claim if succeeds { @wanted == 0 or @board.is_drained(@board.wires.size - 1) }
  claim (@wanted is none) == (old @wanted is none)
  claim if succeeds {
    Runner.let_filters_settle returned _ and FilterProcess.check_exit never failed
  }

  // A render that has enough never waits for more, grows a buffer or is stopped for a stall.
  claim before Runner.wait(now, _) { now.wanted != 0 }
  claim before Runner.check(now, _, _) { now.wanted != 0 }

  @start_commands(options.folder, pipes)
  var quiet = QuietSpell(Clock.monotonic()), next_sweep = Clock.monotonic()
  while not @board.is_render_complete(@wanted) {
    fail_if_interrupted()
    started = Clock.monotonic()
    is_sweep = started >= next_sweep
    if is_sweep {
      // However many pipes are idle, trying them takes only a fifth of the time.
      @sweep(pipes)
      now = Clock.monotonic()
      next_sweep = now + min((now - started) * 4, longest_time_between_sweeps)
    } else {
      @pump()
    }

    if @drain_render(emit) {
      @movement.make_due(@patch.output)
      quiet = QuietSpell(Clock.monotonic())
    } else if Clock.monotonic() >= quiet.next_check {
      @check(edit quiet, pipes)
    } else if not @movement.is_any_due() {
      // Only a sweep notices a pipe that has been opened, so there's one before any long wait.
      until = if is_sweep { quiet.next_check } else { min(quiet.next_check, next_sweep) }
      @wait(until - Clock.monotonic())
    }
  }

  @let_filters_settle()
}

fn Runner.start_commands(edit self, folder: Path, pipes: Path) {
  // All the pipes are made first, since starting a filter opens others that could be taken for
  // them.
  var launches = List<(Size, Launch)>()
  for filter in 0..@sources.size {
    if @sources[filter] is :unstarted { launches.push((filter, @make_pipes(filter, pipes))) }
  }

  for (filter, launch) in take launches {
    fail_if_interrupted()
    started = FilterProcess.start(@patch.filters[filter].name, launch, folder, @patch.format)
    @sources[filter] = :command(started, :no_process)
  }
}

fn Runner.make_pipes(edit self, at: Size, pipes: Path) -> Launch {
  filter = @patch.filters[at]
  var paths = List<patch.PipePath>()
  for input in filter.inputs {
    if not input.is_named { continue }
    wire = @inlets.size
    @inlets.push(Inlet.named(pipes, wire))
    @inspector.descriptors.add_newest_pipe(:wire(wire))
    paths.push(inlet.path_of(pipes, wire))
  }

  // A filter with no standard input gets a pipe that has ended.
  (child_input, input) = process.make_pipe()
  if paths.size < filter.inputs.size {
    @inspector.descriptors.add_newest_pipe(:wire(@inlets.size))
    @inlets.push(Inlet.unnamed(input))
  } else {
    Net.close(input)
  }

  (output, child_output) = process.make_pipe()
  @inspector.descriptors.add_newest_pipe(:output(at))
  Launch { words: filter.command(position => paths[position]), child_input, child_output, output }
}

// Notices the named pipes that have been opened, and gives every pipe one turn.
fn Runner.sweep(edit self, pipes: Path) {
  claim before Runner.pump(now) { now.movement.are_all_due() }
  claim if succeeds {
    Runner.pump returned _ and FilterProcess.check_exit never failed
  }

  for wire in 0..@inlets.size {
    if @board.wires[wire].is_open() { @inlets[wire].connect(pipes) }
  }

  @movement.make_all_due()
  @pump()
}

// Gives the pipes of each signal that's due one turn, without waiting. It stays due if it moves.
fn Runner.pump(edit self) {
  claim if succeeds { FilterProcess.check_exit never failed }

  was_due = @movement.take_due()
  for filter in 0..@patch.filters.size {
    if not was_due[filter] { continue }
    has_moved = if @sources[filter] is :recording(_) { @play(filter) } else { @collect(filter) }
    if has_moved { @movement.note(filter) }
  }

  for wire in 0..@inlets.size {
    source = @board.wires[wire].source
    if was_due[source] and @feed(wire) { @movement.note(source) }
  }
}

// Takes what a filter has written, and notices when it ends.
fn Runner.collect(edit self, filter: Size) -> Bool {
  claim before Board.end_signal(_, source) {
    source == filter and last FilterProcess.is_finished returned true
  }

  claim if Board.end_signal called {
    @sources.get(filter) is some(:command(own, _)) and own.is_finished()
  }

  claim before Runner.close(_, wire) {
    last FilterProcess.check_exit returned true
      and last Board.inputs_of(_, reader) returned inputs
      and reader == filter
      and inputs.has(wire)
  }

  claim before Inlet.release { last FilterProcess.check_exit returned true }

  // Just what was read is passed on, and as this filter's.
  claim before Board.receive(_, source, bytes) {
    source == filter and any FilterProcess.read(_, _, read) returned _ { read == bytes }
  }

  claim FilterProcess.read.calls.size <= 1, Board.receive.calls.size <= 1
  claim if succeeds { FilterProcess.read.calls.size == Board.receive.calls.size }

  if @board.signals[filter].has_ended { return false }
  var moved = false
  if @sources[filter].process().check_exit() {
    for wire in @board.inputs_of(filter) {
      @inlets[wire].release()
      @close(wire)
    }

    moved = true
  }

  appetite = @board.appetite(filter)
  if appetite > 0 {
    @sources[filter].process().read(appetite, edit @chunk)
    @board.receive(filter, @chunk)
    if not @chunk.is_empty() { moved = true }
    if @board.signals[filter].is_cut_off { @movement.note_all() }
  }

  if not @sources[filter].process().is_finished() { return moved }
  @board.end_signal(filter)
  true
}

// Passes on as much more of a recording as its signal's wire will take.
fn Runner.play(edit self, signal: Size) -> Bool {
  // The signal gets just the recording's next bytes, and ends only after the last.
  claim before Board.receive(_, source, bytes) {
    source == signal
      and last Player.bytes_at(_, position, _) returned found
      and (old self).played(signal) == position
      and found == bytes
  }

  claim Player.bytes_at.calls.size <= 1, Board.receive.calls.size <= 1
  claim if succeeds { Player.bytes_at.calls.size == Board.receive.calls.size }
  claim every Board.receive(_, _, bytes) returned _ {
    (old self).played(signal) is some(earlier) and @played(signal) == earlier + bytes.size
  }

  claim every at in 0..old @sources.size {
    @played(at) == (old self).played(at) or (at == signal and Board.receive called)
  }

  claim before Board.end_signal(_, source) {
    source == signal
      and (old @sources).get(signal) is some(:recording(own))
      and own.played == own.player.size()
  }

  appetite = @board.appetite(signal)
  if appetite == 0 { return false }
  edit playback = @sources[signal].playback()
  if playback.played == playback.player.size() {
    @board.end_signal(signal)
    return true
  }

  bytes = playback.player.bytes_at(playback.played, appetite)
  @board.receive(signal, bytes)
  playback.played += bytes.size
  true
}

spec fn Runner.played(self, signal: Int) -> Size? {
  if @sources.get(signal) is some(:recording(playback)) { playback.played } else { none }
}

// Gives a wire's reader as much as its pipe will take, and then the end of its signal.
fn Runner.feed(edit self, wire: Size) -> Bool {
  require wire < @board.render_wire()

  // Just what the pipe took leaves the wire, and it's given the oldest bytes.
  claim before Board.deliver(from, at, count) {
    at == wire
      and last Net.write_some(_, bytes) returned :sent(sent)
      and sent == count
      and bytes == from.wires[at].buffer.front()
  }

  claim Net.write_some.calls.size <= 1, Board.deliver.calls.size <= 1
  claim every Net.write_some(_, _) returned answer {
    if answer is :sent(count) { count == 0 or Board.deliver.calls.size == 1 }
  }

  // The reader gets an end only after its whole signal, even if it has closed the pipe.
  claim before Inlet.end { last Board.is_drained(_, wire) returned true }

  // The wire is closed only at the signal's end, or if its reader has closed the pipe.
  claim before Runner.close(_, at) {
    at == wire and (last Board.is_drained(_, wire) returned true or Net.write_some returned :closed)
  }

  // A filter that's no longer heard keeps its pipes. Closing them would give it a false end, which
  // it might report as a failure.
  if not @board.wires[wire].is_open() { return false }
  pipe = @inlets[wire].open_end() else return false
  if @board.is_drained(wire) {
    @inlets[wire].end()
    @close(wire)
    return true
  }

  bytes = @board.wires[wire].buffer.front()
  if bytes.is_empty() { return false }
  match Net.write_some(pipe, bytes) {
    :sent(0) => return false
    :sent(count) => {
      @board.deliver(wire, count)
      @inlets[wire].meter.note_written(count, Clock.monotonic())
    }
    :closed => {
      @inlets[wire].abandon()
      @close(wire)
    }
    :secured => panic("a pipe doesn't use TLS")
  }

  true
}

fn Runner.close(edit self, wire: Size) {
  claim @movement.keeps_moves_of(old @movement)
  claim before Board.close(_, at) { at == wire }

  if not @board.wires[wire].is_open() { return }
  @board.close(wire)

  // That can close other wires too, and so let any signal move.
  @movement.note_all()
}

// Returns whether the render grew.
fn Runner.drain_render<E>(edit self, emit: fn([u8]) fails E) -> Bool {
  claim (@wanted is none) == (old @wanted is none)
  claim if succeeds { result or @wanted == old @wanted }
  claim if succeeds { pass_on.calls.size == Board.deliver.calls.size }

  var has_grown = false
  while @render_next(emit) { has_grown = true }
  has_grown
}

// Emits some of what's waiting for the render. Returns false if there's none, or none is wanted.
fn Runner.render_next<E>(edit self, emit: fn([u8]) fails E) -> Bool {
  // Audio leaves the render's wire only once just that audio has been emitted.
  claim before Board.deliver(from, at, count) {
    at == from.wires.size - 1
      and last pass_on(emitted, _) returned _
      and count == emitted.size
      and from.wires[at].buffer.front().starts_with(emitted)
  }

  claim pass_on.calls.size <= 1
  claim if succeeds { pass_on.calls.size == Board.deliver.calls.size }

  // The render is never given more than it wants, and what it's given is counted exactly.
  claim before pass_on(emitted, _) {
    if old @wanted is some(left) { emitted.size <= left }
  }

  claim every pass_on(emitted, _) returned _ {
    if old @wanted is some(left) { @wanted == left - emitted.size }
  }

  claim (pass_on returned _ and old @wanted is not none) or @wanted == old @wanted

  // Nothing that it wants is left waiting.
  claim if succeeds {
    result == (old @wanted != 0 and old @board.wires[@board.wires.size - 1].buffer.size > 0)
  }

  bytes = @board.next_to_render(@wanted)
  if bytes.is_empty() { return false }
  pass_on(bytes, emit)
  if @wanted is some(left) { @wanted = left - bytes.size }
  @board.deliver(@board.render_wire(), bytes.size)
  true
}

// A claim can name this, as it can't `emit`.
fn pass_on<E>(bytes: [u8], emit: fn([u8]) fails E) { emit(bytes) }

// Waits until a signal may be due, or for `limit`.
fn Runner.wait(edit self, limit: Duration) {
  var events = List<exec.Awaited>(), signals = List<Size>()
  has_appetite = @board.signals_to_collect()
  for filter, source in @sources {
    :command(each, _) = source else continue
    each.add_events(has_appetite[filter], edit events)
    signals.grow_to(events.size, filter)
  }

  for at, each in @inlets {
    wire = @board.wires[at]
    if wire.buffer.size > 0 and each.open_end() is some(pipe) {
      events.push(:writable(pipe))
      signals.push(wire.source)
    }
  }

  is_opening = @inlets.any(each => each.is_unopened())
  duration = if is_opening { min(limit, time_between_opens) } else { limit }
  match tasks.limit_waits(duration, () => Exec.wait_for_any(events)) {
    :ready(found) => for at in found { @movement.make_due(signals[at]) }
    :unknown => _ = tasks.sleep(1ms)
    else => {}
  }
}
