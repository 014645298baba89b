// One running filter. It has a process group of its own, and everything that it starts is tracked,
// and is killed along with it.
import exec
import io
import net
import sockets
import tasks
import unix
import ./audio { Format }
import ./failure
import ./patch

// How long a process gets to exit, after it's told to or after its filter has.
const grace = 1s

pub type FilterProcess {
  name: Text,
  // Each of these is none once it has ended.
  child: exec.Child?,
  output: net.Conn?,
}
  claim every method except [check_exit] { (@child is none) == (old @child is none) }
  claim every method except [read] { (@output is none) == (old @output is none) }

// Returns the end to read and the end to write.
pub fn make_pipe() -> (net.Conn, net.Conn) {
  match take Exec.pipe() {
    :ok(reader, writer) => (reader, writer)
    :failed(reason) => fail failure.broken("can't make a pipe: {reason}")
  }
}

// Exits with 0 if standard error, which is bit 2, can be written to.
const room_test = `$errors = "\4"; exit(select(undef, $errors, undef, 0) == 1 ? 0 : 1)`

// Whether a filter that polled standard error now would be told to go ahead and print. Stet can
// only find that out by printing something, so this asks Perl. It's false if that can't be run.
pub fn has_room_for_messages() -> Bool {
  kind = io.stat("/dev/stderr")?.kind catch _ { none }
  if kind is some(:file | :char_device) and not Terminal.is_terminal(:error) { return true }
  options = exec.Start { error: :inherit, env: [exec.Variable { name: "LC_ALL", value: "C" }] }

  outcome = exec.run(exec.any_program("perl", ["-e", room_test]), options) catch e { e.result }
  outcome.status is :exited(0)
}

// What a filter is started with. `output` is our end of its standard output.
pub data Launch {
  words: List<Text>,
  child_input: net.Conn,
  child_output: net.Conn,
  output: net.Conn,
}

pub fn FilterProcess.start(
  name: Str,
  take launch: Launch,
  folder: Path,
  format: Format,
) -> FilterProcess {
  Launch { words, child_input, child_output, output } = take launch
  var env: List<exec.Variable> = [
    exec.Variable { name: "PATCH_RATE", value: "{format.rate}" },
    exec.Variable { name: "PATCH_CHANNELS", value: "{format.channels}" },
  ]

  if patch.is_demo(words[0]) {
    env.push(exec.Variable { name: "PATCHRUN_IN_PATCH", value: "1" })
  }

  options = exec.Start {
    input: :conn(child_input.id()),
    output: :conn(child_output.id()),
    error: :inherit,
    folder,
    env,
    group: :tree(grace),
  }

  started = exec.start(command_for(words), options)
  Net.close(child_input)
  Net.close(child_output)
  match take started {
    :started(child) => FilterProcess { name, child, output }
    :not_runnable => fail failure.broken("{name} can't start: {words[0]} isn't a program")
    :failed(reason) => fail failure.broken("{name} can't start {words[0]}: {reason}")
  }
}

// A demonstration filter is another copy of this program.
fn command_for(words: [Text]) -> Command {
  if not patch.is_demo(words[0]) { return exec.any_program(words[0], words[1..]) }
  :ok(program) = Process.program_path() else fail failure.broken("can't find this program's file")
  var arguments: List<Text> = ["filter", words[0][1..]]
  arguments.extend(words[1..])
  exec.any_program(program, arguments)
}

// Returns none once the filter has exited.
pub fn FilterProcess.pid(self) -> Int? {
  if @child is some(child) { Exec.pid(child) } else { none }
}

// Returns what the filter has written, up to `max_bytes`, without waiting.
pub fn FilterProcess.read(edit self, max_bytes: Size, edit into: List<u8>) {
  claim if @output is none and old @output is not none { Net.read_some returned :closed }

  // The answer is just what one read gave, with nothing left over from before.
  claim Net.read_some.calls.size <= 1
  claim before Net.read_some(_, so_far, _) { so_far.is_empty() }
  claim every Net.read_some(_, got, _) returned _ { got == into }
  claim Net.read_some called or into.is_empty()
  claim if succeeds { into.size <= max_bytes }

  into.clear()
  pipe = @output else return
  match Net.read_some(pipe, edit into, max_bytes) {
    :ok(_) => {}
    :closed => @output = none
    :broken => fail failure.broken("can't read from {@name}")
  }

  // The library promises this only of a read that succeeds.
  if into.size > max_bytes { panic("a read gives no more than it was asked for") }
}

pub spec fn FilterProcess.has_exited_cleanly(self) -> Bool { @child is none }

// Returns true if the filter has just exited, and fails unless it did so cleanly.
pub fn FilterProcess.check_exit(edit self) -> Bool {
  claim if succeeds {
    result == (@has_exited_cleanly() and not (old self).has_exited_cleanly())
  }

  claim if @child is none and old @child is not none {
    exec.wait_for_end returned :exited(0) and Exec.killed_leftovers returned false
  }

  child = @child else return false
  if not Exec.has_ended(child) { return false }
  left_processes = Exec.killed_leftovers(child)
  match exec.wait_for_end(child) {
    :exited(0) => {}
    :exited(code) => fail failure.broken("{@name} failed with exit code {code}")
    :killed(number) => fail failure.broken("{@name} was killed by {signal_name(number)}")
    :gone | :timed_out => fail failure.broken("can't tell how {@name} ended")
  }

  // They may have had more to write, and how much they wrote would depend on timing.
  if left_processes {
    fail failure.broken("{@name} exited, but left processes running")
  }

  @child = none
  true
}

fn signal_name(number: Int) -> Text {
  kind = unix.SignalKind.of_number(number) else return "signal {number}"
  "SIG{kind.name.upper_ascii()}"
}

// Whether the filter has exited cleanly, and all its output has been read. Only then does its
// signal end, so no reader can take a failed filter's output for the whole.
pub fn FilterProcess.is_finished(self) -> Bool {
  claim if result { @child is none and @output is none }

  @child is none and @output is none
}

// Adds the events that would give us something to do for this filter.
pub fn FilterProcess.add_events(self, wants_output: Bool, edit events: List<exec.Awaited>) {
  if @child is some(child) { events.push(:child(child.id())) }
  if wants_output and @output is some(pipe) { events.push(:readable(pipe.id())) }
}

// Asks all the filters to exit at once, and kills what's left after the grace period.
pub fn stop_all(processes: [read FilterProcess]) {
  claim exec.stop.calls.size == processes.count(process => not process.has_exited_cleanly())

  deadline = Clock.monotonic() + grace
  for process in processes {
    // This fails only for a filter that's gone, and `stop` deals with the rest anyway.
    if process.child is some(child) { _ = Exec.signal(child, :term, true) }
  }

  // An interrupt cuts this wait short. A second Ctrl-C would then end the runner at once, and leave
  // its pipes and unfinished render behind.
  tasks.limit_waits(
    grace,
    () => for process in processes {
      if process.child is some(child) { _ = Exec.wait_without_reaping(child) }
    },
  )

  if tasks.is_canceled() {
    sockets.ignore_signals([:int], () => stop_each(processes, deadline))
  } else {
    stop_each(processes, deadline)
  }
}

fn stop_each(processes: [read FilterProcess], deadline: MonotonicTime) {
  claim exec.stop.calls.size == processes.count(process => not process.has_exited_cleanly())

  for process in processes {
    child = process.child else continue
    _ = exec.stop(child, :term, max(deadline - Clock.monotonic(), 0s))
  }
}
