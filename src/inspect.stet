// Looks in /proc at every thread of every process that a filter has started.
import io
import unix
import ./descriptors { Descriptors, field }
import ./failure
import ./system_call { Processor }

// Why a filter may get going again without the patch's help.
pub table Excuse | phrase: Str {
  running        | "is running"
  stopped        | "has been stopped by a signal"
  timer          | "is waiting for a timer"
  outside        | "is waiting for something outside the patch"
  maybe_outside  | "may be waiting for something outside the patch"
  printing       | "may be waiting for its messages to be read"
  signal         | "is waiting for a signal"
  opening        | "is waiting to open a named pipe"
  hidden         | "can't be seen in /proc"
}

// What a filter was doing at one look. If two looks are equal and have no excuse, it slept through
// all the time between them.
pub data Sighting {
  excuse: Excuse? = none,
  // What would have been an excuse, but for `only-pipes`.
  disregarded: Excuse? = none,
  reads: List<Size> = [],
  writes: Bool = false,
  is_opening: Bool = false,
  // It's polling, and may be waiting for room in standard error. /proc can't tell us.
  may_print: Bool = false,
  // Each thread's id, and how many times it has left the processor.
  switches: List<(Int, Int)> = [],
  // How many bytes its disregarded threads have written, from when it `may_print`.
  written: Int = 0,
}

pub fn Sighting.is_on_pipes(self) -> Bool { @writes or not @reads.is_empty() }

pub data Subject { filter: Size, pid: Int, waits_only_for_pipes: Bool }

pub type Inspector { processor: Processor, pub descriptors: Descriptors }

pub fn Inspector.new() -> Inspector {
  :ok(machine) =
    Process.uname(:machine) else fail failure.broken("can't tell what processor this is")
  processor = Processor.from_name(machine)
    else fail failure.broken("can't read the system calls of a {machine} processor")
  _ = children_of(Process.pid(), Process.pid()) catch e {
    fail failure.broken("this needs a /proc that lists each process's children: {e}")
  }

  Inspector { processor, descriptors: Descriptors() }
}

// A zombie that has other threads is still running, since only its first thread has exited.
pub fn has_exited(pid: Int) -> Bool {
  status = read_status("/proc/{pid}/status") catch e { return e.reason is :missing }
  state_in(status) == "Z" and number_in(status, "Threads") == 1
}

// Any doubt counts as an excuse. A later look will do better, and a wrong verdict can't be undone.
pub fn Inspector.look(self, subject: Subject) -> Sighting {
  var sighting = Sighting {}
  @add_processes(edit sighting, subject) catch e {
    // A process that's exiting makes its files vanish or fail.
    return Sighting { excuse: if e.reason is :denied { :hidden } else { :running } }
  }

  sighting
}

fn Inspector.add_processes(self, edit sighting: Sighting, subject: Subject) {
  // The filter's parent is the helper that tracks it, which also adopts its orphans.
  tracker = number_in(read_status("/proc/{subject.pid}/status"), "PPid")
  var pids = children_of(tracker, tracker)
  if pids.is_empty() { sighting.excuse = :running }
  while pids.pop() is some(pid) {
    for thread in io.list_names("/proc/{pid}/task").filter_map(name => name.to_int()) {
      pids.append(@add_thread(edit sighting, subject, pid, thread))
      if sighting.excuse is some(:running) { return }
    }
  }
}

// Returns the thread's children.
fn Inspector.add_thread(
  self,
  edit sighting: Sighting,
  subject: Subject,
  pid: Int,
  thread: Int,
) -> List<Int> {
  // The count of switches is read after the call, so a thread that woke in between can't look idle.
  call = io.read_text("/proc/{pid}/task/{thread}/syscall") catch e {
    // Only root may read this file of a process that has exited.
    if state_in(read_status("/proc/{pid}/task/{thread}/status")) == "Z" { return [] }
    fail e
  }

  // Some kernels don't have this file, and some just say 0.
  place = io.read_text("/proc/{pid}/task/{thread}/wchan") catch io.Error { reason: :missing, .. } {
    ""
  }

  status = read_status("/proc/{pid}/task/{thread}/status")
  children = children_of(pid, thread)
  excuse: Excuse? = match state_in(status) {
    "Z" => none
    "T" | "t" => :stopped
    "S" => match system_call.decode(call, @processor, place) {
      :running => :running
      :transfer(numbers) => @add_pipes(edit sighting, subject, thread, numbers, :transfer)
      :poll(is_timed) => {
        numbers = descriptors.all_of(thread)
        or_timer(@add_pipes(edit sighting, subject, thread, numbers, :poll), is_timed)
      }
      :epoll(epoll, is_timed) => {
        numbers = descriptors.watched_by(thread, epoll)
        or_timer(@add_pipes(edit sighting, subject, thread, numbers, :epoll), is_timed)
      }
      :timer => :timer
      :colleague => none
      :lock(address) => {
        maps = io.read("/proc/{thread}/maps").utf8_lossy()
        if system_call.is_shared(address, maps) { :maybe_outside } else { none }
      }
      // A shell waits for its children this way. Without any, it's likely waiting for an alarm.
      :signal => if children.is_empty() { :signal } else { none }
      :open => {
        sighting.is_opening = true
        :opening
      }
      :unknown => :outside
    }
    else => :running
  }

  // Such a filter's timers are housekeeping, so it doesn't count as waking when they tick. It does
  // if it prints.
  if subject.waits_only_for_pipes and excuse is some(:timer | :outside | :maybe_outside | :signal) {
    sighting.disregarded = excuse
    if sighting.may_print { sighting.written += bytes_written(pid, thread) }
    return children
  }

  if excuse is not none { sighting.excuse = excuse }
  switches =
    number_in(status, "voluntary_ctxt_switches") + number_in(status, "nonvoluntary_ctxt_switches")
  sighting.switches.push((thread, switches))
  children
}

fn or_timer(excuse: Excuse?, is_timed: Bool) -> Excuse? {
  if is_timed { :timer } else { excuse }
}

type Way = transfer | poll | epoll

// Adds those of the descriptors that are the filter's wires or its output. For a :poll, they
// are all that the thread has open, and it's only waiting for some. They're looked up by the
// thread's id, since the process's own id shows none once its first thread has exited.
fn Inspector.add_pipes(
  self,
  edit sighting: Sighting,
  subject: Subject,
  thread: Int,
  numbers: [Int],
  way: Way,
) -> Excuse? {
  var excuse: Excuse? = none, has_wire = false
  for number in numbers {
    match @descriptors.role_of(thread, number) {
      :wire(wire) => {
        sighting.reads.push_unique(wire)
        has_wire = true
      }
      :output(filter) => if filter == subject.filter {
        sighting.writes = true
      } else {
        excuse = :outside
      }
      :private => {}
      :standard_error if way is :transfer => return :printing
      :standard_error => {
        sighting.may_print = true
        if way is :epoll { excuse = :outside }
      }
      :outside => excuse = :outside
    }
  }

  // It could just as well be polling only the wire.
  if excuse is not none and way is :poll and has_wire { :maybe_outside } else { excuse }
}

// A process's name is in there, and may be any bytes.
fn read_status(path: Path) -> Text { io.read(path).utf8_lossy() }

fn state_in(status: Str) -> Str {
  (field(status, "State") else panic("a status has a state")).first_bytes(1)
}

fn number_in(status: Str, name: Str) -> Int {
  field(status, name)?.to_int() else panic("a status has a number for {name}")
}

// Some kernels don't count this.
fn bytes_written(pid: Int, thread: Int) -> Int {
  counts = io.read_text("/proc/{pid}/task/{thread}/io") catch io.Error { reason: :missing, .. } {
    return 0
  }

  number_in(counts, "wchar")
}

fn children_of(pid: Int, thread: Int) -> List<Int> {
  io.read_text("/proc/{pid}/task/{thread}/children").words().filter_map(word => word.to_int())
}
