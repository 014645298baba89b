// Looks in /proc at every thread of every process that a filter has started.
import io
import unix
import ./descriptors { Descriptors, Role, field }
import ./failure
import ./sighting { Sighting, ThreadWait, wait_on }
import ./system_call { Processor }

pub data Subject { filter: Size, pid: Int, waits_only_for_pipes: Bool }

pub type Inspector { processor: Processor, pub descriptors: Descriptors }

pub fn Inspector.new() -> Inspector {
  :ok(machine) =
    Process.uname(:machine) else fail failure.broken("can't tell what processor this is")
  processor = Processor.from_name(machine)
    else fail failure.broken("can't read the system calls of a {machine} processor")
  _ = children_of(Process.pid(), Process.pid()) catch e {
    fail failure.broken("this needs a /proc that lists each process's children: {e}")
  }

  Inspector { processor, descriptors: Descriptors() }
}

// A zombie that has other threads is still running, since only its first thread has exited.
pub fn has_exited(pid: Int) -> Bool {
  status = read_status("/proc/{pid}/status") catch e { return e.reason is :missing }
  state_in(status) == "Z" and number_in(status, "Threads") == 1
}

// Any doubt counts as an excuse. A later look will do better, and a wrong verdict can't be undone.
pub fn Inspector.look(self, subject: Subject) -> Sighting {
  @look_at_threads(subject) catch e {
    // A process that's exiting makes its files vanish or fail.
    Sighting { excuses: [if e.reason is :denied { :hidden } else { :running }] }
  }
}

fn Inspector.look_at_threads(self, subject: Subject) -> Sighting {
  // The filter's parent is the helper that tracks it, which also adopts its orphans.
  tracker = number_in(read_status("/proc/{subject.pid}/status"), "PPid")
  var pids = children_of(tracker, tracker), found = Sighting {}
  if pids.is_empty() { return Sighting { excuses: [:running] } }
  while pids.pop() is some(pid) {
    for id in io.list_names("/proc/{pid}/task").filter_map(name => name.to_int()) {
      thread = Thread.read(pid, id) else continue
      wait = @wait_of(thread, subject.filter)
      if subject.waits_only_for_pipes and wait.is_housekeeping() {
        found.add_disregarded(wait, () => bytes_written(pid, id))
      } else {
        found.add(wait, id, thread.switches())
      }

      if wait.excuse is some(:running) { return found }
      pids.extend(thread.children)
    }
  }

  found
}

// A thread's files in /proc. Its descriptors are looked up by its own id, since its process's id
// shows none once the first thread has exited.
data Thread { id: Int, call: Text, place: Text, status: Text, children: List<Int> }

// Returns none if it has exited, and we may not read its files.
fn Thread.read(pid: Int, id: Int) -> Thread? {
  // The count of switches is read after the call, so a thread that woke in between can't look idle.
  call = io.read_text("/proc/{pid}/task/{id}/syscall") catch e {
    // Only root may read this file of a process that has exited.
    if state_in(read_status("/proc/{pid}/task/{id}/status")) == "Z" { return none }
    fail e
  }

  // Some kernels don't have this file, and some just say 0.
  place = io.read_text("/proc/{pid}/task/{id}/wchan") catch io.Error { reason: :missing, .. } { "" }
  status = read_status("/proc/{pid}/task/{id}/status")
  Thread { id, call, place, status, children: children_of(pid, id) }
}

fn Thread.switches(self) -> Int {
  number_in(@status, "voluntary_ctxt_switches") + number_in(@status, "nonvoluntary_ctxt_switches")
}

fn Inspector.wait_of(self, thread: Thread, filter: Size) -> ThreadWait {
  match state_in(thread.status) {
    "S" => @wait_of_sleeper(thread, filter)
    "Z" => ThreadWait {}
    "T" | "t" => ThreadWait { excuse: :stopped }
    else => ThreadWait { excuse: :running }
  }
}

fn Inspector.wait_of_sleeper(self, thread: Thread, filter: Size) -> ThreadWait {
  match system_call.decode(thread.call, @processor, thread.place) {
    :transfer(numbers) => wait_on(@roles_of(thread, numbers), :transfer, filter)
    :poll(is_timed) => {
      numbers = descriptors.all_of(thread.id)
      wait_on(@roles_of(thread, numbers), :poll, filter).with_timer(is_timed)
    }
    :epoll(epoll, is_timed) => {
      numbers = descriptors.watched_by(thread.id, epoll)
      wait_on(@roles_of(thread, numbers), :epoll, filter).with_timer(is_timed)
    }
    :lock(address) => {
      maps = io.read("/proc/{thread.id}/maps").utf8_lossy()
      ThreadWait {
        excuse: if system_call.is_shared(address, maps) { :maybe_outside } else { none },
      }
    }
    // A shell waits for its children this way. Without any, it's likely waiting for an alarm.
    :signal => ThreadWait { excuse: if thread.children.is_empty() { :signal } else { none } }
    :colleague => ThreadWait {}
    :running => ThreadWait { excuse: :running }
    :timer => ThreadWait { excuse: :timer }
    :open => ThreadWait { excuse: :opening }
    :unknown => ThreadWait { excuse: :outside }
  }
}

fn Inspector.roles_of(self, thread: Thread, numbers: [Int]) -> List<Role> {
  numbers.map(number => @descriptors.role_of(thread.id, number))
}

// A process's name is in there, and may be any bytes.
fn read_status(path: Path) -> Text { io.read(path).utf8_lossy() }

fn state_in(status: Str) -> Str {
  (field(status, "State") else panic("a status has a state")).first_bytes(1)
}

fn number_in(status: Str, name: Str) -> Int {
  field(status, name)?.to_int() else panic("a status has a number for {name}")
}

// Some kernels don't count this.
fn bytes_written(pid: Int, thread: Int) -> Int {
  counts = io.read_text("/proc/{pid}/task/{thread}/io") catch io.Error { reason: :missing, .. } {
    return 0
  }

  number_in(counts, "wchar")
}

fn children_of(pid: Int, thread: Int) -> List<Int> {
  io.read_text("/proc/{pid}/task/{thread}/children").words().filter_map(word => word.to_int())
}
