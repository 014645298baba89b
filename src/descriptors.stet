// Tells which of the patch's pipes a process's descriptor leads to, by /proc/PID/fdinfo.
import io
import unix
import ./failure

// Two descriptors with the same FileId lead to the same file or pipe.
data FileId { mount: Int, inode: Int }

pub type Role =
  | wire(Size)
  | output(filter: Size)
  // Only the filter's own processes can make it ready, as with a pipe between two of them.
  | private
  | standard_error
  // It's anything else, such as a terminal, a socket or a timer.
  | outside

pub type Descriptors {
  roles: Map<FileId, Role> = Map(),
  // Where the kernel keeps pipes that have no name.
  pipe_mount: Int? = none,
}

// Notes what this process has open already. Of that, a filter inherits only standard error.
pub fn Descriptors.new() -> Descriptors {
  var known = Descriptors {}
  for number in all_of(Process.pid()) {
    id = id_in(read_info(Process.pid(), number) else continue) else fail failure.broken(
      "this needs Linux 5.14 or later, whose /proc says which pipe is which"
    )
    if number == 2 or not known.roles.has(id) {
      known.roles[id] = if number == 2 { :standard_error } else { :outside }
    }
  }

  known
}

// Gives a role to the pipe that this process has just opened. There's no way to ask a Conn for its
// inode, so this looks for a writing end that it hasn't seen before.
pub fn Descriptors.add_newest_pipe(edit self, role: Role) {
  for number in reverse all_of(Process.pid()) {
    info = read_info(Process.pid(), number) else continue
    id = id_in(info) else continue
    if @roles.has(id) or not is_write_only(info) { continue }
    @roles[id] = role
    if role is :output(_) { @pipe_mount = id.mount }
    return
  }

  fail failure.broken("can't find a new pipe in /proc")
}

pub fn Descriptors.role_of(self, pid: Int, number: Int) -> Role {
  info = read_info(pid, number) else return :outside

  // An eventfd or a signalfd has no inode of its own.
  if field(info, "eventfd-count") is not none or field(info, "sigmask") is not none {
    return :private
  }

  id = id_in(info) else return :outside
  if @roles.get(id) is some(role) { return role }
  if id.mount == @pipe_mount { :private } else { :outside }
}

// The descriptors that a process has open, in order.
pub fn all_of(pid: Int) -> List<Int> {
  io.list_names("/proc/{pid}/fdinfo").filter_map(name => name.to_int()).sorted()
}

// The descriptors that an epoll instance is watching.
pub fn watched_by(pid: Int, epoll: Int) -> List<Int> {
  io.read_text("/proc/{pid}/fdinfo/{epoll}").lines().filter_map(line => {
    (try (try line.strip_prefix("tfd:")).words().first()).to_int()
  })
}

// Returns none if the descriptor has been closed.
fn read_info(pid: Int, number: Int) -> Text? {
  io.read_text("/proc/{pid}/fdinfo/{number}") catch io.Error { reason: :missing, .. } { none }
}

// Returns the value in a /proc file's line such as "ino:\t7610".
pub fn field(text: Str, name: Str) -> Str? {
  for line in text.lines() {
    if line.cut(':') is (label, some(value)) and label == name { return value.trim() }
  }

  none
}

fn id_in(info: Str) -> FileId? {
  FileId {
    mount: try (try field(info, "mnt_id")).to_int(),
    inode: try (try field(info, "ino")).to_int(),
  }
}

fn is_write_only(info: Str) -> Bool {
  field(info, "flags") is some(octal) and octal.parse_digits(8) is some(flags) and flags % 4 == 1
}

const sample = "pos:\t0\nflags:\t02004001\nmnt_id:\t20\nino:\t7610\n"

expect id_in(sample) == FileId { mount: 20, inode: 7610 }
expect id_in("pos:\t0\nmnt_id:\t20\n") is none
expect is_write_only(sample) and not is_write_only("flags:\t02\n")
