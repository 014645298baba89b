// Decodes /proc/PID/task/TID/syscall, which says what a sleeping thread is waiting for.

pub type Processor = x86_64 | aarch64

pub type Wait =
  | running
  // It's reading or writing one of these descriptors.
  | transfer(List<Int>)
  // It's in poll or select. Its list of descriptors is in its memory, where we can't see it.
  | poll(is_timed: Bool)
  | epoll(descriptor: Int, is_timed: Bool)
  | timer
  // Only another thread or a child can wake it.
  | colleague
  // It's waiting for a lock or a semaphore, which another program can reach if it's in shared
  // memory.
  | lock(address: Int)
  | signal
  // It's opening a file, which only sleeps if that's a named pipe or a device.
  | open
  | unknown

// A call that a processor doesn't have is -1 here.
table Call        | x86_64: Int | aarch64: Int {
  read            | 0           | 63
  write           | 1           | 64
  readv           | 19          | 65
  writev          | 20          | 66
  preadv2         | 327         | 286
  pwritev2        | 328         | 287
  vmsplice        | 278         | 75
  sendfile        | 40          | 71
  tee             | 276         | 77
  splice          | 275         | 76
  poll            | 7           | -1
  ppoll           | 271         | 73
  select          | 23          | -1
  pselect6        | 270         | 72
  epoll_wait      | 232         | -1
  epoll_pwait     | 281         | 22
  epoll_pwait2    | 441         | 441
  nanosleep       | 35          | 101
  clock_nanosleep | 230         | 115
  futex           | 202         | 98
  wait4           | 61          | 260
  waitid          | 247         | 95
  pause           | 34          | -1
  rt_sigsuspend   | 130         | 133
  open            | 2           | -1
  openat          | 257         | 56
  restart_syscall | 219         | 128
}

const futex_private_flag = 128

fn Call.number(self, processor: Processor) -> Int {
  match processor {
    :x86_64 => @x86_64
    :aarch64 => @aarch64
  }
}

// The line has the call's number and its six arguments, as in "0 0x3 0x7f00 0x1000 0x0 0x0 0x0 …".
// `place` is the kernel's function in which the thread is asleep, if that's known.
pub fn decode(line: Str, processor: Processor, place: Str = "") -> Wait {
  words = line.words().list()

  // A thread that's in no call, as at a page fault, has a shorter line.
  if words.size < 7 { return :running }
  number = words[0].parse_digits(10) else return :unknown
  call = Call.all.first_where(each => each.number(processor) == number) else return :unknown
  arguments = words[1..7].filter_map(word => parse_argument(word))
  [a, b, c, d, e, _] = arguments else return :unknown
  match call {
    :read | :write | :readv | :writev | :preadv2 | :pwritev2 | :vmsplice => :transfer([a.int])
    :sendfile => copying(from: b.int, to: a.int, place: place)
    :tee => copying(from: a.int, to: b.int, place: place)
    :splice => copying(from: a.int, to: c.int, place: place)
    :poll => polling(b.int, is_timed: c.int >= 0)
    // A call that was stopped and continued keeps its arguments, but loses its number.
    :restart_syscall => if is_in_poll(place) {
      polling(b.int, is_timed: c.int >= 0)
    } else {
      :unknown
    }
    :ppoll => polling(b.int, is_timed: not c.is_null)
    :select | :pselect6 => polling(a.int, is_timed: not e.is_null)
    :epoll_wait | :epoll_pwait => :epoll(a.int, d.int >= 0)
    :epoll_pwait2 => :epoll(a.int, not d.is_null)
    :nanosleep | :clock_nanosleep => :timer
    :futex if not d.is_null => :timer
    :futex if (b.int & futex_private_flag) != 0 => :colleague
    :futex => :lock(words[1].trim_prefix("0x").parse_digits(16) else return :unknown)
    :wait4 | :waitid => :colleague
    :pause | :rt_sigsuspend => :signal
    :open | :openat => :open
  }
}

// An argument, both as a C int and as a pointer. An int is the low half of its register, and the
// high half may hold anything.
data Argument { int: Int, is_null: Bool }

fn parse_argument(word: Str) -> Argument? {
  digits = try word.strip_prefix("0x")
  low_half = try digits.last_bytes(8).parse_digits(16)
  Argument { int: Int(i32.wrap(low_half)), is_null: digits == "0" }
}

// Whether /proc/PID/maps has an address in shared memory. A line starts as "7f00-8f00 rw-s ".
pub fn is_shared(address: Int, maps: Str) -> Bool {
  maps.lines().any(line => {
    [range, permissions, ..] = line.words().list() else return false
    (start, some(end)) = range.cut('-') else return false
    permissions.ends_with("s")
      and start.parse_digits(16) is some(low)
      and end.parse_digits(16) is some(high)
      and low <= address < high
  })
}

// One end of a copy may be a file, which would count as something outside the patch.
fn copying(from: Int, to: Int, place: Str) -> Wait {
  :transfer(match place {
    "pipe_wait_readable" => [from]
    "pipe_wait_writable" => [to]
    else => [from, to]
  })
}

// The name depends on what the kernel's compiler has inlined.
fn is_in_poll(place: Str) -> Bool {
  ["do_sys_poll", "do_poll", "poll_schedule_timeout"].any(name => place.starts_with(name))
}

// Polling nothing is a common way to sleep.
fn polling(count: Int, is_timed: Bool) -> Wait {
  if count != 0 { :poll(is_timed) } else if is_timed { :timer } else { :signal }
}
