fn on_x86(start: Str, place: Str = "0") -> Wait {
  decode("{start} 0x0 0x7ffeb4ccda98 0x7f7d904152ad\n", :x86_64, place)
}

test "reads and writes name their descriptors" {
  expect on_x86("0 0x3 0x7f7d90299000 0x20000 0x22 0xffffffff") == :transfer([3])
  expect on_x86("1 0x1 0x7f7d90299000 0x20000 0x0 0x0") == :transfer([1])
  expect on_x86("275 0x0 0x0 0x4 0x0 0x1000") == :transfer([0, 4])
  expect decode("63 0x3 0x1 0x1 0x0 0x0 0x0 0x1 0x1", :aarch64) == :transfer([3])
}

test "a copy waits for either end, unless the kernel says which" {
  call =
    each("275 0x3 0x0 0x4 0x0 0x1000", "40 0x4 0x3 0x0 0x1000 0x0", "276 0x3 0x4 0x1000 0x0 0x0")
  expect on_x86(call, "pipe_wait_readable") == :transfer([3])
  expect on_x86(call, "pipe_wait_writable") == :transfer([4])
  expect on_x86(call, each("0", "", "request_wait_answer")) == :transfer([3, 4])
}

test "a wait that was continued is taken for a poll only if the kernel says so" {
  expect on_x86("219 0x7f00 0x1 0xffffffff 0x1 0x0", "do_sys_poll") == :poll(false)
  expect on_x86("219 0x7f00 0x1 0x64 0x1 0x0", "poll_schedule_timeout.constprop.0") == :poll(true)
  expect on_x86("219 0x7f00 0x1 0xffffffff 0x1 0x0", each("0", "hrtimer_nanosleep")) == :unknown
}

test "a wait with a time limit is told from one without" {
  expect on_x86("7 0x7f00 0x2 {each("0xffffffff", "0xffffffffffffffff")} 0x0 0x0") == :poll(false)
  expect on_x86("7 0x7f00 0x2 0x64 0x0 0x0") == :poll(true)
  expect on_x86("270 0x4 0x7f00 0x0 0x0 0x0") == :poll(false)
  expect on_x86("270 0x0 0x0 0x0 0x0 0x7f00") == :timer
  expect on_x86("232 0x3 0x7f00 0x40 0xfa 0x0") == :epoll(3, true)
  expect on_x86("281 0x3 0x7f00 0x40 0xffffffff 0x0") == :epoll(3, false)
  expect on_x86("202 0x7f00 0x189 0x0 0x0 0x0") == :colleague
  expect on_x86("202 0x7f00 0x189 0x0 0x7f10 0x0") == :timer
}

const maps = """
  00400000-00401000 r--p 00000000 fe:00 1234                               /opt/my filters
  7f0000001000-7f0000002000 rw-s 00000000 00:1a 5                          /dev/shm/sem.go
  7f0000002000-7f0000003000 rw-p 00000000 00:00 0
  ffffffffff600000-ffffffffff601000 --xp 00000000 00:00 0                  [vsyscall]
  """

test "a lock that isn't marked private may be in shared memory" {
  expect on_x86("202 0x7f0000001000 0x109 0x0 0x0 0x0") == :lock(0x7f00_0000_1000)
  expect is_shared(each(0x7f00_0000_1000, 0x7f00_0000_1fff), maps)
  expect not is_shared(each(0x40_0000, 0x7f00_0000_0fff, 0x7f00_0000_2000), maps)
}

test "anything else is never taken for a wait on a pipe" {
  expect decode(each("running\n", "-1 0x7ffe 0x7f7d\n", ""), :x86_64) == :running
  expect on_x86("{each("43", "-1", "x")} 0x3 0x0 0x0 0x0 0x0") == :unknown
  expect on_x86("257 0xffffff9c 0x7f00 0x0 0x0 0x0") == :open
  expect on_x86("0 0x3 zero 0x0 0x0 0x0") == :unknown
}
