// What a filter's threads were seen waiting for, and what that adds up to. Nothing here touches the
// system.
import ./descriptors { Role }

// Why a filter may get going again without the patch's help.
pub table Excuse | phrase: Str {
  running        | "is running"
  stopped        | "has been stopped by a signal"
  timer          | "is waiting for a timer"
  outside        | "is waiting for something outside the patch"
  maybe_outside  | "may be waiting for something outside the patch"
  printing       | "may be waiting for its messages to be read"
  signal         | "is waiting for a signal"
  opening        | "is waiting to open a named pipe"
  hidden         | "can't be seen in /proc"
}

// The pipes that a thread may be waiting for, or that any of a filter's threads may.
pub data Pipes {
  reads: List<Size> = [],
  // Its own output.
  writes: Bool = false,
  polls_standard_error: Bool = false,
}

// What one thread is waiting for.
pub data ThreadWait { excuse: Excuse? = none, pipes: Pipes = Pipes {} }

// How a thread is waiting for some descriptors. For a :poll, they're all that it has open, and it's
// only waiting for some.
pub type Way = transfer | poll | epoll

// The wait of one of `filter`'s threads, on descriptors that have these roles.
pub fn wait_on(roles: [Role], way: Way, filter: Size) -> ThreadWait {
  var pipes = Pipes {}, is_outside = false
  for role in roles {
    match role {
      :wire(wire) => pipes.reads.push(wire)
      :output(writer) if writer == filter => pipes.writes = true
      :output(_) | :outside => is_outside = true
      :private => {}
      :standard_error => match way {
        // It's certainly waiting for room there.
        :transfer => return ThreadWait { excuse: :printing, pipes }
        // Nearly every process has it open, so if this were an excuse, no filter that polls would
        // ever be blocked. The runner settles the doubt later, by testing for room.
        :poll => pipes.polls_standard_error = true
        // It chose to watch it, but perhaps not for room, since a terminal can be read too. If
        // `only-pipes` disregards that excuse, there's still the same doubt as for a poll.
        :epoll => {
          pipes.polls_standard_error = true
          is_outside = true
        }
      }
    }
  }

  if not is_outside { return ThreadWait { pipes } }

  // It could just as well be polling only a wire.
  is_unsure = way is :poll and not pipes.reads.is_empty()
  ThreadWait { excuse: if is_unsure { :maybe_outside } else { :outside }, pipes }
}

pub fn ThreadWait.with_timer(take self, is_timed: Bool) -> ThreadWait {
  if is_timed { ThreadWait { excuse: :timer, pipes: @pipes } } else { self }
}

// Whether `only-pipes` promises that this wait doesn't get its filter going.
pub fn ThreadWait.is_housekeeping(self) -> Bool {
  @excuse is some(:timer | :outside | :maybe_outside | :signal)
}

// Counts that change whenever a filter wakes.
pub data Progress {
  // Each thread's id, and how many times it has left the processor.
  switches: List<(Int, Int)> = [],
  // A disregarded thread doesn't count as waking when its timer ticks, but does if it prints. So
  // once the filter has been seen polling standard error, this counts what such threads wrote.
  bytes_written: Int = 0,
}

// What a filter was doing at one look. If two looks are equal and have no excuse, it slept through
// all the time between them.
pub data Sighting {
  // There's one for each thread that has any.
  excuses: List<Excuse> = [],
  // What would have been an excuse, but for `only-pipes`.
  disregarded: Excuse? = none,
  pipes: Pipes = Pipes {},
  progress: Progress = Progress {},
}

// The excuse that stands for the whole filter.
pub fn Sighting.excuse(self) -> Excuse? {
  claim if result is some(excuse) { @excuses.has(excuse) } else { @excuses.is_empty() }

  @excuses.last()
}

pub fn Sighting.is_on_pipes(self) -> Bool { @pipes.writes or not @pipes.reads.is_empty() }

pub fn Sighting.add(edit self, wait: ThreadWait, thread: Int, switches: Int) {
  @pipes.add(wait.pipes)
  if wait.excuse is some(excuse) { @excuses.push(excuse) }
  @progress.switches.push((thread, switches))
}

pub fn Sighting.add_disregarded<E>(
  edit self,
  wait: ThreadWait,
  bytes_written: fn() -> Int fails E,
) {
  @pipes.add(wait.pipes)
  @disregarded = wait.excuse
  if @pipes.polls_standard_error { @progress.bytes_written += bytes_written() }
}

fn Pipes.add(edit self, more: Pipes) {
  for wire in more.reads { @reads.push_unique(wire) }
  @writes = @writes or more.writes
  @polls_standard_error = @polls_standard_error or more.polls_standard_error
}
