// Tells whether a filter is reading from one of its pipes. That we can write to the pipe doesn't
// show it, since the audio may only be gathering there, and we can't ask a pipe what it holds.

const pipe_bytes = 64 << 10

// This spans a few checks, since one may well catch a filter between two reads.
const time_still_flowing = 500ms

pub type FlowMeter {
  // The most that can still be in the pipe.
  unread: Size = 0,
  last_read: MonotonicTime? = none,
}

pub fn FlowMeter.new() -> FlowMeter { FlowMeter {} }

// If the pipe has taken more than it can hold, some has been read.
pub fn FlowMeter.note_written(edit self, count: Size, now: MonotonicTime) {
  if @unread + count > pipe_bytes { @last_read = now }
  @unread = min(@unread + count, pipe_bytes)
}

// The filter is waiting for this pipe, so it has read all that was there.
pub fn FlowMeter.note_empty(edit self, now: MonotonicTime) {
  if @unread > 0 { @last_read = now }
  @unread = 0
}

pub fn FlowMeter.is_flowing(self, now: MonotonicTime) -> Bool {
  @last_read is some(then) and now - then < time_still_flowing
}

test "audio counts as taken in only once it must have left the pipe, and not for long" {
  var meter = FlowMeter()
  now = Clock.monotonic()
  meter.note_empty(now)
  meter.note_written(pipe_bytes, now)
  expect not meter.is_flowing(now)
  if each(true, false) { meter.note_written(1, now) } else { meter.note_empty(now) }
  expect meter.is_flowing(now) and not meter.is_flowing(now + 1s)
}
