// The time since the render or a buffer last grew. It says when to check for a stall, and when to
// give notice of a long wait.

// These only decide how soon a deadlock is noticed. No verdict depends on how long anything takes.
const shortest_time_between_checks = 2ms
const longest_time_between_checks = 200ms

const time_before_notice = 5s

pub type QuietSpell {
  start: MonotonicTime,
  pub readonly next_check: MonotonicTime,
  next_notice: MonotonicTime?,
  notices: Set<Text> = Set(),
}

pub fn QuietSpell.new(now: MonotonicTime) -> QuietSpell {
  QuietSpell {
    start: now,
    next_check: now + shortest_time_between_checks,
    next_notice: now + time_before_notice,
  }
}

// Backs off as the spell goes on, and keeps the checks of a large patch to a third of the time.
pub fn QuietSpell.schedule_check(edit self, now: MonotonicTime, last_took: Duration) {
  pause = ((now - @start) / 2).clamp(shortest_time_between_checks, longest_time_between_checks)
  @next_check = now + max(pause, last_took * 2)
}

pub fn QuietSpell.is_notice_due(self, now: MonotonicTime) -> Bool {
  @next_notice is some(due) and now >= due
}

// Notes that the wait has been explained. Returns false if these words have been said already.
pub fn QuietSpell.add_notice(edit self, words: Str) -> Bool {
  is_new = not @notices.has(words)
  @notices.add(words)
  @next_notice = none
  is_new
}

// A notice that was given while audio was flowing doesn't explain a standstill that comes later.
pub fn QuietSpell.note_movement(edit self, now: MonotonicTime) {
  if not @notices.is_empty() { @next_notice = now + time_before_notice }
}
