// Which signals have moved. The event loop needs that to know which pipes to try, and a check needs
// it to know which filters weren't blocked.

data Marks {
  // It has just moved, or one of its pipes is ready.
  is_due: Bool = true,
  // It has moved since the latest check began.
  has_moved: Bool = false,
}

pub type Movement { signals: List<Marks> }
  claim every method except [forget_moves] { @keeps_moves_of(old self) }

pub spec fn Movement.keeps_moves_of(self, before: Movement) -> Bool {
  @signals.size == before.signals.size and every signal, marks in before.signals {
    if marks.has_moved { @signals[signal].has_moved }
  }
}

pub spec fn Movement.are_all_due(self) -> Bool {
  every marks in @signals { marks.is_due }
}

pub fn Movement.new(signal_count: Size) -> Movement {
  Movement { signals: List.filled(signal_count, Marks {}) }
}

pub fn Movement.note(edit self, signal: Size) {
  @signals[signal] = Marks { is_due: true, has_moved: true }
}

pub fn Movement.note_all(edit self) {
  for signal in 0..@signals.size { @note(signal) }
}

pub fn Movement.has_moved(self, signal: Size) -> Bool { @signals[signal].has_moved }
pub fn Movement.has_any_moved(self) -> Bool { @signals.any(marks => marks.has_moved) }

pub fn Movement.forget_moves(edit self) {
  for edit marks in @signals { marks.has_moved = false }
}

pub fn Movement.make_due(edit self, signal: Size) { @signals[signal].is_due = true }

pub fn Movement.make_all_due(edit self) {
  claim @are_all_due()

  for edit marks in @signals { marks.is_due = true }
}

pub fn Movement.is_any_due(self) -> Bool { @signals.any(marks => marks.is_due) }

// Returns whether each signal was due. None is after that.
pub fn Movement.take_due(edit self) -> List<Bool> {
  was_due = @signals.map(marks => marks.is_due)
  for edit marks in @signals { marks.is_due = false }
  was_due
}

test "a move makes its signal due once, and is remembered until the next check" {
  var movement = Movement(3)
  expect movement.take_due() == [true, true, true] and not movement.is_any_due()
  movement.note(0)
  movement.make_due(1)
  expect movement.take_due() == [true, true, false]
  expect movement.has_moved(0) and not movement.has_moved(1)
  movement.note(2)
  movement.forget_moves()
  expect not movement.has_any_moved() and movement.take_due() == [false, false, true]
}
