import ./patch

// A board whose wires each hold one byte. In `filled`, each filter has written one more than fits.
fn board_of(text: Str, filled: [Size] = [], longest: Size? = none) -> Board {
  var board = Board(patch.parse(text), 1, 1000, longest)
  for filter in filled {
    board.receive(filter, "a")
    board.receive(filter, "b")
  }

  board
}

fn reading(wire: Size) -> Activity { :blocked([wire], false) }
fn writing() -> Activity { :blocked([], true) }

// The wires are 0: a -> b, 1: a -> c, and 2: b -> c.
const split = "a = x\nb(a) = x\nc(a, b) = x \{a}\noutput c"

// The wires are 0: a -> mix, 1: back -> mix, and 2: mix -> back.
const echo = "a = x\nmix(a, back) = x \{a}\nback(mix) = x\noutput mix"

// c has taken a's byte and wants another, while b is writing and hasn't taken its own.
fn jammed_split() -> Board {
  var board = board_of(split, filled: [0, 1])
  board.deliver(1, 1)
  board
}

test "a full wire on the cycle grows, even if its source has exited" {
  source = each(writing(), Activity.busy)
  expect diagnose(jammed_split(), [source, writing(), reading(1)]) == :grow(0)
}

test "the smallest wire on the cycle is the one that grows" {
  var board = jammed_split()
  expect board.grow(0)
  board.deliver(1, 1)
  board.receive(0, "c")
  expect diagnose(board, [writing(), writing(), reading(1)]) == :grow(2)
}

test "nothing grows while a filter on the cycle is busy, or audio is moving" {
  expect diagnose(jammed_split(), [writing(), :busy, reading(1)]) == :waiting([1])
  expect diagnose(jammed_split(), [writing(), writing(), :busy]) == :waiting([2])
  expect diagnose(jammed_split(), [:moving, writing(), reading(1)]) == :waiting([0])
}

test "a full wire that only holds back the end of its signal doesn't grow" {
  var board = board_of(split, filled: [1])
  board.receive(0, "a")
  board.deliver(1, 1)
  expect diagnose(board, [:busy, writing(), reading(1)]) == :waiting([0])
}

test "a starved loop is named, though the wire into it is full or its source is busy" {
  board = board_of(echo, filled: [0])
  expect diagnose(board, [each(writing(), Activity.busy), reading(1), reading(2)])
    == :stop(:starved([1, 2]))
}

test "a filter that waits for either of two signals is stuck only if neither can flow" {
  activities: List<Activity> = [:busy, :blocked([0, 1], false), reading(2)]
  expect diagnose(board_of(echo), activities) == :waiting([0])
}

test "a starved loop that the render isn't waiting for stops nothing" {
  board = board_of("a = x\nb(b) = x\nc(a, b) = x \{a}\noutput c")
  expect diagnose(board, [:busy, reading(0), reading(1)]) == :waiting([0])
  expect diagnose(board, [:busy, reading(0), reading(2)]) == :stop(:starved([1]))
}

test "a full wire is dropped at once, and doesn't grow, if its reader is in a starved loop" {
  // The wires are 0: a -> b, 1: b -> b, 2: b -> slow, 3: a -> c, and 4: slow -> c.
  text = "a = x\nb(a, b) = x \{a}\nslow(b) = x\nc(a, slow) = x \{a}\noutput c"
  var board = board_of(text, filled: [0])
  board.deliver(3, 1)
  slow = each(Activity.busy, reading(2))
  expect diagnose(board, [writing(), reading(1), slow, reading(3)]) == :drop(0, :starved([1]))
}

test "a loop isn't starved while a full wire is holding back its audio" {
  // The wires are 0: a -> b, 1: b -> b, 2: a -> c, and 3: b -> c.
  var board = board_of("a = x\nb(a, b) = x \{a}\nc(a, b) = x \{a}\noutput c", filled: [0, 1])
  board.deliver(1, 1)
  board.deliver(2, 1)
  expect diagnose(board, [writing(), reading(1), reading(2)]) == :grow(0)
}

test "a full wire doesn't grow if a busy filter could still close it by exiting" {
  // The wires are 0 and 1: a -> b, 2: b -> slow, 3: a -> c, and 4: slow -> c.
  text = "a = x\nb(a) = x \{a} \{a}\nslow(b) = x\nc(a, slow) = x \{a}\noutput c"
  var board = board_of(text, filled: [0])
  board.deliver(1, 1)
  board.deliver(3, 1)
  expect diagnose(board, [writing(), reading(1), :busy, reading(3)]) == :waiting([2])
  expect diagnose(board, [writing(), reading(1), reading(2), reading(3)]) == :grow(0)
}

test "the render isn't said to wait for a filter that's no longer heard" {
  // The wires are those of the last test, and 5: idle -> c.
  text =
    "a = x\nb(a) = x \{a} \{a}\nslow(b) = x\nc(a, slow, idle) = x \{a} \{slow}\nidle = x\noutput c"
  var board = board_of(text, filled: [0])
  board.deliver(1, 1)
  board.deliver(3, 1)
  board.close(5)
  expect diagnose(board, [writing(), reading(1), :busy, reading(3), :busy]) == :waiting([2])
}

// The wires are 0: ring -> ring, 1: ring -> both, 2: a -> both, 3: both -> c, and 4: a -> c. The
// ring has been cut off, c has taken a's byte, and both hasn't.
fn cut_ring() -> Board {
  text = "ring(ring) = x\na = x\nboth(ring, a) = x \{ring}\nc(both, a) = x \{both}\noutput c"
  var board = board_of(text, filled: [1], longest: 0)
  board.receive(0, "a")
  board.deliver(4, 1)
  board
}

test "a signal that's cut off stops the render only once the render is waiting for it" {
  ring = each(writing(), Activity.busy, Activity.moving)
  expect diagnose(cut_ring(), [ring, writing(), reading(1), :busy]) == :waiting([3])
  expect diagnose(cut_ring(), [ring, writing(), :busy, reading(3)]) == :waiting([2])
  expect diagnose(cut_ring(), [ring, writing(), reading(1), reading(3)]) == :stop(:too_long(0))
}

test "a full wire is dropped, and doesn't grow, if its reader needs more of a cut-off signal" {
  var board = cut_ring()
  expect diagnose(board, [:busy, writing(), reading(1), reading(4)]) == :drop(2, :too_long(0))

  // A filter that waits for either of two signals may get by without the one that's cut off.
  either = Activity.blocked([3, 4], false)
  expect diagnose(board, [:busy, writing(), reading(1), either]) == :drop(2, :too_long(0))
  board.drop(2, :too_long(0))
  board.deliver(4, 1)
  expect diagnose(board, [:busy, :busy, reading(1), either]) == :waiting([1])
}

test "a reader that wakes and reads a dropped wire is stopped by whatever it was dropped for" {
  var board = cut_ring()
  board.drop(2, :too_long(0))
  expect diagnose(board, [:busy, :busy, reading(2), :busy]) == :waiting([3])
  expect diagnose(board, [:busy, :busy, :busy, reading(3)]) == :waiting([2])
  expect diagnose(board, [:busy, :busy, reading(2), reading(3)]) == :stop(:too_long(0))
}

test "after a growth, only the filters that it may have woken are in doubt" {
  // The wires are 0 and 1: a -> b, 2: a -> c, and 3: b -> c. Only c has taken a's byte.
  var board = board_of("a = x\nb(a) = x \{a} \{a}\nc(a, b) = x \{a}\noutput c", filled: [0, 1])
  board.deliver(2, 1)
  var activities: List<Activity> = [writing(), writing(), reading(2)]
  expect grow(edit board, edit activities, 0) and activities == [writing(), writing(), reading(2)]
  expect diagnose(board, activities) == :grow(1)
  expect grow(edit board, edit activities, 1) and activities == [:moving, writing(), :moving]
  expect diagnose(board, activities) == :waiting([2])
}
