import ./patch

// The wires are 0: a -> b, 1: a -> c, 2: b -> c, and 3: c -> the render.
const split = "a = x\nb(a) = x\nc(a, b) = x \{a}\noutput c\n"

fn Board.front_of(self, wire: Size) -> Text { @wires[wire].buffer.front().utf8_lossy() }

test "a split signal goes at the pace of its slowest reader" {
  var board = Board(patch.parse(split), 2, 100)
  expect board.inputs_of(2) == [1, 2] and board.appetite(0) == 2
  board.receive(0, "ab")
  board.deliver(0, 2)
  expect board.appetite(0) == 1
  board.receive(0, "c")
  expect board.appetite(0) == 0 and board.wires[0].is_empty() and board.wires[1].is_full()
  expect board.signals_to_collect() == [false, true, true]
  board.deliver(1, 1)
  expect board.front_of(0) == "c" and board.front_of(1) == "bc"
}

test "a wire is drained only after its signal has ended and been delivered" {
  var board = Board(patch.parse(split), 2, 100)
  expect not board.is_drained(0)
  board.receive(0, "a")
  board.end_signal(0)
  expect not board.is_drained(0) and board.appetite(0) == 0
  board.deliver(0, 1)
  expect board.is_drained(0) and not board.is_drained(1)
}

test "every reader of a primed signal starts with its silence" {
  primed = patch.parse(split + "prime a 40000f")
  board = Board(primed, 2, 160_008)
  expect board.wires.map(wire => wire.buffer.size) == [80_000, 80_000, 0, 0]
  expect board.wires[0].buffer.front().all(byte => byte == 0)
  expect Board(primed, 2, 160_007) fails TooLarge {}
}

test "growth doubles one wire, up to the ceiling" {
  var board = Board(patch.parse(split), 2, 11)
  expect board.grow(1) and board.wires.map(wire => wire.capacity) == [2, 4, 2, 2]
  expect board.grow(1) and board.wires.map(wire => wire.capacity) == [2, 5, 2, 2]
  expect not board.grow(1)
}

test "at the ceiling, a wire gets room that another gained and isn't using" {
  var board = Board(patch.parse(split), 2, 14)
  expect board.grow(2) and board.grow(2)
  board.receive(1, "abc")
  expect board.grow(0) and board.wires.map(wire => wire.capacity) == [4, 2, 6, 2]
  expect board.grow(0) and board.wires.map(wire => wire.capacity) == [6, 2, 4, 2]
  expect board.grow(0) and board.wires.map(wire => wire.capacity) == [7, 2, 3, 2]
  expect not board.grow(0) and board.front_of(2) == "abc"
  expect board.grow(2) and board.wires.map(wire => wire.capacity) == [4, 2, 6, 2]
}

// The wires are 0, 1 and 2 from a, 3 and 4 from b, 5 from c, and 6 to the render.
const copies = """
  a = x
  b = x
  c = x
  all(a, b, c) = x \{a} \{a} \{a} \{b} \{b} \{c}
  prime b 1f
  output all
  """

// Writes `count` bytes of a signal that nobody is reading, and grows each wire that holds them
// back. Returns how many growths that took, or none at the ceiling.
fn Board.pour(edit self, source: Size, count: Size) -> Size? {
  var left = count, growths = 0
  while left > 0 or not @signals[source].held.is_empty() {
    bytes = min(left, @appetite(source))
    if bytes > 0 {
      @receive(source, List.filled(bytes, u8(1)))
      left -= bytes
    } else {
      full = @wires.find_where(wire => wire.source == source and wire.is_full())
        else panic("something holds the signal back")
      if not @grow(full) { return none }
      growths += 1
    }
  }

  growths
}

type Traffic = write(source: u8, count: u8) | read(wire: u8, count: u8)

test "audio fits just if what's waiting does, in whatever order it comes and goes" (
  steps: List<Traffic>,
  capacity: u8,
  room_to_grow: u8,
) {
  first = 1 + Int(capacity) % 4
  firsts = [first, first, first, first + 2, first + 2, first, first]
  ceiling = firsts.sum() + Int(room_to_grow)
  var board = Board(patch.parse(copies), first, ceiling), waiting = [0, 0, 0, 2, 2, 0, 0]
  for step in steps {
    match step {
      :write(signal, count) => {
        (source, bytes) = (Int(signal) % 3, Int(count) % 40)
        var needed = 0
        for at, wire in board.wires {
          if wire.source == source { waiting[at] += bytes }
          needed += max(waiting[at], firsts[at])
        }

        expect (board.pour(source, bytes) is not none) == (needed <= ceiling)
        if needed > ceiling { return }
      }
      :read(wire, count) => {
        at = Int(wire) % 6
        bytes = min(Int(count), board.wires[at].buffer.front().size)
        board.deliver(at, bytes)
        waiting[at] -= bytes
      }
    }

    expect board.wires.map(wire => wire.buffer.size) == waiting
  }
}

// Each growth costs a verdict and prints a line, so there mustn't be one for every few bytes.
test "wires that fill together share the last of the room in a few growths" {
  piece = each(100, 100_000)
  var board = Board(patch.parse(copies), 1, 5 * 100_000 + 6), growths = 0
  for _ in 0..100_000 by piece {
    for source in [0, 1] {
      growths += board.pour(source, piece) else panic("the audio fits")
    }
  }

  expect growths < 200 and board.pour(2, 2) is none
}

test "a filter that's no longer heard stops holding up its source" {
  var board = Board(patch.parse(split), 1, 4)
  board.receive(0, "a")
  board.deliver(1, 1)
  board.receive(0, "b")
  board.close(2)
  expect board.wires.map(wire => wire.is_open()) == [false, true, false, true]
  expect board.front_of(1) == "b" and board.appetite(1) == 0 and board.spare() == 2
  expect board.signals_to_collect() == [true, false, true]
}

// The wires are 0: a -> ring, 1: ring -> ring, 2: ring -> c, 3: a -> c, and 4: c -> the render.
const ring = "a = x\nring(a, ring) = x \{a}\nc(ring, a) = x \{ring}\nprime ring 1f\noutput c\n"

test "a signal on a loop is cut off by its first byte past the limit, and then never ends" {
  var board = Board(patch.parse(ring), 10, 100, longest: 4)
  expect board.appetite(0) == 10 and board.appetite(1) == 2 and board.appetite(2) == 10
  board.receive(1, "ab")
  expect not board.signals[1].is_cut_off and board.appetite(1) == 1
  board.receive(1, "c")
  expect board.front_of(2) == "\0\0ab" and board.appetite(1) == 0
  expect board.wires.map(wire => wire.is_open()) == [false, false, true, true, true]
  board.deliver(2, 4)
  board.end_signal(1)
  expect not board.is_drained(2)
}

test "priming counts toward the limit" {
  longest = each(0..4)
  board = Board(patch.parse(ring), 10, 100, longest)
  expect board.wires[2].buffer.size == min(longest, 2)
  expect board.signals[1].is_cut_off == (longest < 2)
}
