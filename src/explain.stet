// The words for what the runner finds.
import printf
import ./board { Board }
import ./failure { Failure }
import ./notice { Notice }
import ./patch { Patch }

fn size(bytes: Int) -> Text { printf.format_size(bytes, :binary) }

fn wire_name(patch: Patch, board: Board, at: Size) -> Text {
  wire = board.wires[at]
  reader = if wire.reader is some(filter) { patch.filters[filter].name[..] } else { "the render" }
  "{patch.filters[wire.source].name} -> {reader}"
}

pub fn growth(patch: Patch, board: Board, wire: Size) -> Text {
  "deadlock on a full buffer, so {wire_name(patch, board, wire)} now holds {size(board.wires[wire].capacity)}"
}

pub fn no_room_to_start(ceiling: Size) -> Failure {
  Failure {
    kind: :runaway,
    message: """
      the buffers and their silence don't fit under the ceiling of {size(ceiling)}
        Raise --ceiling, lower --buffer, or prime with less.
      """,
  }
}

pub fn ceiling_reached(patch: Patch, board: Board, wire: Size) -> Failure {
  largest = board.wires.find_max_by(each => each.capacity) else panic("a board has a wire")
  var message = "the buffers have reached the ceiling of {size(board.ceiling)}, and {wire_name(patch, board, wire)} is still full"
  message += "\n  The largest is {wire_name(patch, board, largest)}, at {size(board.wires[largest].capacity)}."
  message += "\n  Its reader may be waiting for the end of an endless signal, or taking it more slowly than"
  message += "\n  another branch does. If the patch really needs this much, raise --ceiling."
  Failure { kind: :runaway, message }
}

pub fn out_is_a_recording() -> Failure {
  failure.mistake("--out would overwrite one of the render's recordings")
}

pub fn render_too_long(length: Str) -> Failure { too_long("the render is longer than {length}") }

pub fn loop_too_long(patch: Patch, signal: Size, length: Str) -> Failure {
  name = patch.filters[signal].name
  too_long(
    if signal == patch.output {
      "{name} is longer than {length}, so the render is longer than {length} too"
    } else {
      "{name} is longer than {length}, and the render needs more of it"
    }
  )
}

fn too_long(finding: Str) -> Failure {
  Failure {
    kind: :runaway,
    message: """
      {finding}
        A loop goes on forever unless a filter such as @tail ends it. To allow more, set --max-length.
      """,
  }
}

// In `members` each filter is waiting for the next, which is against the flow of the audio.
pub fn starved(patch: Patch, members: [Size]) -> Failure {
  names = ([members[0]] + members.reversed()).map(filter => patch.filters[filter].name)
  advice = if members.any(filter => patch.filters[filter].silence > 0) {
    "Its priming has run out. Prime it with more than its filters hold back."
  } else {
    "It isn't primed. Give it some silence to start on, as in: prime {names[names.size - 2]} 100ms"
  }

  Failure {
    kind: :starved,
    message: "starved loop: {names.join(" -> ")}\n  Each is waiting for audio from the one before.\n  {advice}",
  }
}

pub fn reopened(patch: Patch, board: Board, at: Size) -> Failure {
  wire = board.wires[at]
  filter = patch.filters[wire.reader else panic("the render has no pipe")].name
  input = patch.filters[wire.source].name
  failure.broken("""
    {filter} opened its input {input} again
      A named pipe can be opened only once. To read the signal twice, mention \{{input}} twice.
    """)
}

pub fn long_wait(name: Str, found: Notice) -> Text {
  phrase = match found.doing {
    :taking_in_audio => "is taking in audio"
    :excused(excuse) => excuse.phrase
    :asleep => "is asleep"
  }

  var message = "still waiting for {name}, which {phrase}"
  if found.suggests_only_pipes {
    message += "\n  It's waiting for its pipes too. If nothing else can get it going, add: only-pipes {name}"
  }

  message
}
