// Reads a patch file. README.md describes the syntax.
import graph
import shlex
import ./audio { Format }
import ./wav

// A filter is known by its position in `filters`, and so is the signal that it writes.
pub data Patch {
  format: Format,
  filters: List<Filter>,
  output: Size,
  recordings: List<RecordingLine> = [],
}

// What an `input` line says.
pub data RecordingLine { name: Text, file: Text? }

pub data Filter {
  name: Text,
  // The program and its arguments, with a gap wherever the path of a named pipe goes.
  words: List<List<Piece>>,
  // There is one input for each gap, in order, and then one for standard input if that's used.
  inputs: List<Input>,
  // How many bytes of silence come before the filter's own output.
  silence: Size = 0,
  // The patch's promise that once the filter waits for a pipe, no timer or socket gets it going.
  waits_only_for_pipes: Bool = false,
  // The recording that the runner plays in place of a command. There are then no words or inputs.
  recording: Size? = none,
}

pub type Piece = text(Text) | pipe(input: Size)
pub data Input { source: Size, is_named: Bool }

// A mistake in a patch file. It has no line if it's about the patch as a whole.
pub data Mistake { line: Int?, message: Text }

// A line that isn't blank. It's `name(inputs) = words` for a filter, and otherwise just words.
data Line { number: Int, heading: Heading?, words: List<Text> }
data Heading { name: Text, inputs: List<Text> }

const name_characters = ascii_set_where(c => c is 'a'..='z' | 'A'..='Z' | '0'..='9' | '_' | '-')

// The `recorded` layouts give the format, where no line does.
pub fn parse(text: Str, recorded: [wav.Layout] = []) -> Patch {
  lines = split_lines(text)
  signals = lines.filter(line => line.heading is not none) + lines.filter(line => line.is_input())
  names = number_signals(signals)
  var filters = List<Filter>(), recordings = List<RecordingLine>()
  for line in signals {
    if line.heading is some(heading) {
      filters.push(parse_filter(line, heading, names))
    } else {
      filters.push(Filter { name: line.name(), words: [], inputs: [], recording: recordings.size })
      file = line.words.get(2)
      recordings.push(RecordingLine {
        name: line.name(),
        file: if file == "" { none } else { file },
      })
    }
  }

  settings = lines.filter(line => line.heading is none and not line.is_input())
  format = parse_format(settings, recorded)
  var output: Size? = none, seen = Set<Text>()
  for line in settings {
    subject = match line.words.map(word => word[..]) {
      ["rate", _] | ["channels", _] => line.words[0]
      ["output", name] => {
        output = line.find(name, names)
        "output"
      }
      ["prime", name, length] => {
        filters[line.find(name, names)].silence =
          format.parse_length(length) else fail line.mistake(audio.not_a_length(length))
        "prime {name}"
      }
      ["only-pipes", name] => {
        edit filter = filters[line.find(name, names)]
        if filter.recording is not none {
          fail line.mistake("{name} is an input, and not a filter")
        }

        filter.waits_only_for_pipes = true
        "only-pipes {name}"
      }
      else => fail line.mistake(
        "expected NAME = COMMAND, input, output, prime, only-pipes, rate or channels"
      )
    }

    if seen.has(subject) { fail line.mistake("there's already a line for {subject}") }
    seen.add(subject)
  }

  rendered = output else fail Mistake { line: none, message: "there's no output line" }
  var patch = Patch { format, filters, output: rendered, recordings }
  patch.check_all_are_heard(signals)
  patch.separate_readers()
  patch
}

fn Line.is_input(self) -> Bool { @heading is none and @words.first() == "input" }

// The signal that a filter's or an input's line makes.
fn Line.name(self) -> Text {
  if @heading is some(heading) { return heading.name }
  if not (2 <= @words.size <= 3 and is_name(@words[1])) {
    fail @mistake("expected input NAME FILE")
  }

  @words[1]
}

fn Line.mistake(self, message: Str) -> Mistake { Mistake { line: @number, message } }

fn Line.find(self, name: Str, names: Map<Text, Size>) -> Size {
  names.get(name) else fail @mistake("no filter is named {name}")
}

fn is_name(text: Str) -> Bool {
  not text.is_empty() and text.skip(0, name_characters) == text.size
}

fn split_lines(text: Str) -> List<Line> {
  var lines = List<Line>()
  for index, source in text.lines() {
    var line = Line { number: index + 1, heading: none, words: [] }, rest = source
    if source.cut('=') is (before, some(command)) and not before.has('#') {
      line.heading = parse_heading(before.trim())

      // An input's file may have a = in its name.
      if line.heading is not none {
        rest = command
      } else if before.words().first() != "input" {
        fail line.mistake("expected NAME or NAME(INPUT, ...) before the =")
      }
    }

    if rest.has(0) { fail line.mistake("a line can't hold a NUL character") }
    line.words = shlex.split(rest, skip_comments: true)
      else fail line.mistake("a quote or an escape isn't finished")
    if line.heading is not none or not line.words.is_empty() { lines.push(line) }
  }

  lines
}

fn parse_heading(text: Str) -> Heading? {
  (name, rest) = text.cut('(')
  var heading = Heading { name: name.trim(), inputs: [] }
  if rest is some(list) {
    for input in (try list.strip_suffix(")")).split(',') { heading.inputs.push(input.trim()) }
  }

  if is_name(heading.name) and heading.inputs.all(input => is_name(input)) { heading } else { none }
}

fn number_signals(signals: [Line]) -> Map<Text, Size> {
  var names = Map<Text, Size>()
  for position, line in signals {
    name = line.name()
    if names.get(name) is some(earlier) {
      kind = if signals[earlier].is_input() { "an input" } else { "a filter" }
      fail line.mistake("there's already {kind} named {name}")
    }

    names[name] = position
  }

  names
}

fn parse_format(settings: [Line], recorded: [wav.Layout]) -> Format {
  var rate = recorded.map(layout => Int(layout.rate)).max() else Format {}.rate
  var channels = recorded.map(layout => Int(layout.channels)).max() else Format {}.channels
  for line in settings {
    [keyword, value] = line.words else continue
    if keyword == "rate" {
      rate = audio.parse_rate(value) else fail line.mistake("a rate is from 1 to 1000000")
    } else if keyword == "channels" {
      channels =
        audio.parse_channels(value) else fail line.mistake("there can be 1 to 1024 channels")
    }
  }

  Format {
    rate: audio.Rate.of(rate) else fail Mistake {
      line: none,
      message: "a recording's rate of {rate} is too high for a patch. Add a rate line",
    },
    channels: audio.Channels.of(channels) else fail Mistake {
      line: none,
      message: "a recording's {channels} channels are too many for a patch. Add a channels line",
    },
  }
}

fn parse_filter(line: Line, heading: Heading, names: Map<Text, Size>) -> Filter {
  if line.words.is_empty() { fail line.mistake("{heading.name} has no command") }
  if Set.of(heading.inputs).size < heading.inputs.size {
    fail line.mistake("an input is listed twice. List it once, and write \{NAME} twice")
  }

  var mentioned = List<Text>(), words = List<List<Piece>>(), inputs = List<Input>()
  for word in line.words { words.push(split_word(word, heading.inputs, edit mentioned)) }
  for name in mentioned {
    inputs.push(Input { source: line.find(name, names), is_named: true })
  }

  match heading.inputs.filter(name => not mentioned.has(name)) {
    [] => {}
    [name] => inputs.push(Input { source: line.find(name, names), is_named: false })
    [first, second, ..] => fail line.mistake(
      "{first} and {second} can't both be standard input. Write \{{first}} where the command takes a file"
    )
  }

  Filter { name: heading.name, words, inputs, waits_only_for_pipes: is_demo(line.words[0]) }
}

// The demonstration filters never wait for a timer, though their runtime has some.
pub fn is_demo(program: Str) -> Bool { program.starts_with("@") }

// Splits a word at each {input}, and adds those inputs to `mentioned`. Other braces, such as awk's,
// are ordinary text.
fn split_word(word: Str, inputs: [Text], edit mentioned: List<Text>) -> List<Piece> {
  var pieces = List<Piece>(), text = "", rest = word
  while rest.cut('{') is (before, some(inside)) {
    text.add(before)
    if inside.cut('}') is (name, some(after)) and inputs.any(input => input == name) {
      pieces.push(:text(replace(edit text, "")))
      pieces.push(:pipe(mentioned.size))
      mentioned.push(name)
      rest = after
    } else {
      text.push('{')
      rest = inside
    }
  }

  pieces.push(:text(text + rest))
  pieces
}

// A filter that doesn't lead to the output is most likely a slip in the wiring.
fn Patch.check_all_are_heard(self, signals: [Line]) {
  heard = graph.reachable([@output], at => @filters[at].inputs.map(input => input.source))
  for at, line in signals {
    if not heard.has(at) {
      fail line.mistake("{@filters[at].name} doesn't lead to the output")
    }
  }
}

// Gives each reader of a recording a signal of its own. None can then hold another up, so there's
// never a reason for their buffers to grow.
pub fn Patch.separate_readers(edit self) {
  var has_reader = Set.of([@output])
  for reader in 0..@filters.size {
    for at in 0..@filters[reader].inputs.size {
      source = @filters[reader].inputs[at].source
      if @filters[source].recording is not none and has_reader.has(source) {
        @filters[reader].inputs[at].source = @filters.size
        @filters.push(@filters[source])
      }

      has_reader.add(source)
    }
  }
}

// The source and reader of each filter's inputs, in order, and last the render's, which has no
// reader.
pub fn Patch.connections(self) -> List<(Size, Size?)> {
  claim result.size > 0 and result[result.size - 1].0 == @output
  claim every at, (_, reader) in result {
    match reader {
      some(filter) => filter < @filters.size and at < result.size - 1
      none => at == result.size - 1
    }
  }

  var found = List<(Size, Size?)>()
  for reader, filter in @filters {
    for input in filter.inputs { found.push((input.source, reader)) }
  }

  found.push((@output, none))
  found
}

// For each filter, whether its signal comes back to it.
pub fn Patch.on_loop(self) -> List<Bool> {
  sources = @filters.map(filter => filter.inputs.map(input => Int(input.source)))
  graph.Graph.of_lists(sources).cycles().map(cycle => cycle is not none)
}

pub fn Patch.has_loop(self) -> Bool { @on_loop().has(true) }

// A pipe's path may be pasted into a script, whose quoting we don't know, so it mustn't need any.
pub type PipePath = Text where is_plain_path(it)

const path_characters = ascii_set_where(c => name_characters.has(c) or c is '/' | '.' | '~')

pub fn is_plain_path(path: Str) -> Bool {
  path.starts_with("/") and path.skip(0, path_characters) == path.size
}

// Returns the program and its arguments. `pipe_path` is given the position of a named input.
pub fn Filter.command(self, pipe_path: fn(Size) -> PipePath) -> List<Text> {
  @words.map(
    word => word
      .map(piece => match piece {
        :text(text) => text
        :pipe(input) => pipe_path(input)
      })
      .join("")
  )
}
