const echo = `
  # An echo. The = in this comment means nothing.
  prime back 250ms
  dry = cat 'my voice.raw'  # a source
  wet(dry, back) = mix {dry} {back}
  back (wet) = gain level=0.5
  output wet
  only-pipes back
  rate 8000
  channels 2
  `

fn Filter.sample_command(self) -> List<Text> { @command(input => "/pipe{input}") }

fn mistake_in(text: Str) -> Text {
  _ = parse(text) catch e { return "{e.line else 0}: {e.message}" }
  "none"
}

test "reads a patch whose lines come in any order" {
  patch = parse(echo)
  expect patch.format == Format { rate: 8000, channels: 2 }
  expect patch.output == 1 and patch.has_loop()
  expect patch.filters.map(filter => filter.silence) == [0, 0, 8000]
  expect patch.filters.map(filter => filter.waits_only_for_pipes) == [false, false, true]
  expect patch.filters.map(filter => filter.sample_command().join("|"))
    == ["cat|my voice.raw", "mix|/pipe0|/pipe1", "gain|level=0.5"]
  expect patch.filters[1].inputs
    == [Input { source: 0, is_named: true }, Input { source: 2, is_named: true }]
  expect patch.filters[2].inputs == [Input { source: 1, is_named: false }]
  expect patch.connections() == [(0, 1), (2, 1), (1, 2), (1, none)]
}

test "each mention of an input is a pipe of its own, and other braces are left alone" {
  patch = parse("a = x\nb = y\nc(a, b) = awk '\{print \{b}} \{' if=\{b}\noutput c")
  expect not patch.has_loop()
  expect patch.filters[2].sample_command() == ["awk", "\{print /pipe0} \{", "if=/pipe1"]
  expect patch.filters[2].inputs.map(input => (input.source, input.is_named))
    == [(1, true), (1, true), (0, false)]
}

test "a path that's called plain needs no quotes in a script" (name: Text, byte: u8) {
  path = "/{each(name, "a{Char(byte)}b")}"
  if is_plain_path(path) {
    expect shlex.split(path) == [path]
    expect path.find_in(ascii_set("$`;&|<>()*?[]\{}!#@:,%")) is none
  }
}

test "a mistake is reported with its line" {
  expect mistake_in("") == "0: there's no output line"
  expect mistake_in("a = x\noutput b") == "2: no filter is named b"
  expect mistake_in("a(b) = x") == "1: no filter is named b"
  expect mistake_in("a = x\n\na = y") == "3: there's already a filter named a"
  expect mistake_in("a = # nothing") == "1: a has no command"
  expect mistake_in("a = 'x") == "1: a quote or an escape isn't finished"
  expect mistake_in("a = x\0") == "1: a line can't hold a NUL character"
  expect mistake_in("a = x\nb = y\noutput a") == "2: b doesn't lead to the output"
  expect mistake_in("a = x\noutput a\noutput a") == "3: there's already a line for output"
  expect mistake_in("a = x\nprime a 1s\nprime a 2s") == "3: there's already a line for prime a"
  expect mistake_in("a = x\nprime a 5") == "2: 5 isn't a length such as 250ms, 1.5s or 64f"
  expect mistake_in("rate 0") == "1: a rate is from 1 to 1000000"
  expect mistake_in("channels two") == "1: there can be 1 to 1024 channels"
  expect mistake_in("play a").starts_with("1: expected NAME = COMMAND")
  expect mistake_in("a(a, a) = x").starts_with("1: an input is listed twice")
  expect mistake_in("a = x\nb(a, b) = y").starts_with("2: a and b can't both be standard input")
  expect mistake_in("{each("a b", "a(", "a()", "a(b,)", "", "../a")} = x")
    == "1: expected NAME or NAME(INPUT, ...) before the ="
}

test "a damaged patch is refused, or only refers to filters that it has" (
  position: u16,
  new_byte: u8?,
) {
  var text = copy echo.bytes
  index = Int(position) % text.size
  if new_byte is some(byte) { text[index] = byte } else { text.truncate(index) }
  patch = parse(text.utf8_lossy()) catch _ { return }
  expect patch.output < patch.filters.size
  expect patch.filters.all(f => f.inputs.all(input => input.source < patch.filters.size))
}

test "an input names its file as a command would, or leaves it out" {
  patch = parse(
    "input a 'x = #1.wav' # y=z\ninput b\ninput c ''\ninput(a, b, c) = x \{a} \{b}\noutput input"
  )
  expect patch.recordings.map(each => each.name) == ["a", "b", "c"]
  expect patch.recordings.map(each => each.file) == [some("x = #1.wav"), none, none]
  expect patch.filters.map(filter => filter.recording) == [none, some(0), some(1), some(2)]
}

test "each reader of an input has a signal of its own, with the priming" {
  patch = parse("input a x\nprime a 3f\nb(a) = x\nc(a, b) = x \{a} \{a}\noutput c")
  expect patch.connections() == [(2, 0), (3, 1), (4, 1), (0, 1), (1, none)]
  expect patch.filters[2..].all(
    each => each.name == "a" and each.recording == 0 and each.silence == 6
  )
}

fn layout(rate: wav.Rate, channels: wav.Channels) -> wav.Layout {
  wav.Layout { encoding: :int16, rate, channels }
}

test "the recordings give the format where no line does, and lengths are in that" {
  text = "input a\nprime a 1s\noutput a\n"
  recorded = [layout(8000, 2), layout(16_000, 1)]
  expect parse(text, recorded).format == Format { rate: 16_000, channels: 2 }
  expect parse(text, recorded).filters[0].silence == 64_000
  expect parse(text + "rate 100", recorded).format == Format { rate: 100, channels: 2 }
  expect parse(text + "channels 1", recorded).format == Format { rate: 16_000, channels: 1 }

  huge = [layout(1_000_001, 1025)]
  expect parse(text + each("rate 48000", "channels 1"), huge) fails Mistake { line: none, .. }
  expect parse(text + "rate 48000\nchannels 1", huge).format == Format { rate: 48_000 }
}

test "a mistake about an input is reported with its line" {
  expect mistake_in(each("input", "input a b c", "input ../a b", "input a = b", "input a=b"))
    == "1: expected input NAME FILE"
  expect mistake_in("input a\ninput a") == "2: there's already an input named a"
  expect mistake_in("input a\na = x") == "1: there's already a filter named a"
  expect mistake_in("input a\nb = x\noutput b") == "1: a doesn't lead to the output"
  expect mistake_in("input a\nonly-pipes a") == "2: a is an input, and not a filter"
}
