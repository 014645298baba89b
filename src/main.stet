import cli
import io
import settings
import sockets
import system
import ./audio
import ./board
import ./demo { Demo }
import ./explain
import ./failure { Failure, mistake }
import ./patch
import ./recording { Player, Recording }
import ./render_file
import ./runner { LengthLimit }
import ./wav

// Nothing else can touch the old render. The claims there say when that may replace it.
claim never uses files except [files.read, render_file.save]

// Connects audio filter commands into a patch, and renders it.
type Patchrun =
  | render(patch: cli.File, Render)  // run a patch file
  | filter(Demo)                     // run a demonstration filter, as @NAME in a patch does

data Render {
  out: cli.File,                   // where to save the render: a .wav file, or else bare samples
  inputs: List<(Text, cli.File)>,  // play this WAV file as the input NAME
  first: Text?,                    // render only this much of the start, such as 5s, 250ms or 64f
  buffer: Text = "64K",            // how much each connection holds at first
  ceiling: Text = "256M",          // the most that all of them may hold together
  // give up on a longer render or loop. With a loop, the default is 1h plus the longest recording
  max_length: Text?,
}

Patchrun is cli.Cli

Render is cli.Cli {
  out as "-o --out FILE"
  inputs as "--in NAME=FILE"
  first as "--first LENGTH"
  buffer as "--buffer SIZE"
  ceiling as "--ceiling SIZE"
  max_length as "--max-length LENGTH"
}

// This is long enough to stop the filters and remove the unfinished files.
const time_to_clean_up = 15s

// A loop that never winds down needs no more memory, and would go on until the disk was full.
const longest_loop_by_default = "1h"

fn length_limit(given: Text?, loaded: patch.Patch, players: [Player]) -> LengthLimit? {
  if given is none and not loaded.has_loop() { return none }
  text = given else longest_loop_by_default
  bytes = loaded.format.parse_length(text) else fail mistake(audio.not_a_length(text))
  if given is none and players.map(player => player.size()).max() is some(longest) {
    return LengthLimit { text: "{text} plus the longest recording", bytes: bytes + longest }
  }

  LengthLimit { text, bytes }
}

fn parse_first(text: Str, format: audio.Format) -> Size {
  bytes = format.parse_length(text) else fail mistake(audio.not_a_length(text))
  if bytes == 0 {
    fail mistake("--first {text} comes to no frames at {format.rate} Hz")
  }

  bytes
}

fn parse_size(option: Str, text: Str) -> board.Capacity {
  if settings.SizeBase.binary.parse_size(text) is some(bytes)
      and board.Capacity.of(bytes) is some(size) {
    return size
  }

  fail mistake("{option} takes a size such as 4096, 64K or 1G")
}

fn parse_patch(file: cli.File, text: Str, recorded: [wav.Layout]) -> patch.Patch {
  patch.parse(text, recorded) catch e {
    place = if e.line is some(line) { ":{line}" } else { "" }
    fail mistake("{file.text()}{place}: {e.message}")
  }
}

// Returns the file of each input. A patch can run any program, so it's trusted to name any file.
fn paths_of(
  inputs: [patch.RecordingLine],
  folder: Str,
  overrides: [(Text, cli.File)],
) -> List<Path> {
  var given = Map<Text, Path>()
  for (name, file) in overrides {
    if not inputs.any(input => input.name == name) {
      fail mistake("--in: no input is named {name}")
    }

    if given.has(name) { fail mistake("--in {name} was given twice") }
    given[name] = file.path()
  }

  inputs.map(input => {
    if given.get(input.name) is some(path) { return path }
    file = input.file
      else fail mistake("the input {input.name} has no file. Add: --in {input.name}=FILE")
    system.any_path(if file.starts_with("/") { file } else { "{folder}/{file}" })
  })
}

fn render(file: cli.File, request: Render) {
  // A render is shortened only by --first, to that length in the patch's format, and never to
  // nothing.
  claim before render_file.save(_, loaded, options, _) {
    match request.first {
      some(length) =>
        options.first is some(bytes) and bytes > 0 and loaded.format.parse_length(length) == bytes
      none => options.first is none
    }
  }

  capacity = parse_size("--buffer", request.buffer)
  ceiling = parse_size("--ceiling", request.ceiling)
  text = io.read_text(file.path()) catch e { fail mistake(e.unquoted()) }
  folder = file.setting().parent_folder()
  out = request.out.path()

  // The patch names the recordings, and its lengths depend on their format, so it's parsed twice.
  paths = paths_of(parse_patch(file, text, []).recordings, folder, request.inputs)
  if paths.any(path => io.is_same_file(out, path)) { fail explain.out_is_a_recording() }
  opened = paths.map(path => Recording.open(path))
  loaded = parse_patch(file, text, opened.map(each => each.header.layout))
  var players = List<Player>()
  for each in take opened { players.push(Player(each, loaded.format)) }
  limit = length_limit(request.max_length, loaded, players)
  first = request.first.map(length => parse_first(length, loaded.format))
  options = runner.Options { folder: "{folder}", capacity, ceiling, limit, first, players }
  if io.is_same_file(out, file.path()) { fail mistake("--out would overwrite the patch") }
  is_wav = request.out.text().lower_ascii().ends_with(".wav")
  render_file.save(out, loaded, options, is_wav)
}

// Runs a command, and reports its failure.
fn exit_code_of(command: fn() fails Failure | io.Error) -> u8 {
  command() catch e {
    problem = match e {
      Failure(known) => known
      io.Error(refused) => failure.broken(refused.unquoted())
    }

    io.print_error("patchrun: {problem.message}")
    return problem.kind.exit_code
  }

  0
}

fn render_until_signal(file: cli.File, request: Render) -> u8 {
  (exit_code, received) = sockets.until_signal([:int, :term, :hup, :quit], time_to_clean_up, () => {
    exit_code_of(() => render(file, request))
  })

  if received is some(signal) { Signals.exit_with_signal(signal) }
  exit_code
}

fn main() -> u8 {
  // In a patch, a demonstration filter's standard output is audio, so it mustn't print its help.
  is_in_patch = Env.get("PATCHRUN_IN_PATCH") is not none
  command = cli.read<Patchrun>("patchrun", prints_help: not is_in_patch) catch e {
    if e.reason is not :help { return cli.report(e) }
    return exit_code_of(() => fail mistake("to see a filter's help, run: patchrun filter --help"))
  }

  match command {
    :render(file, request) => render_until_signal(file, request)
    :filter(filter) => exit_code_of(() => demo.run(filter))
  }
}
