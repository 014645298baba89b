// Our end of the pipe that feeds one of a filter's inputs.
import exec
import file_changes
import file_details
import io
import net
import ./failure
import ./flow_meter { FlowMeter }
import ./patch { PipePath }

type Stage =
  // Its filter hasn't opened it yet. We hold it open for writing meanwhile, or a filter that opens
  // it without blocking would see a false end.
  | unopened
  | open
  // We've noticed that its filter has closed it. We still hold it, in case a second opening was
  // already under way.
  | abandoned
  | ended

pub type Inlet {
  stage: Stage,
  pipe: net.Conn?,
  // This is none for standard input.
  name: Size? = none,
  // Once a named pipe has been opened, this takes its place at the filter's path. It gives neither
  // audio nor an end, and has a reader only if the filter opens that path again.
  decoy: net.Conn? = none,
  pub meter: FlowMeter = FlowMeter(),
}
  // Nothing else can give the filter an end.
  claim every method except [end, release] { (@pipe is none) == (old @pipe is none) }

// Calls `f` with a temporary folder for the named pipes. It's in /tmp if the usual place has a name
// that would need quotes.
pub fn with_folder<E>(f: fn(Path) fails E | io.Error) {
  usual = io.temp_folder()
  place: Path = if patch.is_plain_path(io.real_path(usual)) { usual } else { "/tmp" }
  file_changes.with_temp_folder_in(place, (name, _) => f("{place}/{name}"))
}

// The path that a filter is given for a named pipe.
pub fn path_of(folder: Path, name: Size) -> PipePath {
  path = io.real_path("{folder}/{name}")
  PipePath.of(path)
    else fail failure.broken("{path} would need quotes. Set TMPDIR to a plainer name")
}

// Our own path for a named pipe, which still leads to it once the filter's doesn't.
fn own_path(folder: Path, name: Size) -> Path { "{folder}/{name}.first" }

pub fn Inlet.unnamed(take pipe: net.Conn) -> Inlet { Inlet { stage: :open, pipe } }

pub fn Inlet.named(folder: Path, name: Size) -> Inlet {
  pipe = make_held_pipe(own_path(folder, name))
  file_details.make_hard_link(own_path(folder, name), "{folder}/{name}")
  Inlet { stage: :unopened, pipe, name }
}

// Makes a named pipe, and returns its writing end.
fn make_held_pipe(path: Path) -> net.Conn {
  file_details.make_pipe(path, 0o600)

  // A named pipe can be opened for writing only while it has a reader.
  reader = open_pipe(path, :reads) else panic("a reader needs no writer")
  writer = open_pipe(path, :writes) else panic("the pipe has a reader")
  Net.close(reader)
  writer
}

// Returns none if the pipe has no reader.
fn open_pipe(path: Path, way: exec.Direction) -> net.Conn? {
  match take Exec.open_stream(path, way) {
    :ok(pipe) => pipe
    :failed(:closed) => none
    :failed(reason) => fail failure.broken("can't open the pipe {path.display()}: {reason}")
  }
}

// A writing end is never readable, so anything else is the error of having no reader.
fn has_reader(pipe: net.Conn?) -> Bool { pipe is some(held) and Net.peek(held) is :quiet }

pub fn Inlet.is_unopened(self) -> Bool { @stage is :unopened }

// Notices if the filter has opened its named pipe. The decoy is in place before anything is
// written, so a second opening that gets in ahead of it misses nothing.
pub fn Inlet.connect(edit self, folder: Path) {
  name = @name else return
  if not (@is_unopened() and has_reader(@pipe)) { return }
  @pipe = open_pipe(own_path(folder, name), :writes) else return
  @decoy = make_held_pipe("{folder}/decoy")
  io.rename("{folder}/decoy", "{folder}/{name}", durable: false)
  @stage = :open
}

// Returns the pipe, while its filter has it open. Before that nothing may be written, and the pipe
// mustn't be closed, or the filter would wait in `open` forever.
pub fn Inlet.open_end(self) -> net.ConnId? {
  if @stage is :open and @pipe is some(pipe) { pipe.id() } else { none }
}

// Whether its filter has closed it, though we've yet to `abandon` it.
pub fn Inlet.has_lost_reader(self) -> Bool {
  claim if result { Net.peek returned :broken | :has_input }

  @open_end() is not none and not has_reader(@pipe)
}

pub fn Inlet.abandon(edit self) { @stage = :abandoned }

// Tells the filter that it has had its whole signal.
pub fn Inlet.end(edit self) {
  @stage = :ended
  @pipe = none
}

// Gives up both pipes, for a filter that has exited.
pub fn Inlet.release(edit self) { self = Inlet { stage: :ended, pipe: none } }

pub fn Inlet.is_reopened(self) -> Bool {
  has_reader(@decoy) or (@stage is :abandoned and has_reader(@pipe))
}

// An opening by way of a descriptor, as with /dev/stdin, gets past the decoy. After the end it
// waits for a writer, so this is one for a moment. That descriptor has kept all the unread audio.
pub fn Inlet.let_opener_in(self, folder: Path) {
  if @stage is :ended and @name is some(name) { _ = open_pipe(own_path(folder, name), :writes) }
}
