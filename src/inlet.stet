// Our end of the pipe that feeds one of a filter's inputs.
import exec
import file_changes
import file_details
import io
import net
import ./failure
import ./patch { PipePath }

pub type Inlet =
  // A named pipe that the filter hasn't opened yet. We hold it open for writing meanwhile, or a
  // filter that opens it without blocking would see a false end.
  | unopened(name: Size, placeholder: net.Conn)
  | open(net.Conn)
  | closed

// Calls `f` with a temporary folder for the named pipes. It's in /tmp if the usual place has a name
// that would need quotes.
pub fn with_folder<E>(f: fn(Path) fails E | io.Error) {
  usual = io.temp_folder()
  place: Path = if patch.is_plain_path(io.real_path(usual)) { usual } else { "/tmp" }
  file_changes.with_temp_folder_in(place, (name, _) => f("{place}/{name}"))
}

// The path that a filter is given for a named pipe.
pub fn path_of(folder: Path, name: Size) -> PipePath {
  path = io.real_path("{folder}/{name}")
  PipePath.of(path)
    else fail failure.broken("{path} would need quotes. Set TMPDIR to a plainer name")
}

pub fn Inlet.named(folder: Path, name: Size) -> Inlet {
  path: Path = "{folder}/{name}"
  file_details.make_pipe(path, 0o600)

  // A named pipe can be opened for writing only while it has a reader.
  reader = open_pipe(path, :reads) else panic("a reader needs no writer")
  placeholder = open_pipe(path, :writes) else panic("the pipe has a reader")
  Net.close(reader)
  :unopened(name, placeholder)
}

// Returns none if the pipe has no reader.
fn open_pipe(path: Path, way: exec.Direction) -> net.Conn? {
  match take Exec.open_stream(path, way) {
    :ok(pipe) => pipe
    :failed(:closed) => none
    :failed(reason) => fail failure.broken("can't open the pipe {path.display()}: {reason}")
  }
}

// Returns the pipe, once its filter has opened it. Until then nothing may be written, and the pipe
// mustn't be closed, or the filter would wait in `open` forever.
pub fn Inlet.connect(edit self, folder: Path) -> net.ConnId? {
  if self is :unopened(name, _) { self = :open(try open_pipe("{folder}/{name}", :writes)) }
  if self is :open(pipe) { pipe.id() } else { none }
}
