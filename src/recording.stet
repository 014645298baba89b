// A recording that an input plays. It stays open, and each reader's audio is read from it as that's
// needed.
import file_details
import io
import system { FileTime }
import tasks
import unix
import ./audio { Format }
import ./convert { Converter }
import ./failure
import ./wav

// A program can put the modification time back, as `cp -p` does, but not the status time.
data Stamp { size: Size, modified: FileTime, changed: FileTime }

fn stamp_of(file: io.File) -> Stamp {
  found = file_details.metadata_of(file)
  Stamp { size: found.size, modified: found.modified, changed: found.changed }
}

pub type Recording { file: io.File, stamp: Stamp, pub readonly header: wav.Header }

pub fn Recording.open(path: Path) -> Recording {
  file = file_details.open_regular_file(path) catch io.Error { path: name, reason: :not_file, .. } {
    fail failure.broken("{name}: it isn't a regular file")
  }

  stamp = stamp_of(file)
  header = wav.read_header(stamp.size, (at, count) => {
    // A damaged file can seem to have millions of chunks.
    if not tasks.yield_now() { fail failure.interrupted() }
    read_unchanged(file, stamp, at, count)
  }) catch wav.Flaw { message } {
    fail failure.broken("{file.name}: {message}")
  }

  Recording { file, stamp, header }
}

// A write sets a file's times before its bytes, so the test has to come after the read.
fn read_unchanged(file: io.File, stamp: Stamp, at: Size, count: Size) -> List<u8> {
  claim if succeeds {
    last io.File.read_exact(_, from, size) returned some(bytes)
      and from == at
      and size == count
      and bytes == result
  }

  claim if succeeds {
    after io.File.read_exact returned _ { stamp_of returned stamp }
  }

  found = file.read_exact(at, count)
  if stamp_of(file) == stamp and take found is some(bytes) { return bytes }
  fail failure.broken("{file.name}: it was changed during the render")
}

// A recording in the patch's format.
pub type Player { recording: Recording, converter: Converter }

pub fn Player.new(take recording: Recording, format: Format) -> Player {
  converter = Converter(recording.header, format) catch e {
    fail failure.mistake("{recording.file.name}: {e.message}")
  }

  Player { recording, converter }
}

pub fn Player.size(self) -> Size { @converter.size() }

// Whether `path` leads to the recording now, wherever that was when it was opened.
pub fn Player.is_at(self, path: Path) -> Bool {
  io.stat(path) is some(found) and found.is_same_file(@recording.file.stat())
}

// Returns the bytes that come at `position`: at least one, and at most `most`.
pub fn Player.bytes_at(self, position: Size, most: Size) -> List<u8> {
  claim never uses files except [read_unchanged]
  claim if succeeds { result.size <= most }

  // Nothing is read but the audio.
  spec audio = @converter.source
  claim before read_unchanged(_, stamp, at, count) {
    stamp == @recording.stamp
      and audio.start <= at
      and at + count <= audio.start + audio.frames * audio.layout.frame_bytes()
  }

  @converter.bytes_at(position, most, (at, count) => {
    read_unchanged(@recording.file, @recording.stamp, at, count)
  })
}
