// The layout of a WAV file: where a recording's audio is and how it's stored, and a render's
// header.
import ./audio { Format, sample_bytes }

// 8-bit samples are unsigned, and the other integers are signed.
pub table Encoding | bytes: Size {
  int8             | 1
  int16            | 2
  int24            | 3
  int32            | 4
  float32          | 4
}

// A header can hold a higher rate and more channels than a patch can.
pub type Rate = Int where 1 <= it <= 0xffff_ffff
pub type Channels = Int where 1 <= it <= 0xffff

pub data Layout { encoding: Encoding, rate: Rate, channels: Channels }

pub fn Layout.frame_bytes(self) -> Size { @channels * @encoding.bytes }

// `start` is where the audio is in the file.
pub data Header { layout: Layout, start: Size, frames: Size }

// Why a file can't be played.
pub data Flaw { message: Text }

const riff_header_bytes = 12
const chunk_header_bytes = 8
const plain_format_bytes = 16
const extensible_format_bytes = 40

// A header's lengths have 32 bits, so none can be as much as 4 GiB.
const length_limit = 1 << 32

const render_header_bytes = riff_header_bytes + 2 * chunk_header_bytes + plain_format_bytes

// The most that a render can hold. The file is one chunk, whose length counts the other headers
// too.
pub const max_audio_bytes = length_limit - 1 - (render_header_bytes - chunk_header_bytes)

const integer_tag = 1
const float_tag = 3
const extensible_tag = 0xfffe

// An extensible header names its encoding by a GUID, which is the plain tag followed by this.
const guid_ending: [u8] = [0, 0, 0, 0, 0x10, 0, 0x80, 0, 0, 0xaa, 0, 0x38, 0x9b, 0x71]

// `read` is given a position and a count, which are always within the file's `size`.
pub fn read_header<E>(size: Size, read: fn(Size, Size) -> List<u8> fails E) -> Header {
  claim if succeeds {
    result.start + result.frames * result.layout.frame_bytes() <= size
  }

  // What's left out is never enough for the header's 32-bit length to have wrapped round.
  claim if succeeds {
    size - (result.start + result.frames * result.layout.frame_bytes()) < 1 << 32
  }

  riff = read(0, min(size, riff_header_bytes))
  if not (riff.starts_with("RIFF") and riff.slice(8, 12) == "WAVE".bytes) {
    fail Flaw { message: "it isn't a WAV file" }
  }

  var at = riff_header_bytes, layout: Layout? = none, audio: Chunk? = none
  loop {
    invariant if audio is some(samples) { 0 <= size - samples.end() < length_limit }

    if layout is some(found) and audio is some(samples) {
      if samples.length % found.frame_bytes() != 0 {
        fail Flaw { message: "its audio ends inside a frame" }
      }

      return Header {
        layout: found,
        start: samples.start,
        frames: samples.length / found.frame_bytes(),
      }
    }

    chunk = read_chunk(at, size, read) else fail Flaw {
      message: "it has no {if layout is none { "format" } else { "audio" }} chunk",
    }

    if chunk.name == "fmt ".bytes and layout is none {
      present = min(chunk.end(), size) - chunk.start
      layout = parse_layout(read(chunk.start, min(present, extensible_format_bytes)))
    } else if chunk.name == "data".bytes and audio is none {
      check_audio_length(chunk, size, read)
      audio = chunk
    }

    at = chunk.next()
  }
}

// `start` is where its body is in the file. That may not have all of its `length`.
data Chunk { name: [u8; 4], start: Size, length: Size }

fn Chunk.end(self) -> Size { @start + @length }

// A chunk of an odd length is followed by a byte of padding.
fn Chunk.next(self) -> Size { @end() + @length % 2 }

// Returns none if the file ends before a chunk's header would.
fn read_chunk<E>(at: Size, size: Size, read: fn(Size, Size) -> List<u8> fails E) -> Chunk? {
  start = at + chunk_header_bytes
  if start > size { return none }
  header = read(at, chunk_header_bytes)
  Chunk { name: [header[0], header[1], header[2], header[3]], start, length: header.load_le32(4) }
}

fn check_audio_length<E>(audio: Chunk, size: Size, read: fn(Size, Size) -> List<u8> fails E) {
  if audio.end() > size {
    fail Flaw {
      message: "it has {size - audio.start} bytes of audio, and its header says {audio.length}",
    }
  }

  // A recorder fills in the length last, and it may have wrapped round.
  if size - audio.end() >= length_limit {
    fail Flaw { message: "4 GiB or more of it lies past the audio that its header gives" }
  }

  if audio.length == 0 and not has_only_chunks(audio.start, size, read) {
    fail Flaw { message: "its header says that it has no audio, but there's more in the file" }
  }
}

// Whether a file is just whole chunks with printable names, from `start` to its end. The last may
// lack its padding.
fn has_only_chunks<E>(start: Size, size: Size, read: fn(Size, Size) -> List<u8> fails E) -> Bool {
  var at = start
  while at < size {
    chunk = read_chunk(at, size, read) else return false
    if chunk.end() > size or not chunk.name.all(byte => byte is ' '..='~') { return false }
    at = chunk.next()
  }

  true
}

fn parse_layout(chunk: [u8]) -> Layout {
  damaged = Flaw { message: "its format chunk is damaged" }
  if chunk.size < plain_format_bytes { fail damaged }
  var tag = chunk.load_le16(0)
  if tag == extensible_tag {
    if chunk.size < extensible_format_bytes { fail damaged }
    if chunk[26..extensible_format_bytes] == guid_ending { tag = chunk.load_le16(24) }
  }

  encoding = encoding_of(tag, chunk.load_le16(14))
    else fail Flaw { message: "its samples aren't 8, 16, 24 or 32-bit integers, or 32-bit floats" }

  channels = Channels.of(chunk.load_le16(2)) else fail damaged
  rate = Rate.of(chunk.load_le32(4)) else fail damaged
  layout = Layout { encoding, rate, channels }
  if chunk.load_le16(12) != layout.frame_bytes() { fail damaged }
  layout
}

table encoding_of(tag: Int, bits: Int) -> Encoding? {
  wav.integer_tag | 8  => :int8
  wav.integer_tag | 16 => :int16
  wav.integer_tag | 24 => :int24
  wav.integer_tag | 32 => :int32
  wav.float_tag   | 32 => :float32
  _               | _  => none
}

// The header of a render that has `size` bytes of audio.
pub fn header_for(format: Format, size: u32) -> List<u8> {
  var header = copy "RIFF".bytes
  header.put_le32(size + (render_header_bytes - chunk_header_bytes))
  header.extend("WAVEfmt ")
  header.put_le32(plain_format_bytes)
  header.put_le16(integer_tag)
  header.put_le16(u16(format.channels))
  header.put_le32(u32(format.rate))
  header.put_le32(u32(format.rate * format.frame_bytes()))
  header.put_le16(u16(format.frame_bytes()))
  header.put_le16(8 * sample_bytes)
  header.extend("data")
  header.put_le32(size)
  header
}
