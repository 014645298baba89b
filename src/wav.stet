// Finds the audio in a WAV file, and says how it's stored.

// 8-bit samples are unsigned, and the other integers are signed.
pub table Encoding | bytes: Size {
  int8             | 1
  int16            | 2
  int24            | 3
  int32            | 4
  float32          | 4
}

// A header can hold a higher rate and more channels than a patch can.
pub type Rate = Int where 1 <= it <= 0xffff_ffff
pub type Channels = Int where 1 <= it <= 0xffff

pub data Layout { encoding: Encoding, rate: Rate, channels: Channels }

pub fn Layout.frame_bytes(self) -> Size { @channels * @encoding.bytes }

// `start` is where the audio is in the file.
pub data Header { layout: Layout, start: Size, frames: Size }

// Why a file can't be played.
pub data Flaw { message: Text }

const riff_header_bytes = 12
const chunk_header_bytes = 8
const plain_format_bytes = 16
const extensible_format_bytes = 40

const integer_tag = 1
const float_tag = 3
const extensible_tag = 0xfffe

// An extensible header names its encoding by a GUID, which is the plain tag followed by this.
const guid_ending: [u8] = [0, 0, 0, 0, 0x10, 0, 0x80, 0, 0, 0xaa, 0, 0x38, 0x9b, 0x71]

// `read` is given a position and a count, which are always within the file's `size`.
pub fn read_header<E>(size: Size, read: fn(Size, Size) -> List<u8> fails E) -> Header {
  claim if succeeds {
    result.start + result.frames * result.layout.frame_bytes() <= size
  }

  // What's left out is never enough for the header's 32-bit length to have wrapped round.
  claim if succeeds {
    size - (result.start + result.frames * result.layout.frame_bytes()) < 1 << 32
  }

  riff = read(0, min(size, riff_header_bytes))
  if not (riff.starts_with("RIFF") and riff.slice(8, 12) == "WAVE".bytes) {
    fail Flaw { message: "it isn't a WAV file" }
  }

  var at = riff_header_bytes, layout: Layout? = none, audio: (Size, Size)? = none
  loop {
    invariant if audio is some((start, bytes)) { size - (start + bytes) < 1 << 32 }

    if layout is some(found) and audio is some((start, bytes)) {
      if bytes % found.frame_bytes() != 0 { fail Flaw { message: "its audio ends inside a frame" } }
      return Header { layout: found, start, frames: bytes / found.frame_bytes() }
    }

    body = at + chunk_header_bytes
    if body > size {
      fail Flaw { message: "it has no {if layout is none { "format" } else { "audio" }} chunk" }
    }

    chunk = read(at, chunk_header_bytes)
    length: Size = chunk.le32(4) else panic("a chunk's header has its length")
    if chunk.starts_with("fmt ") and layout is none {
      layout = parse_layout(read(body, min(min(length, size - body), extensible_format_bytes)))
    } else if chunk.starts_with("data") and audio is none {
      if length > size - body {
        fail Flaw { message: "it has {size - body} bytes of audio, and its header says {length}" }
      }

      // A recorder fills in the length last, and in 32 bits.
      if size - (body + length) >= 1 << 32 {
        fail Flaw { message: "4 GiB or more of it lies past the audio that its header gives" }
      }

      if length == 0 and not has_only_chunks(body, size, read) {
        fail Flaw { message: "its header says that it has no audio, but there's more in the file" }
      }

      audio = (body, length)
    }

    // A chunk of an odd length is followed by a byte of padding.
    at = body + length + length % 2
  }
}

// Whether a file is just whole chunks with printable names, from `start` to its end. The last may
// lack its padding.
fn has_only_chunks<E>(start: Size, size: Size, read: fn(Size, Size) -> List<u8> fails E) -> Bool {
  var at = start
  while at < size {
    body = at + chunk_header_bytes
    if body > size { return false }
    chunk = read(at, chunk_header_bytes)
    length: Size = chunk.le32(4) else panic("a chunk's header has its length")
    if length > size - body or not chunk[..4].all(byte => byte is ' '..='~') { return false }
    at = body + length + length % 2
  }

  true
}

fn parse_layout(chunk: [u8]) -> Layout {
  damaged = Flaw { message: "its format chunk is damaged" }
  if chunk.size < plain_format_bytes { fail damaged }
  var tag = chunk.load_le16(0)
  if tag == extensible_tag {
    if chunk.size < extensible_format_bytes { fail damaged }
    if chunk[26..extensible_format_bytes] == guid_ending { tag = chunk.load_le16(24) }
  }

  encoding = encoding_of(tag, chunk.load_le16(14))
    else fail Flaw { message: "its samples aren't 8, 16, 24 or 32-bit integers, or 32-bit floats" }

  channels = Channels.of(chunk.load_le16(2)) else fail damaged
  rate = Rate.of(chunk.load_le32(4)) else fail damaged
  layout = Layout { encoding, rate, channels }
  if chunk.load_le16(12) != layout.frame_bytes() { fail damaged }
  layout
}

table encoding_of(tag: Int, bits: Int) -> Encoding? {
  wav.integer_tag | 8  => :int8
  wav.integer_tag | 16 => :int16
  wav.integer_tag | 24 => :int24
  wav.integer_tag | 32 => :int32
  wav.float_tag   | 32 => :float32
  _               | _  => none
}
