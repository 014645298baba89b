// Converts a recording to the patch's format. Any stretch can be asked for at any time, and nothing
// is kept from one to the next, so its readers can be any distance apart.
import ./audio { Format }
import ./wav { Encoding, Header }

// About the most that's read from a recording at once.
const bytes_at_once = 256 << 10

pub type Converter { pub readonly source: Header, format: Format }

// Why a recording can't be converted.
pub data Mismatch { message: Text }

pub fn Converter.new(source: Header, format: Format) -> Converter {
  channels = source.layout.channels
  if channels != format.channels and channels != 1 and format.channels != 1 {
    fail Mismatch { message: "it has {channels} channels, and the patch has {format.channels}" }
  }

  Converter { source, format }
}

// How many bytes the recording becomes.
pub fn Converter.size(self) -> Size { @source.frames * @format.frame_bytes() }

// Returns the bytes that come at `position`: at least one, and at most `most`. `read` is given a
// position in the file and a count.
pub fn Converter.bytes_at<E>(
  self,
  position: Size,
  most: Size,
  read: fn(Size, Size) -> List<u8> fails E,
) -> List<u8> {
  require position < @size(), most > 0

  (stored, converted) = (@source.layout.frame_bytes(), @format.frame_bytes())
  first = position / converted
  end = min(
    min(position + most, @size()).ceil_div(converted),
    first + bytes_at_once.ceil_div(stored),
  )
  tracks = @decode(read(@source.start + first * stored, (end - first) * stored))
  var bytes = @encode(tracks)
  bytes.remove_range(0, position % converted)
  bytes.truncate(most)
  bytes
}

// Returns a list of levels for each channel, or just one if either format is mono.
fn Converter.decode(self, bytes: [u8]) -> List<List<F64>> {
  layout = @source.layout
  (width, stride) = (layout.encoding.bytes, layout.frame_bytes())
  frames = bytes.size / stride
  if layout.channels == @format.channels {
    return List.filled_by(layout.channels, channel => {
      List.filled_by(
        frames,
        frame => level_at(layout.encoding, bytes, frame * stride + channel * width),
      )
    })
  }

  [
    List.filled_by(frames, frame => {
      var sum = 0.0
      for channel in 0..layout.channels {
        sum += level_at(layout.encoding, bytes, frame * stride + channel * width)
      }

      sum / F64(layout.channels)
    }),
  ]
}

// A level has the scale of a 16-bit sample, but isn't rounded or clipped.
inline fn level_at(encoding: Encoding, bytes: [u8], at: Size) -> F64 {
  match encoding {
    :int8 => F64(Int(bytes[at]) - 128) * 256.0
    :int16 => F64(i16.wrap(bytes.load_le16(at)))
    :int24 => F64(i16.wrap(bytes.load_le16(at + 1))) + F64(bytes[at]) / 256.0
    :int32 => F64(i32.wrap(bytes.load_le32(at))) / 65_536.0
    :float32 => {
      value = F64(F32.from_bits(bytes.load_le32(at)))
      if value.is_finite() { value * 32_768.0 } else { 0.0 }
    }
  }
}

// A single track goes to every channel.
fn Converter.encode(self, tracks: [List<F64>]) -> List<u8> {
  stride = @format.frame_bytes()
  var bytes = List.filled(tracks[0].size * stride, u8(0))
  for channel in 0..@format.channels {
    for frame, level in tracks[channel % tracks.size] {
      sample = level.round_half_ceiling().to_int_clamped(-32_768, 32_767)
      bytes.store_le16(frame * stride + channel * audio.sample_bytes, u16.wrap(sample))
    }
  }

  bytes
}
