// Converts a recording to the patch's format. Any stretch can be asked for at any time, and nothing
// is kept from one to the next, so its readers can be any distance apart.
import ./audio { Format }
import ./resample { Resampler }
import ./wav { Encoding, Header }

// About the most that's read from a recording at once.
const bytes_at_once = 256 << 10

const widest_rate_ratio = 32

pub type Converter { pub readonly source: Header, format: Format, resampler: Resampler? }

// Why a recording can't be converted.
pub data Mismatch { message: Text }

pub fn Converter.new(source: Header, format: Format) -> Converter {
  (channels, rate) = (source.layout.channels, source.layout.rate)
  if channels != format.channels and channels != 1 and format.channels != 1 {
    fail Mismatch { message: "it has {channels} channels, and the patch has {format.channels}" }
  }

  if max(rate, format.rate) > widest_rate_ratio * min(rate, format.rate) {
    fail Mismatch {
      message: "its rate of {rate} and the patch's of {format.rate} are more than {widest_rate_ratio} times apart",
    }
  }

  resampler: Resampler? = if rate == format.rate { none } else { Resampler(rate, format.rate) }
  Converter { source, format, resampler }
}

// How many bytes the recording becomes.
pub fn Converter.size(self) -> Size {
  // It lasts as long as the recording, or less than a frame longer.
  spec frames = result / @format.frame_bytes()
  claim result % @format.frame_bytes() == 0
  claim (frames - 1) * @source.layout.rate < @source.frames * @format.rate
  claim @source.frames * @format.rate <= frames * @source.layout.rate

  (@source.frames * @format.rate).ceil_div(@source.layout.rate) * @format.frame_bytes()
}

// Returns the bytes that come at `position`: at least one, and at most `most`. `read` is given a
// position in the file and a count.
pub fn Converter.bytes_at<E>(
  self,
  position: Size,
  most: Size,
  read: fn(Size, Size) -> List<u8> fails E,
) -> List<u8> {
  require position < @size(), most > 0

  (layout, frame_bytes) = (@source.layout, @format.frame_bytes())

  // This only saves time.
  if layout == wav.Layout { encoding: :int16, rate: @format.rate, channels: @format.channels } {
    return read(@source.start + position, min(most, @size() - position))
  }

  frames_at_once = (bytes_at_once * @format.rate).ceil_div(layout.frame_bytes() * layout.rate)
  first = position / frame_bytes
  end = min(min(position + most, @size()).ceil_div(frame_bytes), first + frames_at_once)
  tracks = match @resampler {
    none => @load(first, end, read)
    some(resampler) => {
      (from, to) = resampler.window(first, end)
      resampler.apply(@load(from, to, read), first, end)
    }
  }

  var bytes = @encode(tracks)
  bytes.remove_range(0, position % frame_bytes)
  bytes.truncate(most)
  bytes
}

// Returns the recording's frames in `first..end`, with silence for those that are outside it.
fn Converter.load<E>(
  self,
  first: Int,
  end: Int,
  read: fn(Size, Size) -> List<u8> fails E,
) -> List<List<F64>> {
  (from, to) = (max(first, 0), min(end, @source.frames))
  stride = @source.layout.frame_bytes()
  var tracks = @decode(read(@source.start + from * stride, (to - from) * stride))
  for edit track in tracks {
    if first < from { track = List.filled(from - first, 0.0) + track }
    track.grow_by(end - to, 0.0)
  }

  tracks
}

// Returns a list of levels for each channel, or just one if either format is mono.
fn Converter.decode(self, bytes: [u8]) -> List<List<F64>> {
  layout = @source.layout
  (width, stride) = (layout.encoding.bytes, layout.frame_bytes())
  frames = bytes.size / stride
  if layout.channels == @format.channels {
    return List.filled_by(layout.channels, channel => {
      List.filled_by(
        frames,
        frame => level_at(layout.encoding, bytes, frame * stride + channel * width),
      )
    })
  }

  [
    List.filled_by(frames, frame => {
      var sum = 0.0
      for channel in 0..layout.channels {
        sum += level_at(layout.encoding, bytes, frame * stride + channel * width)
      }

      sum / F64(layout.channels)
    }),
  ]
}

// A level has the scale of a 16-bit sample, but isn't rounded or clipped.
inline fn level_at(encoding: Encoding, bytes: [u8], at: Size) -> F64 {
  match encoding {
    :int8 => F64(Int(bytes[at]) - 128) * 256.0
    :int16 => F64(i16.wrap(bytes.load_le16(at)))
    :int24 => F64(i16.wrap(bytes.load_le16(at + 1))) + F64(bytes[at]) / 256.0
    :int32 => F64(i32.wrap(bytes.load_le32(at))) / 65_536.0
    :float32 => {
      value = F64(F32.from_bits(bytes.load_le32(at)))
      if value.is_finite() { value * 32_768.0 } else { 0.0 }
    }
  }
}

// A single track goes to every channel.
fn Converter.encode(self, tracks: [List<F64>]) -> List<u8> {
  stride = @format.frame_bytes()
  var bytes = List.filled(tracks[0].size * stride, u8(0))
  for channel in 0..@format.channels {
    for frame, level in tracks[channel % tracks.size] {
      sample = level.round_half_ceiling().to_int_clamped(-32_768, 32_767)
      bytes.store_le16(frame * stride + channel * audio.sample_bytes, u16.wrap(sample))
    }
  }

  bytes
}
