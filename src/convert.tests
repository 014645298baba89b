import ./wav { Layout }

// Converts all the `stored` audio, asking for each of the `pieces` in turn. It's in a file with
// other bytes before it, which mustn't be read.
fn convert(stored: [u8], layout: Layout, format: Format, pieces: [Size] = [65_536]) -> List<i16> {
  source = Header { layout, start: 7, frames: stored.size / layout.frame_bytes() }
  converter = Converter(source, format)
  var bytes = List<u8>(), turn = 0
  while bytes.size < converter.size() {
    most = pieces[turn % pieces.size]
    piece = converter.bytes_at(bytes.size, most, (at, count) => copy stored[at - 7..at - 7 + count])
    expect 1 <= piece.size <= most
    bytes.extend(piece)
    turn += 1
  }

  audio.decode(bytes)
}

fn to_mono(stored: [u8], encoding: Encoding, channels: wav.Channels = 1) -> List<i16> {
  convert(stored, Layout { encoding, rate: 44_100, channels }, Format {})
}

fn floats(values: [F64]) -> List<u8> {
  values.flat_map(value => copy F32(value).bits().le_bytes()[..])
}

test "full scale stays full scale" {
  expect to_mono([0, 128, 255], :int8) == [-32_768, 0, 32_512]
  expect to_mono([0, 0x80, 0xff, 0x7f], :int16) == [-32_768, 32_767]
  expect to_mono([0, 0, 0x80, 0xff, 0xff, 0x7f], :int24) == [-32_768, 32_767]
  expect to_mono([0, 0, 0, 0x80, 0xff, 0xff, 0xff, 0x7f], :int32) == [-32_768, 32_767]
  expect to_mono(floats([-1.0, 0.5, 1.0, -3e38]), :float32) == [-32_768, 16_384, 32_767, -32_768]
}

test "floats are averaged before they're rounded or clipped, and count as 0 if they aren't finite" {
  step = 1.0 / 32_768.0
  expect to_mono(floats([step, 0.0, -step, 0.0, -3.0 * step, 0.0]), :float32, 2) == [1, 0, -1]
  expect to_mono(floats([0.5 * step, 0.25 * step, 3.0, -2.0]), :float32, 2) == [0, 16_384]
  odd = each(F64.nan(), F64.infinity(), -F64.infinity())
  expect to_mono(floats([odd, 0.5]), :float32, 2) == [8192]
}

// Returns an integer sample as a fraction of 2^31.
fn plain_value(sample: [u8]) -> Int {
  if sample.size == 1 { return (Int(sample[0]) - 128) * (1 << 24) }
  var value = 0
  for at, byte in sample { value += Int(byte) << (8 * (4 - sample.size + at)) }
  if value >= 1 << 31 { value - (1 << 32) } else { value }
}

test "integers are copied or averaged as exact arithmetic would, in pieces of any size" (
  stored: List<u8>,
  piece: u8,
) {
  encoding = each(Encoding.int8, Encoding.int16, Encoding.int24, Encoding.int32)
  (from, to) = each((1, 1), (1, 3), (2, 2), (2, 1), (3, 1))
  var expected = List<i16>()
  for frame in stored.chunks(from * encoding.bytes) {
    if frame.size < from * encoding.bytes { break }
    values = frame.chunks(encoding.bytes).map(sample => plain_value(sample))
    for channel in 0..to {
      (sum, count) = if from == to { (values[channel], 1) } else { (values.sum(), from) }
      expected.push(i16(min((sum + count * 32_768).floor_div(count * 65_536), 32_767)))
    }
  }

  layout = Layout { encoding, rate: 44_100, channels: from }
  expect convert(stored, layout, Format { channels: to }, [1 + Int(piece)]) == expected
}

test "channels are converted only from or to mono" {
  (from, to) = each((2, 3), (4, 2))
  expect convert(
    [],
    Layout { encoding: :int16, rate: 44_100, channels: from },
    Format { channels: to },
  ) fails Mismatch { .. }
}
