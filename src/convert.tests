import math { tau }
import ./wav { Layout }

// Converts all the `stored` audio, asking for each of the `pieces` in turn. It's in a file with
// other bytes before it, which mustn't be read.
fn convert(stored: [u8], layout: Layout, format: Format, pieces: [Size] = [65_536]) -> List<i16> {
  source = Header { layout, start: 7, frames: stored.size / layout.frame_bytes() }
  converter = Converter(source, format)
  var bytes = List<u8>(), turn = 0
  while bytes.size < converter.size() {
    most = pieces[turn % pieces.size]
    piece = converter.bytes_at(bytes.size, most, (at, count) => copy stored[at - 7..at - 7 + count])
    expect 1 <= piece.size <= most
    bytes.extend(piece)
    turn += 1
  }

  audio.decode(bytes)
}

fn to_mono(stored: [u8], encoding: Encoding, channels: wav.Channels = 1) -> List<i16> {
  convert(stored, Layout { encoding, rate: 44_100, channels }, Format {})
}

fn floats(values: [F64]) -> List<u8> {
  values.flat_map(value => copy F32(value).bits().le_bytes()[..])
}

test "full scale stays full scale" {
  expect to_mono([0, 128, 255], :int8) == [-32_768, 0, 32_512]
  expect to_mono([0, 0x80, 0xff, 0x7f], :int16) == [-32_768, 32_767]
  expect to_mono([0, 0, 0x80, 0xff, 0xff, 0x7f], :int24) == [-32_768, 32_767]
  expect to_mono([0, 0, 0, 0x80, 0xff, 0xff, 0xff, 0x7f], :int32) == [-32_768, 32_767]
  expect to_mono(floats([-1.0, 0.5, 1.0, -3e38]), :float32) == [-32_768, 16_384, 32_767, -32_768]
}

test "floats are averaged before they're rounded or clipped, and count as 0 if they aren't finite" {
  step = 1.0 / 32_768.0
  expect to_mono(floats([step, 0.0, -step, 0.0, -3.0 * step, 0.0]), :float32, 2) == [1, 0, -1]
  expect to_mono(floats([0.5 * step, 0.25 * step, 3.0, -2.0]), :float32, 2) == [0, 16_384]
  odd = each(F64.nan(), F64.infinity(), -F64.infinity())
  expect to_mono(floats([odd, 0.5]), :float32, 2) == [8192]
}

// Returns an integer sample as a fraction of 2^31.
fn plain_value(sample: [u8]) -> Int {
  if sample.size == 1 { return (Int(sample[0]) - 128) * (1 << 24) }
  var value = 0
  for at, byte in sample { value += Int(byte) << (8 * (4 - sample.size + at)) }
  if value >= 1 << 31 { value - (1 << 32) } else { value }
}

test "integers are copied or averaged as exact arithmetic would, in pieces of any size" (
  stored: List<u8>,
  piece: u8,
) {
  encoding = each(Encoding.int8, Encoding.int16, Encoding.int24, Encoding.int32)
  (from, to) = each((1, 1), (1, 3), (2, 2), (2, 1), (3, 1))
  var expected = List<i16>()
  for frame in stored.chunks(from * encoding.bytes) {
    if frame.size < from * encoding.bytes { break }
    values = frame.chunks(encoding.bytes).map(sample => plain_value(sample))
    for channel in 0..to {
      (sum, count) = if from == to { (values[channel], 1) } else { (values.sum(), from) }
      expected.push(i16(min((sum + count * 32_768).floor_div(count * 65_536), 32_767)))
    }
  }

  layout = Layout { encoding, rate: 44_100, channels: from }
  expect convert(stored, layout, Format { channels: to }, [1 + Int(piece)]) == expected
}

test "channels are converted only from or to mono" {
  (from, to) = each((2, 3), (4, 2))
  expect convert(
    [],
    Layout { encoding: :int16, rate: 44_100, channels: from },
    Format { channels: to },
  ) fails Mismatch { .. }
}

fn resample(stored: [u8], from: wav.Rate, to: audio.Rate) -> List<i16> {
  convert(stored, Layout { encoding: :float32, rate: from, channels: 1 }, Format { rate: to })
}

const rate_pairs: List<(Int, Int)> = [
  (44_100, 48_000),
  (48_000, 44_100),
  (96_000, 44_100),
  (8000, 16_000),
  (16_000, 8000),
  (1500, 48_000),
  (48_000, 1500),
  (48_000, 1501),
  (999_983, 1_000_000),
  (1_000_000, 999_983),
  (32_000_000, 1_000_000),
  (1, 32),
  (3, 2),
]

// Resamples a full-scale tone, whose `pitch` is a fraction of the lower rate. Returns each sample
// that's away from the ends, and the true tone at that moment, as fractions of full scale.
fn play_tone(from: wav.Rate, to: audio.Rate, pitch: F64) -> List<(F64, F64)> {
  lower = min(from, to)
  speed = tau * pitch * F64(lower)
  tone = List.filled_by(150 * from / lower, at => (speed * F64(at) / F64(from) + 1.0).sin())
  samples = resample(floats(tone), from, to)
  margin = (33 * to).ceil_div(lower)
  List.filled_by(samples.size - 2 * margin, at => {
    (F64(samples[margin + at]) / 32_768.0, (speed * F64(margin + at) / F64(to) + 1.0).sin())
  })
}

// This is 80 dB below full scale. README.md allows 70, and 0.1 dB in the level besides.
const faint = 0.0001

fn is_tone_at(level: F64, played: [(F64, F64)]) -> Bool {
  played.size > 80 and played.all(((got, tone)) => (got - level * tone).abs() < faint)
}

test "a tone below 40% of the lower rate keeps its level, pitch and time, and nothing is added" {
  (from, to) = each(rate_pairs)
  for percent in [0, 1, 13, 25, 33, 39, 40] {
    expect is_tone_at(1.0, play_tone(from, to, F64(percent) / 100.0))
  }
}

test "a tone that's too high for the new rate doesn't alias" {
  (from, to) = each(rate_pairs.filter(((higher, lower)) => higher > lower))
  span = 0.5 * F64(from) / F64(to) - 0.5
  for share in [0.0, 0.0003, 0.001, 0.003, 0.01, 0.03, 0.1, 0.37, 0.8, 1.0] {
    expect is_tone_at(0.0, play_tone(from, to, 0.5 + share * span))
  }
}

test "a tone between 40% and 50% of the lower rate may be weakened, but nothing is added" {
  (from, to) = each(rate_pairs)
  for pitch in [0.43, 0.46, 0.49] {
    played = play_tone(from, to, pitch)
    best_fit = played.sum(((got, tone)) => got * tone) / played.sum(((_, tone)) => tone * tone)
    expect is_tone_at(best_fit, played)
  }
}

test "the length is scaled and rounded up, and the audio is the same in pieces of any size" (
  stored: List<u8>,
  sizes: [u8; 3],
) {
  set_time_limit(120s)
  (from, to) = each((2, 5), (160, 147), (31, 1))
  (stored_channels, channels) = each((1, 2), (2, 2), (2, 1))
  layout = Layout { encoding: :int8, rate: from, channels: stored_channels }
  whole = convert(stored, layout, Format { rate: to, channels })
  expect whole.size == (stored.size / stored_channels * to + from - 1) / from * channels
  pieces: List<Size> = sizes.map(size => Int(size) + 1)
  expect convert(stored, layout, Format { rate: to, channels }, pieces) == whole
}

test "each channel is resampled by itself" {
  left = List.filled_by(100, at => F64(at % 7) / 8.0)
  layout = Layout { encoding: :float32, rate: 3, channels: 2 }
  both =
    convert(floats(left.flat_map(each => [each, 0.0])), layout, Format { rate: 5, channels: 2 })
  expect both == resample(floats(left), 3, 5).flat_map(each => [each, 0])
}

test "rates may be up to 32 times apart" {
  expect resample([], 3200, 100).is_empty() and resample([], 100, 3200).is_empty()
  expect resample([], 3201, 100) fails Mismatch { .. }
  expect resample([], 100, 3201) fails Mismatch { .. }
}
