// Every connection carries the same kind of audio: signed 16-bit little-endian samples, with the
// channels interleaved. A frame is one sample for each channel.
import time

pub const sample_bytes = 2

// Together these fit the fields of a WAV header.
pub type Rate = Int where 1 <= it <= 1_000_000
pub type Channels = Int where 1 <= it <= 1024

pub fn parse_rate(text: Str) -> Rate? { Rate.of(try text.to_int()) }
pub fn parse_channels(text: Str) -> Channels? { Channels.of(try text.to_int()) }

pub data Format { rate: Rate = 44_100, channels: Channels = 1 }

pub fn Format.frame_bytes(self) -> Size { @channels * sample_bytes }

// Returns the size in bytes of a length such as 250ms, 1.5s or 64f, which is 64 frames. A time is
// rounded to the nearest frame. Returns none for anything else, or if the size is out of range.
pub fn Format.parse_length(self, text: Str) -> Size? {
  frames = if text.strip_suffix("f") is some(digits) {
    try Size.of(try digits.parse_digits(10))
  } else {
    micros = try Size.of((try time.parse_duration(text)).micros())
    try micros.mul_div(@rate, 1_000_000, :half_even)
  }

  Size.of(try frames.checked_mul(@frame_bytes()))
}

pub fn not_a_length(text: Str) -> Text { "{text} isn't a length such as 250ms, 1.5s or 64f" }

pub fn decode(bytes: [u8]) -> List<i16> {
  List.filled_by(
    bytes.size / sample_bytes,
    at => i16.wrap(Int(bytes[2 * at]) + Int(bytes[2 * at + 1]) * 256),
  )
}

pub fn encode(samples: [i16]) -> List<u8> {
  var bytes = List<u8>()
  bytes.reserve(samples.size * sample_bytes)
  for sample in samples { bytes.put_le16(u16.wrap(sample)) }
  bytes
}

expect encode([1, -2]) == [1, 0, 0xfe, 0xff]

test "samples read back as they were written" (samples: List<i16>) {
  expect decode(encode(samples)) == samples
}

expect Format {}.parse_length("1s") == 88_200
expect Format { rate: 8000, channels: 2 }.parse_length("250ms") == 8000
expect Format { rate: 8000, channels: 2 }.parse_length("3f") == 12
expect Format { rate: 1000 }.parse_length("1.6ms") == 4

test "a length that's negative, huge or has no unit is refused" {
  text = each("", "f", "5", "-1s", "-1f", "1.5f", "99999999999999999f", "2000y")
  expect Format { rate: 1_000_000, channels: 1024 }.parse_length(text) is none
}
