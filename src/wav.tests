import ./wav_files { chunk, extensible, plain, riff, simple }

fn header_of(file: [u8]) -> Header {
  read_header(file.size, (at, count) => copy file[at..at + count])
}

fn flaw_in(file: [u8]) -> Text {
  _ = header_of(file) catch e { return e.message }
  "none"
}

fn with_format(body: [u8]) -> List<u8> { riff([chunk("fmt ", body), chunk("data", [])]) }

test "reads each encoding, from a plain or an extensible header" {
  (tag, bits, encoding) = each(
    (1, 8, Encoding.int8),
    (1, 16, Encoding.int16),
    (1, 24, Encoding.int24),
    (1, 32, Encoding.int32),
    (3, 32, Encoding.float32),
  )

  usual = plain(tag, bits, 96_000, 3)
  body = each(usual, usual + [0, 0], extensible(tag, bits, 96_000, 3))
  expect header_of(with_format(body)).layout == Layout { encoding, rate: 96_000, channels: 3 }
}

test "finds just the audio, among any other chunks" (
  others: [List<List<u8>>; 3],
  audio: List<u8>,
  is_format_last: Bool,
) {
  [before, between, after] =
    others.map(bodies => bodies.flat_map(body => chunk("LIST", body))) else panic("there are three")
  (format, samples) = (chunk("fmt ", plain(1, 8, 8000, 1)), chunk("data", audio))
  (first, second) = if is_format_last { (samples, format) } else { (format, samples) }
  file = riff([before, first, between, second, after])
  header = header_of(file)
  expect file[header.start..header.start + header.frames] == audio
}

test "a file that can't be played is refused, with the reason" {
  good = simple(8000, 2, "abcdefgh")
  expect flaw_in(good) == "none"
  expect flaw_in(each([], good[..11], concat(["RF64", good[4..]]), chunk("RIFF", "AVI ")))
    == "it isn't a WAV file"
  expect flaw_in(riff([chunk("data", "ab")])) == "it has no format chunk"
  expect flaw_in(good[..43]) == "it has no audio chunk"
  expect flaw_in(good[..48]) == "it has 4 bytes of audio, and its header says 8"
  expect flaw_in(simple(8000, 2, "abcdef")) == "its audio ends inside a frame"
}

test "other kinds of sample are refused" {
  ambisonic = extensible(1, 16, 8000, 4)[..28] + List.filled(12, u8(7))
  (tag, bits) = each((1, 12), (1, 64), (2, 4), (3, 16), (3, 64), (6, 8), (7, 8))
  for body in [plain(tag, bits, 8000, 2), extensible(tag, bits, 8000, 2), ambisonic] {
    expect flaw_in(with_format(body)).starts_with("its samples aren't 8, 16, 24 or 32-bit")
  }
}

test "a format that's short or makes no sense is refused" {
  var wide_frames = plain(1, 24, 8000, 1)
  wide_frames[12] = 4
  short = [copy plain(1, 16, 8000, 1)[..15], copy extensible(1, 16, 8000, 1)[..39]]
  for body in [short[0], short[1], plain(1, 16, 0, 1), plain(1, 16, 8000, 0), wide_frames] {
    expect flaw_in(with_format(body)) == "its format chunk is damaged"
  }
}

test "a damaged file is refused, or its audio is inside it" (changes: List<(u8, u8)>, cut: u8) {
  var file =
    riff([chunk("bext", "odd"), chunk("fmt ", extensible(1, 24, 8000, 1)), chunk("data", "abcdef")])
  for (at, byte) in changes.first_items(3) { file[Int(at) % file.size] = byte }
  file.truncate(cut)
  header = header_of(file) catch _ { return }
  expect header.start + header.frames * header.layout.frame_bytes() <= file.size
}

// A recorder that loses power never goes back to fill in the sizes.
test "a header that says no audio is refused if there's audio after it" {
  file = simple(4096, 1, "") + List.filled(16, u8(0)) + "abababab".bytes
  expect flaw_in(file) == "its header says that it has no audio, but there's more in the file"
  expect flaw_in(simple(4096, 1, "") + chunk("LIST", "INFO")) == "none"
}

// The recording is silence, so it needn't be held in memory.
test "a recording of any length is played whole, or else refused" (length: u32, is_finished: Bool) {
  bytes = each(0, 1, 7, 8, Int(length), 0xffff_ffff) + (each(0..3) << 32)
  var start = riff([chunk("fmt ", plain(1, 8, 8000, 1))]) + "data".bytes
  start.put_le32(if is_finished { u32.wrap(bytes) } else { 0 })
  header = read_header(start.size + bytes, (at, count) => {
    List.filled_by(count, offset => start.get(at + offset) else 0)
  }) catch _ {
    expect bytes >= 1 << 32 or (bytes > 0 and not is_finished)
    return
  }

  expect header.frames == bytes
}

test "empty audio is believed just when all that follows it is whole chunks" (
  others: List<([u8; 4], List<u8>)>,
  is_format_last: Bool,
) {
  format = chunk("fmt ", plain(1, 8, 8000, 1))
  var file = riff([if is_format_last { [] } else { format }, chunk("data", [])])
  var starts = List<Size>(), ends = List<Size>()
  if is_format_last { file.extend(format) }
  for (name, body) in others.first_items(3) {
    starts.push(file.size)
    ends.push(file.size + 8 + body.size)
    file.extend(chunk(name.map(byte => ' ' + byte % 95).utf8_lossy(), body))
  }

  // It may stop between chunks, or just before one's padding.
  for size in (starts.first() else file.size)..=file.size {
    is_whole = size == file.size or starts.has(size) or ends.has(size)
    expect (flaw_in(file[..size]) == "none") == is_whole
  }

  for start in starts {
    for at in start..start + 4 {
      for byte in [u8(0), 0x1f, 0x7f, 0xff] {
        var misnamed = copy file
        misnamed[at] = byte
        expect flaw_in(misnamed) != "none"
      }
    }
  }
}

test "any other header is believed, whatever follows its audio" (rest: List<u8>) {
  expect header_of(simple(8000, 1, "ab") + rest).frames == 1
}

test "a render's header is the plain one for its format" (format: Format, frames: u8) {
  samples = List.filled(Int(frames) * format.frame_bytes(), u8(1))
  expect header_for(format, u32(samples.size)) + samples
    == simple(format.rate, format.channels, samples)
}

test "the largest render just fills its header's first length" {
  header = header_for(Format { rate: 1_000_000, channels: 1024 }, max_audio_bytes)
  expect header.size == 44 and header.load_le32(4) == 0xffff_ffff
}
