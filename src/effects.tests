test "gain and mixing clip, and feedback dies away" {
  var samples: List<i16> = [1, -1, 30_000, -30_000]
  amplify(edit samples, 0.99)
  expect samples == [0, 0, 29_700, -29_700]
  expect mix([samples, samples, [5, -5, 0, 0, 9]], 4) == [5, -5, 32_767, -32_768]
  amplify(edit samples, -2.0)
  expect samples == [0, 0, -32_768, 32_767]
}

test "a lowpass keeps its channels apart, however the audio is cut" (frames: List<i16>, cut: u8) {
  format = Format { channels: 2 }
  var whole = List<i16>()
  for left in frames { whole.extend([left, 0]) }
  var pieces = copy whole, once = Lowpass(format, 2000.0), twice = Lowpass(format, 2000.0)
  middle = 2 * min(Int(cut), frames.size)
  once.apply(edit whole)
  twice.apply(edit pieces[..middle])
  twice.apply(edit pieces[middle..])
  expect pieces == whole and whole.chunks(2).all(frame => frame[1] == 0)
}

test "a lowpass passes a steady level and muffles a fast one" {
  var steady = List.filled(500, i16(1000))
  var fast = List.filled_by(500, at => i16(if at % 2 == 0 { 1000 } else { -1000 }))
  var first = Lowpass(Format {}, 500.0), second = Lowpass(Format {}, 500.0)
  first.apply(edit steady)
  second.apply(edit fast)
  expect steady[499] >= 999 and Int(fast[499]).abs() < 50
}

test "notes have their usual pitches" {
  expect ["A4", "A2", "C4", "C#4", "Db4"].map(note => (note_hz(note) else 0.0).to_fixed(1))
    == ["440.0", "110.0", "261.6", "277.2", "277.2"]
  expect note_hz(each("", "A", "H4", ".4", "a4", "A#", "A44", "Ax4")) is none
}

test "a plucked note starts and ends near silence" {
  note = Pluck { hz: 440.0, frames: 4410 }
  levels = List.filled_by(4410, frame => Int(note.sample_at(frame, 44_100)).abs())
  expect levels[0] == 0 and levels[4409] < 50 and levels.any(level => level > 9000)
}

fn wound_down(take samples: List<i16>, hold: Size, limit: Size) -> List<i16> {
  var tail = Tail(Format {}, hold, limit)
  tail.apply(edit samples)
  samples
}

test "a tail ends after an unbroken quiet stretch, or fades out at its limit" {
  expect wound_down([0, 0, 9, 8, -8, 0, 500], hold: 3, limit: 100) == [0, 0, 9, 8, -8, 0]
  expect wound_down(List.filled(9, 100), hold: 3, limit: 8) == [100, 100, 100, 100, 75, 50, 25, 0]
  expect wound_down([100], hold: 3, limit: 0).is_empty()
}

test "a tail ends at the same frame however the audio is cut" (
  frames: List<(i16, i16)>,
  cut: u8,
  hold: u8,
  limit: u8,
) {
  var whole = List<i16>()
  for (left, right) in frames { whole.extend([left, right]) }
  var start = copy whole, once = Tail(Format { channels: 2 }, hold, limit), twice = copy once
  var rest = start.split_off(2 * min(Int(cut), frames.size))
  once.apply(edit whole)
  twice.apply(edit start)
  twice.apply(edit rest)
  expect start + rest == whole and whole.size <= 2 * Int(limit)
}
