// The arithmetic of the demonstration filters. What comes out never depends on how the audio was
// cut into pieces.
import math { tau }
import ./audio { Format }

// Audio that's too loud is clipped, as it is in studio gear.
fn clip(level: F64) -> i16 { i16(level.to_int_clamped(-32_768, 32_767)) }

// Rounds toward zero, so that feedback at any gain below 1 dies away completely.
pub fn amplify(edit samples: [i16], factor: F64) {
  for edit sample in samples { sample = clip(F64(sample) * factor) }
}

// Returns the sum of the first `count` samples of each input.
pub fn mix(inputs: [List<i16>], count: Size) -> List<i16> {
  List.filled_by(count, at => clip(F64(inputs.sum(samples => Int(samples[at])))))
}

// A one-pole filter, with a level for each channel.
pub type Lowpass { pull: F64, levels: List<F64> }

pub fn Lowpass.new(format: Format, cutoff_hz: F64) -> Lowpass {
  pull = 1.0 - (-tau * cutoff_hz / F64(format.rate)).exp()
  Lowpass { pull, levels: List.filled(format.channels, 0.0) }
}

// `samples` has to hold whole frames.
pub fn Lowpass.apply(edit self, edit samples: [i16]) {
  for at in 0..samples.size {
    edit level = @levels[at % @levels.size]
    level += (F64(samples[at]) - level) * @pull

    // Arithmetic on tiny floats is very slow.
    if level.abs() < 1e-9 { level = 0.0 }
    samples[at] = clip(level)
  }
}

// Returns the frequency of a note such as A4, F#3 or Bb2.
pub fn note_hz(note: Str) -> F64? {
  (letter, shift, digit) = match note.bytes {
    [name, octave] => (name, 0, octave)
    [name, '#', octave] => (name, 1, octave)
    [name, 'b', octave] => (name, -1, octave)
    else => return none
  }

  if not letter.is_letter() { return none }
  semitone = try "C.D.EF.G.A.B".bytes.find(letter)
  above_a4 = (Int(try digit.to_digit(10)) - 4) * 12 + semitone + shift - 9
  440.0 * F64(2).pow(F64(above_a4) / 12.0)
}

// A plucked note that's damped after `frames`. Its overtones die away sooner than it does.
pub data Pluck { hz: F64, frames: Size }

const overtones = 6

pub fn Pluck.sample_at(self, frame: Size, rate: audio.Rate) -> i16 {
  seconds = F64(frame) / F64(rate)
  var level = 0.0
  for overtone in 1..=overtones {
    n = F64(overtone)
    if @hz * n * 2.0 >= F64(rate) { break }
    level += (tau * @hz * n * seconds).sin() * (-5.0 * n * seconds).exp() / n
  }

  // The last 10 ms fade, so that the note doesn't end with a click.
  damping = min(F64(@frames - frame) / F64(rate) / 0.01, 1.0)
  clip(level * damping * 9000.0)
}

// How a loop winds down once the signal that drives it has ended. It stops when it has been quiet
// for `hold` frames, or at `limit` frames, fading out over the second half of those.
pub type Tail {
  channels: audio.Channels,
  hold: Size,
  limit: Size,
  elapsed: Size = 0,
  quiet: Size = 0,
}

// This is about 72 dB below full scale.
const loudest_quiet_sample = 8

pub fn Tail.new(format: Format, hold: Size, limit: Size) -> Tail {
  Tail { channels: format.channels, hold, limit }
}

pub fn Tail.is_over(self) -> Bool { @quiet >= @hold or @elapsed >= @limit }

// Fades whole frames, and drops those that come after the end.
pub fn Tail.apply(edit self, edit samples: List<i16>) {
  for first in 0..samples.size by @channels {
    if @is_over() {
      samples.truncate(first)
      return
    }

    edit frame = samples[first..first + @channels]
    is_quiet = frame.all(sample => Int(sample).abs() <= loudest_quiet_sample)
    @quiet = if is_quiet { @quiet + 1 } else { 0 }
    @elapsed += 1
    amplify(edit frame, min(2.0 * F64(@limit - @elapsed) / F64(@limit), 1.0))
  }
}
