// Changes the rate of audio, with a windowed sinc that's centered on each new frame's moment. A new
// frame depends only on its number and the old frames around it.
import math { pi }
import ./wav { Rate }

// The filter passes what's below 40% of the lower rate, and weakens what's above 50% by over 90 dB.
// `half_width` is in frames at that rate.
const cutoff = 0.45
const half_width = 32
const kaiser_beta = 9.5

// The weights are worked out this often in each frame at the lower rate. A straight line between
// two is then within 100 dB of the truth, and the table's size doesn't depend on the rates.
const steps_per_frame = 512

// The sums are kept in this many parts, so that they can be added side by side.
const lanes = 8

pub type Resampler {
  from: Rate,
  to: Rate,
  // How many old frames count on each side of a new one.
  reach: Size,
  // The weights of those frames, at even steps from one old frame to the next, including both.
  rows: List<List<F64>>,
}

pub fn Resampler.new(from: Rate, to: Rate) -> Resampler {
  lower = min(from, to)
  reach = (half_width * from).ceil_div(lower).round_up(lanes / 2)
  steps = (steps_per_frame * lower).ceil_div(from)
  rows = List.filled_by(steps + 1, step => {
    moment = F64(reach - 1) + F64(step) / F64(steps)
    row = List.filled_by(2 * reach, at => weight((F64(at) - moment) * F64(lower) / F64(from)))
    total = row.sum()
    row.map(each => each / total)
  })

  Resampler { from, to, reach, rows }
}

// `distance` is in frames at the lower rate.
fn weight(distance: F64) -> F64 {
  edge = distance / F64(half_width)
  if edge.abs() >= 1.0 { return 0.0 }
  angle = 2.0 * pi * cutoff * distance
  sinc = if angle == 0.0 { 1.0 } else { angle.sin() / angle }
  sinc * bessel_i0(kaiser_beta * (1.0 - edge * edge).sqrt())
}

// Thirty terms give full precision up to `kaiser_beta`.
fn bessel_i0(x: F64) -> F64 {
  var sum = 1.0, term = 1.0
  for k in 1..30 {
    term *= x * x / F64(4 * k * k)
    sum += term
  }

  sum
}

// The old frames that the new ones in `first..end` depend on. They may reach past either end of the
// audio.
pub fn Resampler.window(self, first: Size, end: Size) -> (Int, Int) {
  (first * @from / @to + 1 - @reach, (end - 1) * @from / @to + 1 + @reach)
}

// Returns the new frames in `first..end`, given each track's old frames in their `window`.
pub simd fn Resampler.apply(self, tracks: [List<F64>], first: Size, end: Size) -> List<List<F64>> {
  var resampled = List.filled(tracks.size, List.filled(end - first, 0.0))
  var weights = List.filled(2 * @reach, 0.0)
  origin = first * @from / @to
  for frame in first..end {
    // A moment is counted in whole numbers, so that no error gathers in a long recording.
    (whole, part) = (frame * @from / @to, frame * @from % @to * (@rows.size - 1))
    blend(@rows[part / @to], @rows[part / @to + 1], F64(part % @to) / F64(@to), edit weights)
    for at, track in tracks {
      resampled[at][frame - first] = dot(track[whole - origin..][..weights.size], weights)
    }
  }

  resampled
}

inline fn blend(before: [F64], after: [F64], share: F64, edit into: [F64]) {
  require before.size == into.size, after.size == into.size

  for at in 0..into.size { into[at] = before[at] + (after[at] - before[at]) * share }
}

inline fn dot(levels: [F64], weights: [F64]) -> F64 {
  require levels.size == weights.size, weights.size % lanes == 0

  var sums = [0.0; lanes]
  for group in 0..weights.size / lanes {
    for lane in 0..lanes {
      sums[lane] += levels[group * lanes + lane] * weights[group * lanes + lane]
    }
  }

  sums.sum()
}
