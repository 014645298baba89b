// The demonstration filters, which a patch runs as @NAME. Each writes what it can as soon as it has
// a whole frame, so it works in a loop with any amount of priming.
import cli
import io
import ./audio { Format }
import ./effects
import ./failure { mistake }

pub type Demo =
  // play each note, such as A3 or F#4, for LENGTH. A . is a rest
  | pluck(length: Text, notes: Notes)
  | gain(factor: F64)    // multiply standard input by FACTOR
  | lowpass(hz: Hertz)   // dull what's above HZ in standard input
  | delay(length: Text)  // write LENGTH of silence, and then standard input
  | mix(files: Files)    // add the files together, until they have all ended
  // copy SIGNAL, and wind it down once KEY has ended
  | tail(key: cli.File, signal: cli.File, TailLengths)

pub data TailLengths {
  hold: Text = "1s",    // stop when it has been quiet for this long
  limit: Text = "30s",  // or else fade out, and stop this long after KEY
}

pub Demo is cli.Cli
pub TailLengths is cli.Cli { hold as "--hold LENGTH", limit as "--limit LENGTH" }

type Notes = List<Text> where it.size > 0
type Files = List<cli.File> where it.size > 0
type Hertz = F64 where it > 0.0, "has to be above 0"

const frames_at_once = 4096

pub fn run(demo: Demo) {
  format = format_from_environment()
  match demo {
    :pluck(length, notes) => pluck(format, frames_in(format, length), notes)
    :gain(factor) => transform(format, (edit samples) => effects.amplify(edit samples, factor))
    :lowpass(hz) => {
      var lowpass = effects.Lowpass(format, hz)
      transform(format, (edit samples) => lowpass.apply(edit samples))
    }
    :delay(length) => {
      generate(format, frames_in(format, length), _ => 0)
      transform(format, (edit _) => {})
    }
    :mix(files) => mix(files.map(file => Input.open(file, format)))
    :tail(key, signal, lengths) =>
      wind_down(Input.open(key, format), Input.open(signal, format), lengths)
  }
}

// The runner sets these for every filter.
fn format_from_environment() -> Format {
  var format = Format {}
  if Env.get("PATCH_RATE") is some(text) {
    format.rate = audio.parse_rate(text) else fail mistake("PATCH_RATE isn't a rate")
  }

  if Env.get("PATCH_CHANNELS") is some(text) {
    format.channels = audio.parse_channels(text) else fail mistake("PATCH_CHANNELS isn't a count")
  }

  format
}

fn frames_in(format: Format, length: Str) -> Size {
  bytes = format.parse_length(length) else fail mistake(audio.not_a_length(length))
  bytes / format.frame_bytes()
}

type Input { reader: io.Reader, format: Format }

fn Input.open(file: cli.File, format: Format) -> Input {
  Input { reader: io.reader(file.path()), format }
}

// Waits for a frame, and returns how many have arrived. That's 0 only at the end.
fn Input.wait(edit self) -> Size {
  bytes = @reader.fill(@format.frame_bytes())
  if 0 < bytes < @format.frame_bytes() {
    fail failure.broken("the audio ends in the middle of a frame")
  }

  bytes / @format.frame_bytes()
}

fn Input.take_frames(edit self, frames: Size) -> List<i16> {
  bytes = frames * @format.frame_bytes()
  samples = audio.decode(@reader.buffered()[..bytes])
  @reader.skip(bytes)
  samples
}

// This is a plain blocking write, so that /proc shows exactly which pipe the filter is waiting for.
fn write(samples: [i16]) { io.with_stdout(add => add(audio.encode(samples))) }

// Writes the same sample to every channel.
fn generate(format: Format, frames: Size, sample_at: fn(Size) -> i16) {
  for first in 0..frames by frames_at_once {
    var samples = List<i16>()
    for frame in first..min(first + frames_at_once, frames) {
      samples.grow_by(format.channels, sample_at(frame))
    }

    write(samples)
  }
}

fn transform(format: Format, change: fn(edit [i16])) {
  var input = Input { reader: io.stdin(), format }
  loop {
    frames = input.wait()
    if frames == 0 { return }
    var samples = input.take_frames(frames)
    change(edit samples)
    write(samples)
  }
}

fn pluck(format: Format, frames: Size, notes: [Text]) {
  for note in notes {
    if note == "." {
      generate(format, frames, _ => 0)
    } else {
      hz = effects.note_hz(note) else fail mistake("{note} isn't a note such as A3, F#4 or Bb2")
      generate(format, frames, frame => effects.Pluck { hz, frames }.sample_at(frame, format.rate))
    }
  }
}

fn mix(take inputs: List<Input>) {
  loop {
    var frames: Size? = none
    for at in reverse 0..inputs.size {
      ready = inputs[at].wait()
      if ready == 0 { _ = inputs.remove(at) } else { frames = min(frames else ready, ready) }
    }

    count = frames else return
    var parts = List<List<i16>>()
    for edit input in inputs { parts.push(input.take_frames(count)) }
    write(effects.mix(parts, parts[0].size))
  }
}

// The key is read in step with the signal, so the tail starts at the frame where the key ends, and
// not at the moment when we hear of that.
fn wind_down(take key: Input, take signal: Input, lengths: TailLengths) {
  format = signal.format
  var tail = effects.Tail(format, frames_in(format, lengths.hold), frames_in(format, lengths.limit))
  loop {
    keyed = key.wait()
    if keyed == 0 { break }
    frames = min(keyed, signal.wait())
    if frames == 0 { return }
    _ = key.take_frames(frames)
    write(signal.take_frames(frames))
  }

  while not tail.is_over() {
    frames = signal.wait()
    if frames == 0 { return }
    var samples = signal.take_frames(frames)
    tail.apply(edit samples)
    write(samples)
  }
}
