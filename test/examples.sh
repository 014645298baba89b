#!/bin/sh
# The patches in examples/, and the largest patches.
set -eu
. "$(dirname "$0")/common.sh"
examples="$tests/../examples"

# All these renders run at once, so that each has different timing.
for name in echo round; do
  file="$examples/$name.patch"
  render_file 0 "$file" --buffer 8M
  says_nothing
  jobs=
  for buffer in 33 1K 5001 64K; do
    "$PROGRAM" render "$file" -o "out.$buffer" --buffer $buffer 2> "log.$buffer" &
    jobs="$jobs $!"
  done
  for job in $jobs; do wait "$job" || die "$name failed: $(cat log.*)"; done
  for each in out.*; do cmp out "$each"; done
done

# An echo over a folder of recordings, as in README.md. Each is three seconds, and keeps its format.
mkdir recordings echoed
seq 200000 | head -c 864000 | wav 24 48000 2 > 'recordings/first one.wav'
seq 200000 | head -c 24000 | wav 8 8000 1 > recordings/second.wav
for file in recordings/*.wav; do
  "$PROGRAM" render "$examples/take.patch" --in dry="$file" -o "echoed/${file##*/}"
done
python3 - <<'END'
import wave
for name, rate, channels in ("first one", 48000, 2), ("second", 8000, 1):
    echo = wave.open(f"echoed/{name}.wav")
    assert (echo.getframerate(), echo.getnchannels()) == (rate, channels)
    assert 3.5 < echo.getnframes() / rate < 8, echo.getnframes() / rate
END

render_file 0 "$examples/round.patch"
says "deadlock on a full buffer, so tune -> late now holds"
render_file 3 "$examples/starved.patch"
says "starved loop: wet -> back -> wet"
render_file 4 "$examples/runaway.patch"
says "reached the ceiling of 256.0 MiB, and endless -> twice is still full"

# A hundred filters in a row, with a deadlock at the far end.
seq 500000 > numbers
{
  echo "f0 = cat numbers"
  for i in $(seq 100); do echo "f$i(f$((i - 1))) = cat"; done
  echo "twice(f100) = cat {f100} {f100}"
  echo "output twice"
} > long
render 0 < long
cat numbers numbers | cmp - out
if grep -vF -e "f100 -> twice" -e "still waiting" log; then die "another buffer grew"; fi
