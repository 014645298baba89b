#!/bin/sh
# The patches in examples/, and the largest patches.
set -eu
. "$(dirname "$0")/common.sh"

# example EXIT_CODE NAME [OPTION...]: runs it where it is, which isn't in a temporary folder.
example() {
  expected=$1
  file="$(dirname "$0")/../examples/$2.patch"
  shift 2
  status=0
  env "$mark" "$PROGRAM" render "$file" -o out "$@" 2> log || status=$?
  [ "$status" = "$expected" ] || die "exit code $status, and not $expected, for $file"
  nothing_is_left
}

# All these renders run at once, so that each has different timing.
for name in echo round; do
  example 0 $name --buffer 8M
  says_nothing
  jobs=
  for buffer in 33 1K 5001 64K; do
    "$PROGRAM" render "$file" -o "out.$buffer" --buffer $buffer 2> "log.$buffer" &
    jobs="$jobs $!"
  done
  for job in $jobs; do wait "$job" || die "$name failed: $(cat log.*)"; done
  for each in out.*; do cmp out "$each"; done
done

# An echo over a folder of recordings, as in README.md. Each is three seconds, and keeps its format.
mkdir recordings echoed
seq 200000 | head -c 864000 | wav 24 48000 2 > 'recordings/first one.wav'
seq 200000 | head -c 24000 | wav 8 8000 1 > recordings/second.wav
for file in recordings/*.wav; do
  "$PROGRAM" render "$(dirname "$0")/../examples/take.patch" --in dry="$file" -o "echoed/${file##*/}"
done
python3 - <<'END'
import wave
for name, rate, channels in ("first one", 48000, 2), ("second", 8000, 1):
    echo = wave.open(f"echoed/{name}.wav")
    assert (echo.getframerate(), echo.getnchannels()) == (rate, channels)
    assert 3.5 < echo.getnframes() / rate < 8, echo.getnframes() / rate
END

example 0 round
says "deadlock on a full buffer, so tune -> late now holds"
example 3 starved
says "starved loop: wet -> back -> wet"
example 4 runaway
says "reached the ceiling of 256.0 MiB, and endless -> twice is still full"

# A hundred filters in a row, with a deadlock at the far end.
seq 500000 > numbers
{
  echo "f0 = cat numbers"
  for i in $(seq 100); do echo "f$i(f$((i - 1))) = cat"; done
  echo "twice(f100) = cat {f100} {f100}"
  echo "output twice"
} > long
render 0 < long
cat numbers numbers | cmp - out
if grep -vF -e "f100 -> twice" -e "still waiting" log; then die "another buffer grew"; fi
