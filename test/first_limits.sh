#!/bin/sh
# How --first goes with the rest: whole renders, the longest length, the ceiling and failures.
set -eu
. "$(dirname "$0")/common.sh"
examples="$tests/../examples"

# It's the whole render's start, through a loop and through a deadlock that needs growth.
for name in echo round; do
  render 0 < "$examples/$name.patch"
  mv out whole
  for frames in 1 32768 32769 150001; do
    for buffer in 1001 8M; do
      render 0 --first ${frames}f --buffer $buffer < "$examples/$name.patch"
      head -c $((frames * 2)) whole | cmp - out
    done
  done
done

# A patch that would reach the ceiling later has an opening, and nothing grows for the rest.
render 0 --first 1s --buffer 128K --ceiling 384K < "$examples/runaway.patch"
head -c 88200 /dev/zero | cmp - out
says_nothing

# Only the shortened render counts against the longest length, on a loop or not.
printf 'tone = yes\noutput tone\n' > source
printf 'rate 100\nring(ring) = cat\nprime ring 7f\noutput ring\n' > drone
for endless in source drone; do
  for buffer in 1 64K; do
    render 0 --first 100f --max-length 100f --buffer $buffer < $endless
    [ "$(wc -c < out)" = 200 ] || die "the render should have 100 frames"
    printf good > out
    render 4 --first 101f --max-length 100f --buffer $buffer < $endless
    says "longer than 100f"
    renders good
  done
done

printf 'blip = printf ab\noutput blip\n' | render 0 --first 1h --max-length 1f
renders ab

# A loop's default hour stays, and a loop that the opening needs all of is still a runaway.
printf 'rate 100\nring(ring) = cat\nprime ring 1m\noutput ring\n' > drone
render 4 --first 2h < drone
says "To allow more, set --max-length"
render 0 --first 2h --max-length 2h < drone
head -c 1440000 /dev/zero | cmp - out
render 4 --first 1f <<'END'
rate 100
ring(ring) = cat
count(ring) = wc -c
prime ring 1m
output count
END
says "ring is longer than 1h"

# A failure just after the last frame counts, as it does in any render.
printf good > out
render 1 --first 1f <<'END'
bad = sh -c 'printf abcd; sleep 0.1; exit 5'
output bad
END
says "bad failed with exit code 5"
printf 'bad = false\nprime bad 1s\noutput bad\n' | render 1 --first 1f
renders good

# Filters that are still going get no false end and no SIGPIPE, and none is left behind.
render 0 --first 2f <<'END'
a = sh -c 'trap "" TERM; (setsid sleep 600 &); yes; exit 5'
b(a) = sh -c 'cat {a}; exit 6'
output b
END
printf 'y\ny\n' | cmp - out

# The opening of the longest recording, without converting the rest.
wav_header 8 48000 1 4000000000 > voice.wav
truncate -s 4000000044 voice.wav
printf 'rate 44100\ninput voice voice.wav\nsame(voice) = cat\noutput same\n' | render 0 --first 5s
[ "$(wc -c < out)" = 441000 ] || die "the render should last five seconds"
