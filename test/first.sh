#!/bin/sh
# With --first, the render is just the start of its signal.
set -eu
. "$(dirname "$0")/common.sh"

# An endless source.
printf 'tone = yes abc\noutput tone\n' | render 0 --first 3f
printf 'abc\nab' | cmp - out
says_nothing

# An endless loop, whose priming counts.
cat > drone <<'END'
channels 2
hit = printf abcd
ring(hit, ring) = cat {hit} {ring}
prime ring 1f
output ring
END
for buffer in 1 7 64K; do
  render 0 --first 5f --buffer $buffer < drone
  printf '\0\0\0\0abcd\0\0\0\0abcd\0\0\0\0' | cmp - out
done

# The render may be nothing but priming.
printf 'late = printf ab\nprime late 1s\noutput late\n' | render 0 --first 2f
holds 0 0

# The length is in the recording's format, and the header says what the file holds.
seq -w 0 1023 | tr -d '\n' > frames
wav 16 2048 2 < frames > voice.wav
printf 'input dry\nsame(dry) = @gain 1\noutput same\n' > gain.patch
printf 'input dry\noutput dry\n' > bare.patch
for patch in gain.patch bare.patch; do
  "$PROGRAM" render $patch -o opening.wav --first 250ms --in dry=voice.wav --buffer 101
  head -c 2048 frames | wav 16 2048 2 | cmp - opening.wav
  "$PROGRAM" render $patch -o opening.wav --first 1m --in dry=voice.wav
  cmp voice.wav opening.wav
done

# A signal that ends sooner isn't padded.
for length in 10s 4f 3f; do
  printf 'blip = printf abcdef\noutput blip\n' | render 0 --first $length
  renders abcdef
done

# It waits neither for more nor for the end. The sleep outlasts the time that `render` allows.
render 0 --first 4f <<'END'
voice = sh -c 'printf abcdefgh; exec sleep 600'
output voice
END
renders abcdefgh

# This loop starves after two frames.
cat > early <<'END'
ring(ring) = sh -c 'printf ab; cat > /dev/null'
prime ring 1f
output ring
END
render 0 --first 2f < early
printf '\0\0ab' | cmp - out
printf good > out
render 3 --first 3f < early
says "starved loop: ring -> ring"
renders good

printf 'rate 100\nblip = touch started\noutput blip\n' | render 2 --first 1ms
[ ! -e started ] || die "a filter was started"
renders good
