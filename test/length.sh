#!/bin/sh
# The longest length applies to each signal on a loop, as far as the render needs it.
set -eu
. "$(dirname "$0")/common.sh"

# The last filter writes nothing until its input has ended, which it never does.
printf good > out
render 4 --max-length 10s <<'END'
dry = @pluck 200ms A3 C4 E4
wet(dry, back) = @mix {dry} {back}
back(wet) = @gain 0.5
last(wet) = wc -c
prime back 300ms
output last
END
says "back is longer than 10s"
says "A loop goes on forever unless a filter such as @tail ends it. To allow more, set --max-length."
renders good

render 4 <<'END'
rate 100
ring(ring) = cat
copy(ring) = cat
count(copy) = wc -c
prime ring 1m
output count
END
says "ring is longer than 1h"
renders good

# The loop has time to get far ahead of a reader that needs only its start.
for buffer in 1 64K 8M; do
  render 0 --max-length 1000f --buffer $buffer <<'END'
ring(ring) = cat
start(ring) = sh -c 'sleep 0.5; head -c 2000'
prime ring 100f
output start
END
  head -c 2000 /dev/zero | cmp - out
done

# This signal has four frames, with its priming.
cat > four <<'END'
loop(loop) = perl -e 'for (1..3) { sysread STDIN, $_, 2; tr/\0a-y/a-z/; syswrite STDOUT, $_ }'
count(loop) = wc -c
prime loop 1f
output count
END
for buffer in 1 64K; do
  render 0 --max-length 4f --buffer $buffer < four
  echo 8 | cmp - out
  render 4 --max-length 3f --buffer $buffer < four
  says "loop is longer than 3f"
  echo 8 | cmp - out
done

# A signal that's neither on a loop nor the render may be of any length.
render 0 --max-length 1s <<'END'
note = @pluck 3s A3
count(note) = wc -c
output count
END
echo 264600 | cmp - out

# The render itself may not, with or without a loop.
render 4 --max-length 1s <<'END'
note = @pluck 3s A3
output note
END
says "the render is longer than 1s"

# The loop may be cut off while it's still busy, or before it has written anything.
for line in "ring(ring) = sh -c 'printf 123456; sleep 600'" "ring(ring) = sleep 600
prime ring 3f"; do
  printf '%s\nlast(ring) = wc -c\noutput last\n' "$line" > busy
  render 4 --max-length 2f < busy
  says "ring is longer than 2f"
done

# The render needs the start of a mix, and then all of a long signal that the mix reads too. Once the
# mix has run out of its loop, that signal mustn't pile up in front of it.
for buffer in 1K 64K; do
  render 0 --max-length 1000f --buffer $buffer --ceiling 1M <<'END'
ring(ring) = cat
long = head -c 5000000 /dev/zero
both(ring, long) = @mix {ring} {long}
last(both, long) = sh -c 'sleep 0.3; head -c 2000 {both} | wc -c; wc -c < {long}'
prime ring 100f
output last
END
  printf '2000\n5000000\n' | cmp - out
  if grep -F "long -> both" log; then die "that buffer should have been dropped, and not grown"; fi
done

# A watchdog wakes the mix after its other input has been dropped, and it goes on to read that.
render 4 --max-length 1000f <<'END'
ring(ring) = cat
long = head -c 5000000 /dev/zero
both(ring, long) = sh -c 'timeout 1 cat {ring}; cat {long}'
last(both, long) = sh -c 'wc -c < {long}; sleep 2; wc -c < {both}'
prime ring 100f
output last
END
says "ring is longer than 1000f"

# This echo's render has 101 frames. Its primed signal has two more, which the render doesn't need.
printf ab > click
cat > echo <<'END'
dry = cat click
wet(dry, back) = @mix {dry} {back}
heard(dry, wet) = @tail {dry} {wet} --limit 100f
back(heard) = @gain 2
prime back 2f
output heard
END
for buffer in 1 7 64K; do
  render 0 --max-length 101f --buffer $buffer < echo
  [ "$(wc -c < out)" = 202 ] || die "the render should have 101 frames"
  render 4 --max-length 100f --buffer $buffer < echo
  says "longer than 100f"
done

# With recordings, a loop gets an hour more than the longest. This one lasts 4096 seconds.
head -c 4096 /dev/zero | tr '\0' p | wav 8 1 1 > night.wav
cat > echo <<'END'
input dry night.wav
wet(dry, back) = @mix {dry} {back}
heard(dry, wet) = @tail {dry} {wet} --hold 2s
back(heard) = @gain 0.5
prime back 1s
output heard
END
render 0 < echo
md5sum < out | grep -q a539d826075eea49e18130390fff3326 || die "the echo is wrong"
render 4 --max-length 1h < echo
says "is longer than 1h"
if grep recording log; then die "a given length has nothing added"; fi

# The longest has fewer frames, and becomes 8192 of the patch's. Its priming doesn't count.
head -c 5000 /dev/zero | wav 8 2 1 > evening.wav
# needs_of_loop EXIT_CODE FRAMES
needs_of_loop() {
  render "$1" <<END
input a evening.wav
input b night.wav
prime b 10s
ring(ring) = cat
prime ring 1m
count(a, b, ring) = sh -c 'head -c $(($2 * 2)) | wc -c; : {a} {b}'
output count
END
}
needs_of_loop 0 $((7200 + 8192))
needs_of_loop 4 $((7200 + 8192 + 1))
says "ring is longer than 1h plus the longest recording"

# Without a loop there's still no limit.
printf 'input a night.wav\nthrice(a) = cat {a} {a} {a}\noutput thrice\n' | render 0
