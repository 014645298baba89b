#!/bin/sh
# The demonstration filters, alone and in patches.
set -eu
. "$(dirname "$0")/common.sh"

samples 100 -100 30000 > short
render 0 <<'END'
a = cat short
late(a) = @delay 2f
inverted(late) = @gain -0.5
both(a, inverted) = @mix {a} {inverted} {a}
output both
END
holds 200 -200 32767 50 -15000

render 0 <<'END'
rate 1000
channels 2
a = @pluck 5ms . .
b(a) = sh -c 'echo $PATCH_RATE $PATCH_CHANNELS $(wc -c)'
output b
END
renders "1000 2 40"

render 1 <<'END'
a = printf odd
b(a) = @lowpass 100
output b
END
says "the audio ends in the middle of a frame"

render 1 <<'END'
a = @pluck 1s H9
output a
END
says "H9 isn't a note"

printf good > out
render 1 <<'END'
dry = @pluck 100ms A3
soft(dry) = @gain --help
output soft
END
says "soft failed"
renders good

# A demonstration filter writes audio or fails. That goes for every way of asking for help, and
# wherever the filter is. At the command line, each of those prints the usage.
failed=0
for filter in "" "pluck 1s A3" "gain 2" "lowpass 800" "delay 1f" "mix short" "tail short short"; do
  name=${filter%% *}
  for words in "$name --help" "$name -h" "$filter --help" "help $name"; do
    PATCH_RATE=8000 "$PROGRAM" filter $words > usage
    grep -q "^usage: patchrun filter $name" usage || die "no usage for: $words"
    for ending in "output soft" "last(soft) = cat
output last"; do
      printf good > out
      (
        render 1 <<END
soft = @${words# }
$ending
END
        says "soft failed with exit code 2"
        renders good
      ) || failed=1
    done
  done
done
[ $failed = 0 ]

# After --, it's only a file's name.
cp short ./-h
render 0 <<'END'
a = @mix -- -h
output a
END
cmp out short

# A delay doesn't read until it has written its silence, which here is far more than the pipes after
# it can hold. So its branch has to grow. The render is the same whatever the buffers or timing.
slapback() {
  render 0 --buffer "$1" <<END
dry = @pluck 8s A3 C4 E4 A4
paced(dry) = $2
late(paced) = @delay 25s
dull(late) = @lowpass 800
both(paced, dull) = @mix {paced} {dull}
output both
END
}

slapback 4M cat
says_nothing
mv out roomy
slapback 64K cat
says "deadlock on a full buffer"
cmp out roomy
slapback 101 "sh -c 'dd bs=333 count=999 status=none; sleep 0.2; dd bs=4999 status=none'"
cmp out roomy

render 3 <<'END'
dry = @pluck 1s A3
wet(dry, back) = @mix {dry} {back}
back(wet) = @gain 0.5
output wet
END
says "starved loop: wet -> back -> wet"

# An echo halves each time round. A quiet stretch in the source doesn't end it, and after the source
# has ended it stops once it has been quiet for three frames.
samples 1000 0 0 0 0 0 0 0 0 0 0 0 0 0 0 0 0 0 0 0 0 0 0 0 0 0 0 0 64 > clicks
echoes() {
  render "$1" --buffer "$2" --max-length 1000f <<END
dry = cat clicks
wet(dry, back) = @mix {dry} {back}
heard(dry, wet) = $3
back(heard) = @gain $4
prime back 2f
output heard
END
}

for buffer in 1 64K; do
  echoes 0 $buffer "@tail {dry} {wet} --hold 3f" 0.5
  holds 1000 0 500 0 250 0 125 0 62 0 31 0 15 0 7 0 3 0 1 0 0 0 0 0 0 0 0 0 64 0 32 0 16 0 8 0
done

# A loop that gets louder is faded out, and one that nothing ends is given up.
echoes 0 64K "@tail {dry} {wet} --limit 100f" 2
[ "$(wc -c < out)" = 258 ] || die "the tail should have stopped 100 frames after its key"
cp out before
echoes 4 64K "sh -c 'cat {dry} > /dev/null & cat {wet}'" 0.5
says "back is longer than 1000f, and the render needs more of it"
cmp out before

render 4 <<'END'
rate 100
loop(loop) = cat
prime loop 1m
output loop
END
says "the render is longer than 1h"
