#!/bin/sh
# The demonstration filters, alone and in patches.
set -eu
. "$(dirname "$0")/common.sh"

samples() { perl -e 'print pack "s<*", @ARGV' -- "$@"; }
has_samples() { samples "$@" | cmp - out || die "rendered $(od -An -td2 out), and not $*"; }

samples 100 -100 30000 > short
render 0 <<'END'
a = cat short
late(a) = @delay 2f
inverted(late) = @gain -0.5
both(a, inverted) = @mix {a} {inverted} {a}
output both
END
has_samples 200 -200 32767 50 -15000

render 0 <<'END'
rate 1000
channels 2
a = @pluck 5ms . .
b(a) = sh -c 'echo $PATCH_RATE $PATCH_CHANNELS $(wc -c)'
output b
END
renders "1000 2 40"

render 1 <<'END'
a = printf odd
b(a) = @lowpass 100
output b
END
says "the audio ends in the middle of a frame"

render 1 <<'END'
a = @pluck 1s H9
output a
END
says "H9 isn't a note"

# A delay doesn't read until it has written its silence, which here is far more than the pipes after
# it can hold. So its branch has to grow. The render is the same whatever the buffers or timing.
slapback() {
  render 0 --buffer "$1" <<END
dry = @pluck 8s A3 C4 E4 A4
paced(dry) = $2
late(paced) = @delay 25s
dull(late) = @lowpass 800
both(paced, dull) = @mix {paced} {dull}
output both
END
}

slapback 4M cat
says_nothing
mv out roomy
slapback 64K cat
says "deadlock on a full buffer"
cmp out roomy
slapback 101 "sh -c 'dd bs=333 count=999 status=none; sleep 0.2; dd bs=4999 status=none'"
cmp out roomy

render 3 <<'END'
dry = @pluck 1s A3
wet(dry, back) = @mix {dry} {back}
back(wet) = @gain 0.5
output wet
END
says "starved loop: wet -> back -> wet"
