#!/bin/sh
# The notice of a long wait says only what's true of the filter that it names.
set -eu
. "$(dirname "$0")/common.sh"

# notice NAME PATTERN < PATCH: the patch has to give a notice, and every line of its messages has to
# match the pattern. Each takes over five seconds, so they run side by side.
notice() {
  cat > "$1.patch"
  alongside says_only "$@"
}

says_only() {
  render 0 < "../$1.patch"
  says "still waiting for"
  if grep -qvxE "(patchrun: still waiting for )?($2)" log; then die "$1 should only say: $2"; fi
}

flowing="level, which is taking in audio|voice, which is running"

notice flood "$flowing" <<'END'
voice = perl -MTime::HiRes=time -e '$end = time + 7; syswrite STDOUT, "a" x 4096 while time < $end'
level(voice) = wc -c
output level
END

notice sleeping "voice, which is waiting for a timer" <<'END'
voice = sleep 7
level(voice) = wc -c
output level
END

# A steady source, which writes a little every few milliseconds.
trickle="perl -MTime::HiRes=time,sleep -e '\$end = time + 7; syswrite STDOUT, \"a\" x 10 and sleep 0.005 while time < \$end'"
ticking="import os, threading, time; threading.Thread(target=time.sleep, args=[600], daemon=True).start()"
advice="  It's waiting for its pipes too. If nothing else can get it going, add: only-pipes level"

# A timer is beside the point while its filter is taking in audio, whether that's fast or slow.
notice ticking "level, which is taking in audio" <<END
voice = $trickle
level(voice) = python3 -c '$ticking; all(iter(lambda: os.read(0, 4096), b""))'
output level
END

notice throttled "level, which is taking in audio" <<'END'
voice = yes
level(voice) = perl -MTime::HiRes=time,sleep -e '$end = time + 7; sysread STDIN, $_, 4096 and sleep 0.02 while time < $end'
output level
END

# Audio that only gathers in a filter's pipe isn't being taken in.
notice deaf "level, which is waiting for a timer" <<END
voice = $trickle
level(voice) = sleep 7
output level
END

notice computing "level, which is running" <<END
voice = $trickle
level(voice) = perl -MTime::HiRes=time -e '\$end = time + 7; 1 while time < \$end'
output level
END

notice other-input "late, which is waiting for a timer" <<END
voice = $trickle
late = sleep 7
level(voice, late) = cat {late} {voice}
output level
END

# The advice is for a filter that was seen waiting both for its pipes and for something else.
waits_too="level(voice) = python3 -c '$ticking; os.read(0, 1)'"
notice advised "level, which is waiting for a timer|$advice" <<END
voice = sleep 7
$waits_too
output level
END

notice promised "voice, which is waiting for a timer" <<END
voice = sleep 7
$waits_too
only-pipes level
only-pipes voice
output level
END

mkfifo fifo
notice outside "level, which is waiting for something outside the patch" <<'END'
level = perl -e '$SIG{ALRM} = sub {}; alarm 7; open FIFO, "+<", "../fifo"; sysread FIFO, $_, 1'
output level
END

# /proc doesn't show what will send a signal, or which of its files a filter is polling.
notice signal "level, which is waiting for a signal" <<'END'
level = perl -MPOSIX -e '$SIG{ALRM} = sub {}; alarm 7; pause'
output level
END

notice polling "level, which may be waiting for something outside the patch|$advice" <<'END'
voice = sleep 7
level(voice) = perl -MIO::Select -e 'open FILE, "<", "patch"; IO::Select->new(\*STDIN)->can_read'
output level
END

notice deaf-polling "level, which may be waiting for something outside the patch|$advice" <<END
voice = $trickle
level(voice) = perl -MIO::Select -e '\$SIG{ALRM} = sub {}; alarm 7; open FIFO, "+<", "../fifo"; IO::Select->new(\\*FIFO)->can_read'
output level
END

notice inward "level, which is asleep" <<'END'
level = perl -e '$SIG{ALRM} = sub {}; alarm 7; pipe IN, OUT; sysread IN, $_, 1'
output level
END

# A slow loop runs out only after the first notice. The last filter's timer leaves it in doubt
# whether that needs any more, so the render waits, and has to say why.
cat > given <<END
ring(ring) = perl -e 'syswrite STDOUT, "ab" and select undef, undef, undef, 0.01 for 1..1000'
level(ring) = python3 -c '$ticking; all(iter(lambda: os.read(0, 4096), b""))'
output level
END
render_until "add: only-pipes level" --max-length 700f < given
[ "$(grep "still waiting" log)" = "patchrun: still waiting for level, which is taking in audio
patchrun: still waiting for level, which is waiting for a timer" ] || die "expected two notices"
echo "only-pipes level" >> given
render 4 --max-length 10f < given
says "ring is longer than 10f"

wait_for_jobs
