#!/bin/sh
# The notice of a long wait says only what's true of the filter that it names.
set -eu
helpers="$(dirname "$0")/common.sh"
jobs=

# notice NAME PATTERN < PATCH: the patch has to give a notice, and every line of its messages has to
# match the pattern. Each takes over five seconds, so they run side by side in folders of their own.
notice() {
  mkdir "$1"
  cat > "$1/given"
  (
    cd "$1"
    . "$helpers"
    render 0 < given
    says "still waiting for"
    if grep -qvxE "(patchrun: still waiting for )?($2)" log; then die "$1 should only say: $2"; fi
  ) &
  jobs="$jobs $!"
}

flowing="level, which is taking in audio|voice, which is running"

notice flood "$flowing" <<'END'
voice = perl -MTime::HiRes=time -e '$end = time + 7; syswrite STDOUT, "a" x 4096 while time < $end'
level(voice) = wc -c
output level
END

notice sleeping "voice, which is waiting for a timer" <<'END'
voice = sleep 7
level(voice) = wc -c
output level
END

failed=0
for job in $jobs; do wait "$job" || failed=1; done
exit $failed
