#!/bin/sh
# A filter that's waiting for a pager to read its messages isn't starved.
set -eu
. "$(dirname "$0")/common.sh"

cat > log.py <<'END'
import os, select
for _ in range(100):
    select.select([], [2], [])
    os.write(2, b"x" * 999 + b"\n")
    os.write(1, os.read(0, 2))
END

# The pager reads nothing for $pause seconds.
capture=to_pager
to_pager() {
  echo 0 > status
  { "$@" 2>&1 || echo $? > status; } | (sleep $pause; cat > log)
  return "$(cat status)"
}

pause=2
render 0 <<'END'
a(a) = python3 log.py
prime a 100ms
output a
END
head -c 9020 /dev/zero | cmp - out
[ "$(wc -c < log)" = 100000 ] || die "expected just the filter's messages"

render 3 <<'END'
ring(ring) = perl -e '$in = "\1"; select $in, undef, undef, undef; sysread STDIN, $_, 2; print'
output ring
END
says "starved loop: ring -> ring"

# This one fills the pipe and then starves. The runner's notice has to wait for the pager too, and
# that mustn't put off its next look.
pause=12
time_limit=20
render 3 <<'END'
ring(ring) = perl -e 'syswrite STDERR, "x" x 65536; $in = "\1"; select $in, undef, undef, undef'
output ring
END
says "still waiting for ring, which may be waiting for its messages to be read"
says "starved loop: ring -> ring"
