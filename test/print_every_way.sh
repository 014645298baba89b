#!/bin/sh
# However a filter waits for its messages to be read, and wherever they go, it's neither starved nor
# deadlocked. One that polls and really is stuck is still found.
set -eu
. "$(dirname "$0")/common.sh"
cp "$tests/printer.py" "$tests/waiter.py" .
seq 50000 > numbers

# The messages go to a $place, which is slow to read them.
capture=to_slow_reader
to_slow_reader() {
  code=0
  python3 ../printer.py "$place" "$@" > all || code=$?
  grep -v '^x*.\?$' all > log || true
  return $code
}

# prints HOW [only-pipes]: the filter is on an empty loop.
prints() {
  render 0 <<END
loop(loop) = python3 ../printer.py filter $1
${2:+only-pipes loop}
output loop
END
  renders go
}

# holds_up HOW [only-pipes]: it holds up a signal that it would seem to be waiting for.
holds_up() {
  render 0 <<END
a = cat ../numbers
count(a) = wc -l
late(a, count) = sh -c 'python3 ../printer.py filter $1; cat {a} > /dev/null; cat'
${2:+only-pipes late}
output late
END
  renders go50000
  if grep holds log; then die "no buffer should have grown"; fi
}

for place in pipe socket terminal; do
  echo "with a $place:"
  for how in select both timed poll epoll thread; do
    for promise in "" only-pipes; do
      alongside prints $how $promise
      alongside holds_up $how $promise
    done
  done
  for how in select poll; do
    printing="python3 ../printer.py filter plain > /dev/null"
    alongside starves "sh -c '$printing; python3 ../waiter.py read $how main'"
    alongside grows "python3 ../waiter.py write $how main"
  done
  wait_for_jobs
done

# Nor does a message that's lying unread keep a starved loop from being found.
cat > patch <<'END'
loop(loop) = sh -c 'echo hello >&2; python3 waiter.py read poll main'
output loop
END
python3 - "$PROGRAM" <<'END'
import subprocess, sys
command = ["timeout", "100", sys.argv[1], "render", "patch", "-o", "out"]
assert subprocess.Popen(command, stderr=subprocess.PIPE).wait() == 3
END
