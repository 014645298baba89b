#!/bin/sh
# However a filter waits for its messages to be read, and wherever they go, it's neither starved nor
# deadlocked. One that polls and really is stuck is still found.
set -eu
helpers="$(dirname "$0")/common.sh"
cp "$(dirname "$0")/printer.py" "$(dirname "$0")/waiter.py" .
seq 50000 > numbers
jobs=
failed=0

# alongside TEST PLACE ARGUMENT...: runs it in the background, in a folder of its own.
alongside() {
  mkdir "$*"
  (
    cd "$*"
    . "$helpers"
    place=$2
    capture=to_slow_reader
    "$@"
  ) &
  jobs="$jobs $!"
}

# The messages go to a $place, which is slow to read them.
to_slow_reader() {
  code=0
  python3 ../printer.py "$place" "$@" > all || code=$?
  grep -v '^x*.\?$' all > log || true
  return $code
}

# prints PLACE HOW [only-pipes]: the filter is on an empty loop.
prints() {
  render 0 <<END
loop(loop) = python3 ../printer.py filter $2
${3:+only-pipes loop}
output loop
END
  renders go
}

# Here it holds up a signal that it would seem to be waiting for.
holds_up() {
  render 0 <<END
a = cat ../numbers
count(a) = wc -l
late(a, count) = sh -c 'python3 ../printer.py filter $2; cat {a} > /dev/null; cat'
${3:+only-pipes late}
output late
END
  renders go50000
  if grep holds log; then die "no buffer should have grown"; fi
}

starves() {
  render 3 <<END
loop(loop) = sh -c 'python3 ../printer.py filter plain > /dev/null; python3 ../waiter.py read $2 main'
output loop
END
  says "starved loop: loop -> loop"
}

grows() {
  render 0 <<END
a = cat ../numbers
late(a) = python3 ../waiter.py write $2 main
both(a, late) = cat {a} {late}
output both
END
  says "now holds"
  cat ../numbers ../numbers | cmp - out
}

for place in pipe socket terminal; do
  for how in select both timed poll epoll thread; do
    for promise in "" only-pipes; do
      alongside prints $place $how $promise
      alongside holds_up $place $how $promise
    done
  done
  for how in select poll; do
    alongside starves $place $how
    alongside grows $place $how
  done
  for each in $jobs; do wait "$each" || failed=1; done
  jobs=
done

# Nor does a message that's lying unread keep a starved loop from being found.
cat > patch <<'END'
loop(loop) = sh -c 'echo hello >&2; python3 waiter.py read poll main'
output loop
END
python3 - "$PROGRAM" <<'END' || failed=1
import subprocess, sys
command = ["timeout", "100", sys.argv[1], "render", "patch", "-o", "out"]
assert subprocess.Popen(command, stderr=subprocess.PIPE).wait() == 3
END

exit $failed
