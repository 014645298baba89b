#!/bin/sh
# A deadlock is found, however its filters wait for their pipes.
set -eu
helpers="$(dirname "$0")/common.sh"
cp "$(dirname "$0")/waiter.py" .
seq 50000 > numbers
jobs=
failed=0

# alongside TEST ARGUMENT...: runs it in the background, in a folder of its own.
alongside() {
  mkdir "$*"
  (
    cd "$*"
    . "$helpers"
    "$@"
  ) &
  jobs="$jobs $!"
}

wait_for_jobs() {
  for each in $jobs; do wait "$each" || failed=1; done
  jobs=
}

starves() {
  render 3 <<END
loop(loop) = python3 ../waiter.py read $1 $2
output loop
END
  says "starved loop: loop -> loop"
}

grows() {
  render 0 <<END
a = cat ../numbers
late(a) = python3 ../waiter.py write $1 $2
both(a, late) = cat {a} {late}
output both
END
  says "now holds"
  cat ../numbers ../numbers | cmp - out
}

for where in main thread joined last-thread child resumed; do
  for how in plain vector poll select epoll splice; do
    alongside starves $how $where
    alongside grows $how $where
  done
  alongside grows sendfile $where
  wait_for_jobs
done

exit $failed
