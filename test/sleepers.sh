#!/bin/sh
# A filter isn't starved while a program outside the patch could get it going, however it would.
set -eu
. "$(dirname "$0")/common.sh"
cp "$tests/sleeper.py" .
mkfifo fifo
failed=0

for how in semaphore named_semaphore mutex file_lock datagram pipe polled_pipe spliced_pipe; do
  rm -f ready asleep done memory
  timeout 100 python3 sleeper.py wake $how &
  waker=$!
  (
    render 0 <<END
loop(loop) = python3 sleeper.py sleep $how
output loop
END
    renders go
  ) || failed=1
  touch asleep done
  wait $waker
done

exit $failed
