#!/bin/sh
# A deadlock is found, however its filters wait for their pipes.
set -eu
. "$(dirname "$0")/common.sh"
cp "$tests/waiter.py" .
seq 50000 > numbers

for where in main thread joined last-thread child resumed; do
  for how in plain vector poll select epoll splice; do
    alongside starves "python3 ../waiter.py read $how $where"
    alongside grows "python3 ../waiter.py write $how $where"
  done
  alongside grows "python3 ../waiter.py write sendfile $where"
  wait_for_jobs
done
