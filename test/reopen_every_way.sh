#!/bin/sh
# However and whenever a filter opens a named pipe again, the render is whole or else refused.
set -eu
. "$(dirname "$0")/common.sh"
cp "$tests/reopener.py" .
seq 100000 > numbers
time_limit=30

# reopens SIZE HOW FIRST OLD PAUSE
reopens() {
  size=$1
  shift
  cat > patch <<END
a = head -c $size numbers
b(a) = python3 -S reopener.py $* {a}
output b
END
  printf good > out
  try_render patch
  case $status in
    0) head -c "$size" numbers | cmp - out || die "a false end, for: $(cat patch)" ;;
    1) says "b opened its input a again"; renders good ;;
    *) die "exit code $status, for: $(cat patch)" ;;
  esac
}

# The signal is empty, fits in the pipe or doesn't. It's opened again before, during or after that.
for way in blocked:closed unblocked:closed polling:closed spinning:closed ticking:closed \
  blocked:kept unblocked:kept by-descriptor:kept; do
  for size in 0 5000 500000; do
    for first in 0 4096 1000000; do
      for pause in 0 0.05; do reopens $size "${way%:*}" $first "${way#*:}" $pause; done
    done
  done
done
