#!/bin/sh
# However many buffers a deadlock takes in, growing them doesn't take long, and no other grows.
set -eu
. "$(dirname "$0")/common.sh"

seq 150000 > numbers
names=$(seq -f b%g 80)
whole=$(for _ in $(seq 82); do cat numbers; done | cksum)
cat > polling.pl <<'END'
use IO::Select;
syswrite STDOUT, $_ while IO::Select->new(\*STDIN)->can_read and sysread STDIN, $_, 65536;
END

# branches LINES: LINES make a copy of `a` named bN. Each is read only after the whole of `a`. The
# buffer from `spare` is full all that while, and isn't to blame.
branches() {
  for name in $names; do echo "$1" | sed "s/bN/$name/g"; done
  echo "a = cat numbers"
  echo "spare = cat numbers"
  echo "all(a, $(echo $names | tr ' ' ,), spare) = cat {a}" $(seq -f '{b%g}' 80) "{spare}"
  echo "sum(all) = cksum"
  echo "output sum"
}

for lines in 'bN(a) = cat' 'bN(a) = perl polling.pl' 'bN(bNx) = cat
bNx(a) = cat'; do
  branches "$lines" > given
  roomy=$(cost --buffer 1M --ceiling 1G < given)
  grown=$(cost < given)
  renders "$whole"
  if grep -e "spare ->" -e "-> sum" log; then die "that buffer didn't have to grow"; fi
  rm log
  echo "$grown ms, against $roomy, for: $lines"
  [ "$grown" -lt $((5 * roomy)) ] || die "that's too slow"
done
