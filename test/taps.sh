#!/bin/sh
# A delay with many taps grows its buffers in little more time than it takes with large ones.
set -eu
. "$(dirname "$0")/common.sh"

taps=$(seq -f t%g 0 127)
{
  echo "dry = @pluck 10s A3 C4 E4"
  for tap in $taps; do echo "$tap(dry) = @delay $((${tap#t} * 250))ms"; done
  echo "all($(echo $taps | tr ' ' ,)) = @mix" $(seq -f '{t%g}' 0 127)
  echo "output all"
} > given

roomy=$(cost --buffer 3M --ceiling 1G < given)
grown=$(cost < given)
md5sum < out | grep -q 1a2502f39a8b2b4663b58ce2de73efae || die "the delay is wrong"
[ "$grown" -lt $((4 * roomy)) ] || { rm log; die "$grown ms, against $roomy"; }
