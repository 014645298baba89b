#!/bin/sh
# Many clips into a short loop take about as long as the clips and the loop do apart.
set -eu
. "$(dirname "$0")/common.sh"

printf 'long = @pluck 10s A3\nhit(long) = head -c 22050\noutput hit\n' > patch
"$PROGRAM" render patch -o hit.wav

clips="input hit hit.wav
dry(hit) = cat $(yes '{hit}' | head -n 256 | xargs)"
loop="wet(dry, back) = @mix {dry} {back}
heard(dry, wet) = @tail {dry} {wet}
back(heard) = @gain 0.5
prime back 5ms
output heard"

first=$(printf '%s\n' "$clips" 'output dry' | cost)
wav 16 44100 1 < out > dry.wav
second=$(printf '%s\n' 'input dry dry.wav' "$loop" | cost)
mv out apart
together=$(printf '%s\n' "$clips" "$loop" | cost)
cmp out apart
if grep holds log; then die "no buffer should have grown"; fi
[ "$together" -lt $((4 * (first + second))) ] || die "$together ms, against $first and $second"
