#!/bin/sh
# Filters and pipes that have nothing to do don't slow a short loop, whatever they're waiting for.
set -eu
. "$(dirname "$0")/common.sh"

count=200
head -c 2000 /dev/zero | wav 16 44100 1 > short.wav
head -c 300000 /dev/zero | wav 16 44100 1 > long.wav
cat > last.pl <<'END'
my ($trips, $opens, @pipes) = @ARGV;
@pipes = map { open my $pipe, "<", $_; $pipe } @pipes if $opens;
system "head -c " . 2 * $trips;
END

# with_idlers TRIPS COUNT OPENS LINES: prints a patch in which one frame goes round a loop. LINES
# make an idle signal, whose name is iN.
with_idlers() {
  names=$(seq -f i%g "$2")
  for name in $names; do echo "$4" | sed "s/iN/$name/g"; done
  echo "ring(ring) = cat"
  echo "prime ring 1f"
  echo "last($(echo ring $names | tr ' ' ,)) = perl last.pl $1 $3" $(seq -f '{i%g}' "$2")
  echo "output last"
}

trips=40000
loop=$(with_idlers $trips 0 0 '' | cost)
while read -r opens lines; do
  idlers=$(with_idlers 1 $count "$opens" "$lines" | cost)
  together=$(with_idlers $trips $count "$opens" "$lines" | cost)
  head -c $((2 * trips)) /dev/zero | cmp - out
  echo "$together ms, against $idlers and $loop, for: $lines"
  [ "$together" -lt $((4 * (idlers + loop))) ] || die "that's too slow"
done <<'END'
0 input iN short.wav
1 input iN long.wav
0 iN = sleep 600
1 iN = cat /dev/zero
END
