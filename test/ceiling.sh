#!/bin/sh
# A render stops at the ceiling only when no buffer has room to give back.
set -eu
. "$(dirname "$0")/common.sh"

# Twelve minutes of stereo and a bridge. The song's last doubling takes all the room that's left.
for buffer in 64K 40K; do
  render 0 --buffer $buffer <<'END'
song = head -c 138240000 /dev/zero
bridge = head -c 1920000 /dev/zero
all(song, bridge) = cat {song} {bridge} {bridge} {song}
output all
END
  head -c 280320000 /dev/zero | cmp - out
  rm out
done

render 0 --ceiling 16M <<'END'
song = seq 1300000
bridge = seq 90000
all(song, bridge) = cat {song} {bridge} {bridge} {song}
output all
END
{ seq 1300000; seq 90000; seq 90000; seq 1300000; } | cmp - out

# The third buffer needs room from both of the others.
render 0 --ceiling 16M <<'END'
a = seq 1000001 1570000
b = seq 2000001 2570000
c = seq 3000001 3570000
all(a, b, c) = cat {a} {b} {c} {c} {b} {a}
output all
END
for n in 1 2 3 3 2 1; do seq ${n}000001 ${n}570000; done | cmp - out

# The song's buffer gives up room while the song is paused, and is filled further after that.
render 0 --ceiling 16M <<'END'
song = seq 1700000
bridge = seq 90000
all(song, bridge) = sh -c 'exec 3<{song}; head -c 9000000 <&3; cat {bridge} {bridge} - {song} <&3'
output all
END
seq 1700000 > song
{ head -c 9000000 song; seq 90000; seq 90000; tail -c +9000001 song; cat song; } | cmp - out

# Buffers that fill together have to share the last of the room, and not take it all in turn.
render 0 --ceiling 16M <<'END'
a = head -c 5000000 /dev/zero
b(a) = cat
all(a, b) = cat {a} {a} {a} {b}
output all
END
head -c 20000000 /dev/zero | cmp - out
[ "$(grep -c holds log)" -lt 100 ] || die "room was traded too often"

printf good > out
render 4 --ceiling 16M <<'END'
a = seq 1300000
b = seq 1300000
all(a, b) = cat {a} {b} {b} {a}
output all
END
says "reached the ceiling of 16.0 MiB"
renders good

# An endless signal never fits, and nor does priming that is larger than the ceiling.
render 4 --ceiling 3M <<'END'
a = yes
b(a) = cat
both(a, b) = cat {a} {b}
output both
END
says "reached the ceiling of 3.0 MiB"
renders good

render 4 --ceiling 1M <<'END'
a = true
prime a 1h
output a
END
says "don't fit under the ceiling"
