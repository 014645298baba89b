#!/bin/sh
# Full buffers grow, starved loops are named, and slow filters are left alone.
set -eu
. "$(dirname "$0")/common.sh"

seq 200000 > numbers
cat numbers numbers > twice

grew_only() {
  says "so $1 now holds"
  if grep -vF -e "so $1 now holds" -e "still waiting" log; then die "only $1 should have grown"; fi
}

# Each of these reads its first file to the end before it touches the second. They wait in read, in
# a pipeline of their own, in another thread, in select and in epoll.
while read -r command; do
  render 0 <<END
a = cat numbers
both(a) = $command {a} {a}
output both
END
  cmp out twice
  grew_only "a -> both"
  [ "$(grep -c holds log)" = 5 ] || die "64K should have doubled to 2M, and no further"
done <<'END'
cat
timeout 100 sh -c 'cat "$1" "$2" | cat' sh
python3 -c 'import os, sys, threading; threading.Thread(target=os.system, args=["cat %s %s" % tuple(sys.argv[1:])]).start()'
perl -MIO::Select -e 'for (@ARGV) { open my $f, "<", $_; syswrite STDOUT, $b while IO::Select->new($f)->can_read and sysread $f, $b, 4096 }'
python3 -c 'import os, select, sys; [(e.register(f, select.EPOLLIN), all(iter(lambda: e.poll() and os.write(1, os.read(f, 4096)), 0))) for f, e in ((os.open(p, 0), select.epoll()) for p in sys.argv[1:])]'
END

# A branch that's slow, in each of these ways, fills its buffer without making it grow.
mkfifo outside
while read -r command; do
  render 0 --buffer 1K <<END
a = cat numbers
slow(a) = $command
both(a, slow) = paste {a} {slow}
output both
END
  paste numbers numbers | cmp - out
  says_nothing
done <<'END'
sh -c 'sleep 0.5; cat'
sh -c 'cat | { sleep 0.5; cat; }'
perl -MTime::HiRes=time -e '$end = time + 0.5; 1 while time < $end; exec "cat"'
perl -e '$SIG{ALRM} = sub { exec "cat" }; alarm 1; require POSIX; POSIX::pause()'
sh -c '(sleep 0.5; kill -CONT $$) & kill -STOP $$; cat'
sh -c '(sleep 0.5; echo > outside) & read go < outside; cat'
END

# A wire into `stuck` is full, but needn't grow. Once `busy` has exited, `deaf` isn't heard, so
# `jammed` can finish, and then `stuck` isn't heard either.
for stuck in "(long, stuck) = cat {stuck} {long}" "(long) = wc {long} {long}"; do
  render 0 --buffer 1K <<END
long = cat numbers
stuck$stuck
jammed(stuck) = head -c 100000 numbers
deaf(jammed, deaf) = cat {deaf} {jammed}
busy(deaf) = sleep 0.5
last(long, jammed, busy) = sh -c 'exec 3< {jammed}; cat {long}; : {busy}'
output last
END
  cmp out numbers
  says_nothing
done

# Nor need the wire into `twice`, whose only reader has closed it before it wrote anything.
render 0 <<'END'
a = cat numbers
twice(a) = sh -c 'cat {a} > /dev/null; cat {a}'
last(a, twice) = sh -c 'exec <&-; cat {a}'
output last
END
cmp out numbers
says_nothing

# A slow filter in a loop isn't starved, though part of it is waiting for the loop. The part that
# gets it going is an orphan.
render 0 <<'END'
a(b) = sh -c '( (sleep 0.5; echo go) & ); head -n 1'
b(a) = cat
output a
END
renders "go
go"

# A deadlock is found while another part of the patch is busy for good.
render 3 <<'END'
endless = cat /dev/zero
count(endless) = wc -c
mix(count, back) = cat {back} {count}
back(mix) = cat
output mix
END

printf good > out
render 3 <<'END'
dry = yes
mix(dry, back) = paste {dry} {back}
echo(mix) = cat
back(echo) = sh -c 'cat | cat'
output mix
END
says "starved loop: mix -> echo -> back -> mix"
says "prime back 100ms"
if grep holds log; then die "no buffer should have grown"; fi
renders good

render 3 <<'END'
loop(loop) = dd bs=4096 iflag=fullblock
prime loop 100f
output loop
END
says "starved loop: loop -> loop"
says "Its priming has run out"

# The render needs all of a long signal before it needs the loop that the signal also feeds.
for ceiling in 1M 256M; do
  render 3 --ceiling $ceiling <<'END'
dry = head -c 3000000 /dev/zero
wet(dry, back) = @mix {dry} {back}
back(wet) = @gain 0.5
both(dry, wet) = cat {dry} {wet}
output both
END
  says "starved loop: wet -> back -> wet"
  if grep holds log; then die "no buffer should have grown"; fi
  renders good
done

# This render never needs the loop, or the reader that's waiting behind it.
render 0 --ceiling 1M <<'END'
dry = seq 450000
ring(ring) = cat
wet(dry, ring) = cat {ring} {dry}
first(dry, wet) = cat {dry}
output first
END
seq 450000 | cmp - out
says_nothing

# A reader that's only waiting for a slow filter loses nothing.
render 0 <<'END'
dry = seq 450000
ring(ring) = sh -c 'sleep 1; echo go'
wet(dry, ring) = cat {ring} {dry}
both(dry, wet) = cat {dry} {wet}
output both
END
{ seq 450000; echo go; seq 450000; } | cmp - out
printf good > out

# A filter with a timer is never blamed, unless the patch says that the timer doesn't matter.
ticking="python3 -c 'import os, threading, time; threading.Thread(target=time.sleep, args=[600], daemon=True).start(); os.read(0, 1)'"
printf 'loop(loop) = %s\noutput loop\n' "$ticking" > ticking
render_until "add: only-pipes loop" < ticking
says "still waiting for loop, which is waiting for a timer"
echo "only-pipes loop" >> ticking
render 3 < ticking

render 3 <<'END'
ring(ring) = perl -e '$in = "\1"; select $in, undef, undef, 600'
only-pipes ring
output ring
END
says "starved loop: ring -> ring"
renders good

# A filter isn't blamed for opening a named pipe from outside the patch, though its input has ended.
printf 'a = true\nb(a) = sh -c %s {a}\noutput b\n' "'exec < \$0; cat; cat outside'" > opening
render_until "still waiting for b, which is waiting to open a named pipe" < opening
