#!/bin/sh
# A reader whose buffer was dropped may be woken after all, as by an alarm. It never gets a false
# end, and never makes the render hang.
set -eu
. "$(dirname "$0")/common.sh"

seq 300000 > numbers
failed=0

# `woken` waits for the loop until its watchdog goes off, and then runs its command. `last` sets the
# watchdog off once it has had all of `a`, which the ceiling allows only if `a -> woken` is dropped.
cat > watched <<'END'
echo $$ > watchdog
exec timeout 100 cat "$1" > /dev/null
END
cat > wake <<'END'
until [ -s watchdog ]; do sleep 0.05; done
kill -ALRM "$(cat watchdog)"
sleep 0.3
END

# wakes EXIT_CODE WOKEN_COMMAND LAST_COMMAND
wakes() {
  rm -f watchdog
  printf good > out
  render "$1" --ceiling 1M --max-length 3000000f <<END
ring(ring) = $ring
a = cat numbers
b = cat numbers
woken(ring, a, b) = sh -c 'sh watched {ring}; set -- {a} {b}; $2'
after(woken) = cat
last(a, b, after) = sh -c 'cat {a} > /dev/null; set -- {b} {after}; sh wake; $3'
output last
END
}

cat > polling <<'END'
use IO::Select;
open my $f, "<", shift;
1 while IO::Select->new($f)->can_read and sysread $f, my $bytes, 4096;
END

# each_case EXIT_CODE MESSAGE: tries each with `ring` as the loop.
each_case() {
  for reading in 'wc -c < $1' 'cat $1 | wc -c' 'perl polling $1'; do
    # The render comes to need the reader, and stops for the reason that the buffer was dropped.
    (wakes "$1" "$reading" 'cat $2'; says "$2"; renders good) || failed=1

    # It needs only a signal that the reader is holding up.
    (wakes 0 "$reading" 'cat $1'; cmp out numbers) || failed=1
  done

  # The reader gets by without the dropped buffer, and its others have lost nothing.
  (wakes 0 'cat $2' 'head -c 1 $1 > /dev/null; cat $2'; cmp out numbers) || failed=1
}

ring="sh -c 'exec cat /dev/zero <&-'"
each_case 4 "ring is longer than 3000000f"

ring=cat
each_case 3 "starved loop: ring -> ring"

exit $failed
