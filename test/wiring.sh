#!/bin/sh
# Audio gets through pipes, named pipes and loops unchanged.
set -eu
. "$(dirname "$0")/common.sh"

seq 100000 > numbers
for buffer in 7 64K; do
  render 0 --buffer $buffer <<'END'
a = cat numbers
b(a) = tr 0-9 a-j
c(a, b) = paste {a} -
output c
END
  tr 0-9 a-j < numbers | paste numbers - | cmp - out
  says_nothing
done

# Named pipes that are opened late, never, or without blocking, and a signal that's empty.
render 0 <<'END'
a = printf one
b = printf two
c = true
d = yes
e(a, b, c, d) = sh -c 'sleep 0.2; cat {b} {c} {a}; : {d}'
output e
END
renders twoone

render 0 <<'END'
a = sh -c 'sleep 0.3; printf late'
b(a) = perl -MFcntl -e 'sysopen F, shift, O_RDONLY | O_NONBLOCK; fcntl F, F_SETFL, 0; print <F>' {a}
output b
END
renders late

# A reader that stops early doesn't break its source, or hold up the source's other readers.
render 0 <<'END'
a = cat numbers
first(a) = head -n 1
endless = yes
some(endless) = head -n 1
all(first, some, a) = cat {first} {some} {a}
output all
END
{ echo 1; echo y; cat numbers; } | cmp - out
says_nothing

# A primed loop. The silence comes out first, and goes round until the loop has had enough.
render 0 <<'END'
loop(loop) = perl -e 'for (1..3) { sysread STDIN, $_, 2; tr/\0a-y/a-z/; syswrite STDOUT, $_ }'
prime loop 1f
output loop
END
printf '\0\0aabbcc' | cmp - out

# A named pipe's path goes into a script as it is, so it mustn't depend on what TMPDIR is called.
in_temp_folder() (
  export TMPDIR="$1"
  render 0 <<'END'
a = printf whole
b(a) = sh -c 'cat {a} | cat'
output b
END
  renders whole
  [ -z "$(ls -A "$1")" ] || die "named pipes were left in $1"
)

mkdir "my songs"
in_temp_folder "$here/my songs"
ln -s "my songs" link
in_temp_folder "$here/link"
in_temp_folder pipes
mkdir "it's;\$HOME"
in_temp_folder "$here/it's;\$HOME"

# Filters run in the patch's folder.
mkdir folder
printf here > folder/file
printf 'a = cat file\noutput a\n' > folder/patch
render_file 0 folder/patch
renders here

# A .wav file has the same samples, and a header that another program can read.
printf 'rate 8000\nchannels 2\na = printf 12345678\noutput a\n' > patch
"$PROGRAM" render patch -o out.wav
python3 - <<'END'
import wave
with wave.open("out.wav") as file:
    assert file.getparams()[:4] == (2, 2, 8000, 2) and file.readframes(9) == b"12345678"
END
cp out.wav good.wav
for lines in 'a = printf 123' 'channels 2\na = printf abcdef'; do
  printf '%b\noutput a\n' "$lines" > patch
  status=0
  "$PROGRAM" render patch -o out.wav 2> log || status=$?
  [ $status = 1 ] || die "exit code $status for part of a frame"
  says "the render ends in the middle of a frame"
  cmp out.wav good.wav
done
