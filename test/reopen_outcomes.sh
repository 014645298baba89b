#!/bin/sh
# A filter that opens a named pipe again is named, if the render needs more from it. Otherwise the
# render succeeds.
set -eu
. "$(dirname "$0")/common.sh"

# This one opens it again at once.
cat > peek.py <<'END'
import sys
with open(sys.argv[1], "rb", 0) as f: start = f.read(4096)
with open(sys.argv[1], "rb", 0) as f: sys.stdout.buffer.write(start + f.read())
END

printf good > out
for _ in $(seq 20); do
  render 1 <<'END'
a = head -c 1000000 /dev/zero
b(a) = python3 peek.py {a}
output b
END
  says "b opened its input a again"
  renders good
done

render 1 <<'END'
voice = @pluck 2s A3
level(voice) = sh -c 'cat $0 > /dev/null; cat $0' {voice}
output level
END
says "level opened its input voice again"
says "mention {voice} twice"
renders good

render 1 <<'END'
voice = head -c 1000000 /dev/zero
peek(voice) = sh -c 'head -c 4096 $0; sleep 0.5; cat $0; true' {voice}
output peek
END
says "peek opened its input voice again"
renders good

# The right input is named, even if it's a recording.
printf abcd | wav 16 8000 1 > voice.wav
render 1 <<'END'
input voice voice.wav
a = echo
b(a, voice) = sh -c 'cat $0 $1 $1' {a} {voice}
after(b) = cat
output after
END
says "b opened its input voice again"

# A render that doesn't need the rest of that filter's signal succeeds, whatever its buffers.
seq 200000 > numbers
for buffer in 1K 8M; do
  render 0 --buffer $buffer <<'END'
a = cat numbers
short = echo first
b(a, short) = sh -c 'cat $0 $0 -' {short}
last(a, b) = sh -c 'head -n 1 {b}; sleep 0.3; cat {a}'
output last
END
  { echo first; cat numbers; } | cmp - out
  says_nothing
done

# The same goes if that's further from the render, which here is empty.
render 0 <<'END'
a = seq 200000
short = echo first
b(a, short) = sh -c 'cat $0 $0 -' {short}
last(a, b) = sh -c 'head -n 1 {b}; sleep 0.3; cat {a}'
check(last) = sh -c 'md5sum | grep -q d2aabe73351099dcb18ba98d9a274fbf'
output check
END
[ ! -s out ] || die "the render should be empty"

# An opening by way of a descriptor reads on, before or after the signal's end.
for size in 4 1000000; do
  render 0 <<END
a = head -c $size numbers
b(a) = sh -c 'exec < {a}; sleep 0.2; cat /dev/stdin'
output b
END
  head -c $size numbers | cmp - out
done
