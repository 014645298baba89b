#!/bin/sh
# A filter that opens a named pipe again never gets a false end, and never hangs the render.
set -eu
. "$(dirname "$0")/common.sh"

# This one opens it again at once.
cat > peek.py <<'END'
import sys
with open(sys.argv[1], "rb", 0) as f: start = f.read(4096)
with open(sys.argv[1], "rb", 0) as f: sys.stdout.buffer.write(start + f.read())
END

printf good > out
for _ in $(seq 20); do
  render 1 <<'END'
a = head -c 1000000 /dev/zero
b(a) = python3 peek.py {a}
output b
END
  says "b opened its input a again"
  renders good
done

render 1 <<'END'
voice = @pluck 2s A3
level(voice) = sh -c 'cat $0 > /dev/null; cat $0' {voice}
output level
END
says "level opened its input voice again"
says "mention {voice} twice"
renders good

render 1 <<'END'
voice = head -c 1000000 /dev/zero
peek(voice) = sh -c 'head -c 4096 $0; sleep 0.5; cat $0; true' {voice}
output peek
END
says "peek opened its input voice again"
renders good
