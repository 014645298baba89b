#!/bin/sh
# Once a filter has closed an input, no buffer grows for the branch that fed it. It makes no
# difference what kind of pipe that was, or how much had come down it.
set -eu
. "$(dirname "$0")/common.sh"

seq 200000 > numbers
failed=0

# The branch would have to keep a whole copy of the numbers, and the ceiling has no room for that.
for early in 0 1 65536 100000 500000; do
  for closing in 'exec <&-' 'exec 3< {branch}; sleep 0.5; exec 3<&-'; do
    for pause in : 'sleep 0.1'; do
      (
        render 0 --ceiling 400K <<END
a = cat numbers
branch(a) = sh -c 'head -c $early numbers; cat {a} > /dev/null; cat {a}'
last(a, branch) = sh -c '$pause; $closing; cat {a}'
output last
END
        cmp out numbers || die "the render is wrong"
        says_nothing
      ) || failed=1
    done
  done
done

exit $failed
