#!/bin/sh
# A filter that has failed fails the render, though the render had all that it needed from it. It
# makes no difference how it failed, when, or what it left running.
set -eu
. "$(dirname "$0")/common.sh"

# fails JOB ENDING READER MESSAGE: each takes a second, so they run side by side.
fails() {
  printf good > out
  render 1 <<END
idle(idle) = cat
a(idle) = sh -c 'printf abc; $1 touch ending; $2' {idle}
b(a) = sh -c 'until [ -e ending ]; do sleep 0.01; done; $3'
output b
END
  says "$4"
  renders good
}

for job in '' 'sleep 600 &' 'yes &' 'cat $0 &' '(setsid yes &);' 'sleep 0.2 &'; do
  # It ends before the render does, at the same time, or just after.
  for timing in '0 0.3' '0 0' '0.1 0'; do
    pause="sleep ${timing% *}"
    reader="sleep ${timing#* }; head -c 3"
    alongside fails "$job" "$pause; exit 5" "$reader" "a failed with exit code 5"
    alongside fails "$job" "$pause; kill -9 \$\$" "$reader" "a was killed by SIGKILL"
  done
  wait_for_jobs
done

for job in 'sleep 600 &' 'yes &'; do
  alongside fails "$job" "exit 0" "sleep 0.3; head -c 3" "a exited, but left processes running"
done
wait_for_jobs

# The short pauses have it exit at about the moment when the runner looks.
printf good > out
for pause in 0.1 $(seq -f 0.00%g 0 9) $(seq -f 0.00%g5 0 9); do
  render 1 <<END
voice = sh -c 'printf abcd; sleep $pause; exit 5'
start(voice) = head -c 4
output start
END
  says "voice failed with exit code 5"
  renders good
done
