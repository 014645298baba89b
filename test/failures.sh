#!/bin/sh
# However a render fails, the last good one is kept and nothing is left running.
set -eu
. "$(dirname "$0")/common.sh"

printf good > out

# fails_with MESSAGE COMMAND: the command feeds a filter that would take anything.
fails_with() {
  render 1 <<END
bad = $2
idle = sh -c 'setsid sleep 600 & sleep 600'
mixed(bad, idle) = cat {bad} {idle}
output mixed
END
  says "$1"
  renders good
}

fails_with "bad failed with exit code 3" "sh -c 'printf part; exec >&-; sleep 0.2; exit 3'"
fails_with "bad was killed by SIGKILL" "sh -c 'printf part; kill -9 \$\$'"
fails_with "bad can't start no-such-program" no-such-program
fails_with "bad exited, but left processes running" "sh -c 'sleep 600 &'"

# The last filter fails after writing everything.
render 1 <<'END'
a = sh -c 'printf whole; exec >&-; sleep 0.2; exit 1'
output a
END
renders good

# A script fails while its background job is still writing, and that's all that the render needs.
render 1 <<'END'
a = sh -c 'yes & exit 5'
b(a) = sh -c 'sleep 0.3; head -c 3'
output b
END
says "a failed with exit code 5"
renders good

# The job that's left running holds the render's own signal open.
render 1 <<'END'
voice = sh -c 'printf abcd; sleep 60 &'
output voice
END
says "voice exited, but left processes running"
renders good

# A script's background jobs ignore SIGINT and SIGQUIT, so this puts them back.
start() {
  rm -f started
  perl -e '$SIG{INT} = $SIG{QUIT} = "DEFAULT"; exec @ARGV' \
    env "$mark" "$PROGRAM" render patch -o out 2> log &
  runner=$!
  wait_for test -e started
}

# This filter ignores SIGTERM, and has an orphan in another session.
cat > patch <<'END'
a = sh -c 'trap "" TERM; (setsid sleep 600 &); printf part; touch started; sleep 600'
b(a) = cat {a}
output b
END
for signal in INT:130 TERM:143 HUP:129; do
  start
  kill -s "${signal%:*}" $runner
  status=0
  wait $runner || status=$?
  [ $status = "${signal#*:}" ] || die "exit code $status after $signal"
  nothing_is_left
  renders good
done

# The runner can't remove its files after SIGKILL, but its filters still end.
start
kill -s KILL $runner
wait $runner || true
wait_for has_no_processes
renders good
