#!/bin/sh
# A terminal signals its whole foreground group. The last good render is still kept, and nothing is
# left running.
set -eu
. "$(dirname "$0")/common.sh"

printf good > out
reason=interrupted

# at_terminal SIGNAL ACTION...: renders ./patch as the foreground job of a new terminal, and takes
# the actions once ./started exists. The runner has to end by that signal, having cleaned up.
at_terminal() {
  rm -f started
  python3 - "$mark" "$@" <<'END' || die "at a terminal: $*"
import os, pty, resource, signal, sys, time

mark, expected, *actions = sys.argv[1:]
keys = {"ctrl-c": b"\x03", "ctrl-backslash": b"\x1c"}
pid, terminal = pty.fork()
if pid == 0:
    # A script's background jobs ignore some of these.
    for number in signal.SIGINT, signal.SIGQUIT, signal.SIGHUP:
        signal.signal(number, signal.SIG_DFL)
    resource.setrlimit(resource.RLIMIT_CORE, (0, 0))
    os.dup2(os.open("log", os.O_WRONLY | os.O_CREAT | os.O_TRUNC), 2)
    os.execvp("env", ["env", mark, os.environ["PROGRAM"], "render", "patch", "-o", "out"])

signal.signal(signal.SIGALRM, lambda *_: (os.kill(pid, signal.SIGKILL), sys.exit("it hung")))
signal.alarm(60)
while not os.path.exists("started"):
    time.sleep(0.01)
assert os.tcgetpgrp(terminal) == pid
for action in actions:
    if action == "hang-up":
        os.close(terminal)
    elif action == "pause":
        time.sleep(0.3)
    else:
        os.write(terminal, keys[action])

code = os.waitstatus_to_exitcode(os.waitpid(pid, 0)[1])
assert code == -getattr(signal, "SIG" + expected), f"it ended with {code}"
END
  says "$reason"
  nothing_is_left
  renders good
}

each_way() {
  at_terminal INT ctrl-c
  at_terminal QUIT ctrl-backslash
  at_terminal HUP hang-up
}

# This filter would end cleanly on Ctrl-C, as a recorder does, and its part would pass for the whole.
cat > patch <<'END'
a = perl -e '$SIG{$_} = sub { exit 0 } for qw(INT QUIT HUP TERM); syswrite STDOUT, "part"; `touch started`; sleep 600'
output a
END
each_way

# Audio is flowing, so the runner has no need to wait.
cat > patch <<'END'
a = sh -c 'head -c 1000000 /dev/zero; touch started; cat /dev/zero'
b(a) = wc -c
output b
END
each_way

# Most of the filters have yet to start.
{
  echo "f0 = sh -c 'touch started; sleep 600'"
  for i in $(seq 100); do echo "f$i(f$((i - 1))) = cat"; done
  echo "output f100"
} > patch
each_way

# The render is complete, and the runner is stopping a filter that it no longer needs.
cat > patch <<'END'
a = perl -e '$SIG{TERM} = sub { open STARTED, ">", "started" }; syswrite STDOUT, "whole"; sleep 600 while 1'
b(a) = head -c 5
output b
END
at_terminal INT ctrl-c
at_terminal INT ctrl-c pause ctrl-c

# This filter ignores every signal that it can, and has an orphan in another session.
cat > patch <<'END'
a = sh -c 'trap "" INT QUIT HUP TERM; (setsid sleep 600 &); printf part; touch started; sleep 600'
b(a) = cat {a}
output b
END
each_way

# It takes a second to stop, and people press Ctrl-C again sooner than that.
at_terminal INT ctrl-c pause ctrl-c

# The same goes if it's being stopped for any other reason.
stubborn="perl -e '\$SIG{TERM} = sub { open STARTED, \">\", \"started\" }; syswrite STDOUT, \"ab\"; sleep 600 while 1'"
stopped_by() {
  reason=$1
  printf 'a = %s\n%b\noutput b\n' "$stubborn" "$2" > patch
  at_terminal INT ctrl-c pause ctrl-c
}

stopped_by "b failed" "b(a) = sh -c 'head -c 2; exit 1'"
stopped_by "starved loop" "b(a, b) = sh -c 'head -c 2 {a} > /dev/null; cat'"
stopped_by "longer than 1h" "rate 1\nb(a, b) = sh -c 'head -c 2 {a}; cat /dev/zero'"
