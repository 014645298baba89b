# Helpers for the scripts in this folder. Each script runs in an empty folder.
here=$(pwd -P)
mkdir pipes
export TMPDIR="$here/pipes"

# Every process that a render starts inherits this, so that strays can be found.
mark="PATCHRUN_TEST=$here"

die() {
  echo "FAILED: $*"
  if [ -f log ]; then cat log; fi
  exit 1
}

# render EXIT_CODE [OPTION...] < PATCH: renders to ./out, with the messages in ./log.
render() {
  expected=$1
  shift
  cat > patch
  status=0
  timeout 100 env "$mark" "$PROGRAM" render patch -o out "$@" 2> log || status=$?
  [ "$status" = "$expected" ] || die "exit code $status, and not $expected, for: $(cat patch)"
  nothing_is_left
}

has_no_processes() { ! grep -qszxF "$mark" /proc/[0-9]*/environ; }

nothing_is_left() {
  has_no_processes || die "a process was left running"
  [ -z "$(ls -A pipes)" ] || die "named pipes were left behind"
  [ -z "$(ls -A | grep '^\.')" ] || die "an unfinished render was left behind"
}

says() { grep -qF -- "$1" log || die "expected the message: $1"; }
says_nothing() { [ ! -s log ] || die "expected no message"; }
renders() { [ "$(cat out)" = "$1" ] || die "rendered $(head -c 100 out), and not $1"; }

# wait_for TEST...: waits up to half a minute for the test to pass.
wait_for() {
  for _ in $(seq 600); do
    if "$@"; then return; fi
    sleep 0.05
  done
  die "still not true: $*"
}

# wav_header ENCODING RATE CHANNELS BYTES
wav_header() { python3 "$(dirname "$0")/wav.py" "$@"; }

# wav ENCODING RATE CHANNELS < AUDIO: prints a WAV file.
wav() {
  cat > audio
  wav_header "$@" "$(wc -c < audio)"
  cat audio
}

# holds SAMPLES: the render has these samples.
holds() { [ "$(od -An -v -td2 out | xargs)" = "$1" ] || die "rendered $(od -An -td2 out | head)"; }

# cost [OPTION...] < PATCH: renders it, and prints the milliseconds of processor time that it took.
# Unlike the time on the clock, that hardly depends on what else the machine is doing.
cost() {
  (
    render 0 "$@" >&2
    times > cost
  )
  awk -F '[ms ]' 'NR == 2 { printf "%d\n", (60 * ($1 + $4) + $2 + $5) * 1000 }' cost
}
