# Helpers for the scripts in this folder. Each script runs in an empty folder.
tests=$(dirname "$0")

# Makes the working folder the one whose renders `nothing_is_left` is about.
use_this_folder() {
  here=$(pwd -P)
  mkdir pipes
  export TMPDIR="$here/pipes"

  # Every process that a render starts inherits this, so that strays can be found.
  mark="PATCHRUN_TEST=$here"
}
use_this_folder

die() {
  echo "FAILED: $*"
  if [ -f log ]; then cat log; fi
  exit 1
}

# A script may change these. `capture` names a function that runs a command, leaves its messages in
# ./log and returns its exit code.
time_limit=100
capture=to_log
to_log() { "$@" 2> log; }

# try_render FILE [OPTION...]: renders that patch to ./out, and puts the exit code in $status.
try_render() {
  status=0
  $capture timeout $time_limit env "$mark" "$PROGRAM" render "$@" -o out || status=$?
  nothing_is_left
}

# render_file EXIT_CODE FILE [OPTION...]
render_file() {
  expected=$1
  shift
  try_render "$@"
  [ "$status" = "$expected" ] || die "exit code $status, and not $expected, for: $(cat "$1")"
}

# render EXIT_CODE [OPTION...] < PATCH
render() {
  expected=$1
  shift
  cat > patch
  render_file "$expected" patch "$@"
}

# render_until MESSAGE [OPTION...] < PATCH: interrupts the render once it has said that.
render_until() {
  awaited=$1
  shift
  cat > patch
  : > log
  env "$mark" "$PROGRAM" render patch -o out "$@" 2> log &
  wait_for grep -qF -- "$awaited" log
  kill $!
  wait $! || true
  nothing_is_left
}

has_no_processes() { ! grep -qszxF "$mark" /proc/[0-9]*/environ; }

nothing_is_left() {
  has_no_processes || die "a process was left running"
  [ -z "$(ls -A pipes)" ] || die "named pipes were left behind"
  [ -z "$(ls -A | grep '^\.')" ] || die "an unfinished render was left behind"
}

says() { grep -qF -- "$1" log || die "expected the message: $1"; }
says_nothing() { [ ! -s log ] || die "expected no message"; }
renders() { [ "$(cat out)" = "$1" ] || die "rendered $(head -c 100 out), and not $1"; }

# wait_for TEST...: waits up to half a minute for the test to pass.
wait_for() {
  for _ in $(seq 600); do
    if "$@"; then return; fi
    sleep 0.05
  done
  die "still not true: $*"
}

# alongside COMMAND...: runs it in the background, in a new folder inside this one.
jobs=
job_count=0
alongside() {
  job_count=$((job_count + 1))
  mkdir "job$job_count"
  (
    cd "job$job_count"
    use_this_folder
    job_words=$*
    trap '[ $? = 0 ] || echo "That was in: $job_words"' EXIT
    "$@"
  ) &
  jobs="$jobs $!"
}

# Waits for all that `alongside` has started, and then ends the script if any of it failed.
wait_for_jobs() {
  has_failed=
  for each in $jobs; do wait "$each" || has_failed=yes; done
  jobs=
  [ -z "$has_failed" ] || exit 1
}

# starves COMMAND: it's the only filter of a loop that isn't primed, and the loop is named.
starves() {
  render 3 <<END
loop(loop) = $1
output loop
END
  says "starved loop: loop -> loop"
}

# grows COMMAND: it writes ../numbers before it reads its input, so a buffer has to grow.
grows() {
  render 0 <<END
a = cat ../numbers
late(a) = $1
both(a, late) = cat {a} {late}
output both
END
  says "now holds"
  cat ../numbers ../numbers | cmp - out
}

# wav_header ENCODING RATE CHANNELS BYTES
wav_header() { python3 "$tests/wav.py" "$@"; }

# wav ENCODING RATE CHANNELS < AUDIO: prints a WAV file.
wav() {
  cat > audio
  wav_header "$@" "$(wc -c < audio)"
  cat audio
}

# samples NUMBER...: prints them as audio.
samples() { perl -e 'print pack "s<*", @ARGV' -- "$@"; }

# holds NUMBER...: the render is just these samples.
holds() { samples "$@" | cmp - out || die "rendered $(od -An -td2 out | head), and not $*"; }

# cost [OPTION...] < PATCH: renders it, and prints the milliseconds of processor time that it took.
# Unlike the time on the clock, that hardly depends on what else the machine is doing.
cost() {
  (
    render 0 "$@" >&2
    times > cost
  )
  awk -F '[ms ]' 'NR == 2 { printf "%d\n", (60 * ($1 + $4) + $2 + $5) * 1000 }' cost
}
