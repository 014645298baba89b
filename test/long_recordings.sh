#!/bin/sh
# Long and wide recordings take little memory, however far apart their readers are.
set -eu
. "$(dirname "$0")/common.sh"

# sparse ENCODING RATE CHANNELS BYTES: makes voice.wav, which is mostly a hole.
sparse() {
  { wav_header "$@"; seq 100; } > voice.wav
  truncate -s $((44 + $4 - 4)) voice.wav
  printf last >> voice.wav
}

# lean_render < PATCH: no process of the render takes 100 MB.
lean_render() {
  cat > patch
  python3 - "$PROGRAM" 2> log <<'END' || die "failed: $(cat patch)"
import resource, subprocess, sys
subprocess.run([sys.argv[1], "render", "patch", "-o", "out"], check=True)
peak = resource.getrusage(resource.RUSAGE_CHILDREN).ru_maxrss
assert peak < 100_000, f"it took {peak} KB"
END
  if grep -v "still waiting" log; then die "a buffer grew"; fi
}

cat > twice <<'END'
input voice voice.wav
twice(voice) = cat {voice} {voice}
sum(twice) = cksum
output sum
END
sparse 16 48000 2 1073741824
lean_render < twice
{ tail -c +45 voice.wav; tail -c +45 voice.wav; } | cksum | cmp - out

# becomes BYTES LINE...: the recording is that long in a patch with those lines.
becomes() {
  bytes=$1
  shift
  printf '%s\n' 'input voice voice.wav' 'count(voice) = wc -c' 'output count' "$@" | lean_render
  renders "$bytes"
}

# The most that a WAV file can hold.
sparse 32 48000 2 4294967288
becomes 1073741822 'channels 1'

sparse 24 48000 2 120000000
becomes 73500000 'rate 44100'
sparse float 32000000 1024 $((4096 * 3200))
becomes 204800 'rate 1000000'
sparse 8 64 65535 $((65535 * 320))
becomes 20 'rate 2' 'channels 1'
sparse 8 1500 1 3000
becomes $((3000 * 32 * 2048)) 'rate 48000' 'channels 1024'

# An interrupt is noticed while a recording is being converted, and while its header is searched.
printf 'rate 1500\ninput voice voice.wav\noutput voice\n' > patch
sparse 8 48000 1 4000000000
printf 'RIFF\0\0\0\0WAVE' > hollow.wav
truncate -s 4000000000 hollow.wav
printf good > out
for file in voice.wav hollow.wav; do
  status=0
  timeout --preserve-status -k 10 2 "$PROGRAM" render patch -o out --in voice=$file 2> log ||
    status=$?
  [ $status = 143 ] || die "exit code $status after an interrupt"
  says interrupted
  renders good
  nothing_is_left
done
