#!/bin/sh
# A render never replaces one of its recordings, or mixes two versions of one.
set -eu
. "$(dirname "$0")/common.sh"

seq 500000 | head -c 3000000 > first
seq 500000 | tr 1 7 | head -c 3000000 | wav 16 48000 2 > other.wav
wav 16 48000 2 < first > original.wav
cp original.wav voice.wav

mkdir folder
ln voice.wav hard.wav
ln -s voice.wav soft.wav
ln -s .. folder/up
for input in voice.wav soft.wav; do
  printf 'input a other.wav\ninput b %s\nboth(a, b) = cat {a} {b}\noutput both\n' $input > patch
  for out in ./voice.wav "$here/voice.wav" folder/../voice.wav folder/up/voice.wav hard.wav soft.wav; do
    status=0
    "$PROGRAM" render patch -o "$out" 2> log || status=$?
    [ $status = 2 ] || die "exit code $status for -o $out"
    says "--out would overwrite one of the render's recordings"
    cmp voice.wav original.wav
    nothing_is_left
  done
done

# The recording becomes the output file after all of it has been read.
for move in mv ln 'ln -s'; do
  rm -f out
  cp original.wav voice.wav
  render 2 <<END
input voice voice.wav
moved(voice) = sh -c 'wc -c; $move voice.wav out'
output moved
END
  cmp out original.wav
done

# between_readers EXIT_CODE COMMAND: runs it after one reader has had it all, and before the other.
between_readers() {
  rm -f out voice.wav
  cp original.wav voice.wav
  touch -r original.wav voice.wav
  printf good > out
  render "$1" <<END
input voice voice.wav
twice(voice) = sh -c 'cat {voice}; sleep 0.05; $2; cat {voice}'
output twice
END
}

for change in \
  'dd if=other.wav of=voice.wav conv=notrunc status=none' \
  'dd if=other.wav of=voice.wav conv=notrunc status=none; touch -r original.wav voice.wav' \
  'truncate -s 1000000 voice.wav' \
  'cp other.wav new.wav; mv new.wav voice.wav'; do
  between_readers 1 "$change"
  says "voice.wav: it was changed during the render"
  renders good
done

# Reading it isn't a change, and nor is pointing a link at another file.
between_readers 0 'cmp voice.wav original.wav'
cat first first | cmp - out
render 0 <<'END'
input voice soft.wav
twice(voice) = sh -c 'cat {voice}; ln -sf other.wav soft.wav; cat {voice}'
output twice
END
cat first first | cmp - out
