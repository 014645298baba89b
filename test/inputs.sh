#!/bin/sh
# Recordings are played through a patch, in its format.
set -eu
. "$(dirname "$0")/common.sh"

# These patches are in another folder.
mkdir song

# 24-bit stereo, with other chunks before and after it.
{
  printf 'RIFFR\0\0\0WAVEfmt \20\0\0\0\1\0\2\0\0\20\0\0\0`\0\0\6\0\30\0bext\3\0\0\0odd\0'
  printf 'data\22\0\0\0\0\1\0\177\2\0\302\200\1\0\302\277\177\177\177\0\0\0LIST\10\0\0\0INFOnote'
} > 'song/first voice.wav'
for file in "'first voice.wav'" '../song/first\ voice.wav' "'$here/song/first voice.wav'"; do
  cat > song/patch <<END
input voice $file
prime voice 1ms
check(voice) = sh -c 'echo \$PATCH_RATE \$PATCH_CHANNELS > format; cat'
output check
END
  render_file 0 song/patch
  holds 0 0 0 0 0 0 0 0 1 2 385 -16446 32639 0
  [ "$(cat song/format)" = "4096 2" ] || die "the format was $(cat song/format)"
done

# --in is relative to the working folder, and the line's own file is ignored. These are floats.
mkdir recordings
{
  printf '\0\0\0?\0\0\0>\0\0\0@\0\0\0\0\0\0\0008\0\0\0\0\0\0\0008\0\0\0009'
  printf '\0\0\302\276\0\0\0\0\0\302\200\177\0\0\0?'
} | wav float 2048 2 > recordings/b=1.wav
for file in gone.wav ../out ''; do
  cat > song/patch <<END
channels 1
input voice $file
check(voice) = sh -c 'echo \$PATCH_RATE \$PATCH_CHANNELS > format; cat'
output check
END
  render_file 0 song/patch --in voice=recordings/b=1.wav
  holds 10240 32767 1 3 -6208 8192
  [ "$(cat song/format)" = "2048 1" ] || die "the format was $(cat song/format)"
done

# The patch takes the highest rate and the most channels.
printf '\0\20\0\20\0\20\0\20\0\20' | wav 16 2048 1 > a.wav
printf '\1\0\2\0\3\0\4\0' | wav 16 5120 2 > b.wav
render 0 --in low=a.wav --in high=b.wav <<'END'
input low
input high
check(low, high) = sh -c 'echo $PATCH_RATE $PATCH_CHANNELS: $(wc -c < {low}): $(od -An -td2 {high})'
output check
END
renders "5120 2: 52: 1 2 3 4"

# An input may be rendered, and may be empty.
for audio in abcd ''; do
  printf "$audio" | wav 16 8000 2 > voice.wav
  printf 'input voice voice.wav\noutput voice\n' > plain
  "$PROGRAM" render plain -o out.wav
  cmp out.wav voice.wav
done

# The readers are a whole recording apart, and the ceiling has no room for that.
printf "rate 48000\nchannels 2\nnoise = sh -c 'seq 500000 | head -c 3000000'\noutput noise\n" > make
"$PROGRAM" render make -o voice.wav
render 0 --ceiling 512K <<'END'
input voice voice.wav
twice(voice) = cat {voice} {voice}
output twice
END
says_nothing
md5sum < out | grep -q d9a6ab6c059dbeb1b61d37c8931b9081 || die "the recording wasn't played twice"

# Readers that go at once, in turn and at their own speeds get the same audio, with no room to grow.
seq 9000 | head -c 30000 | wav 24 48000 2 > short.wav
printf 'rate 44100\ninput voice short.wav\nprime voice 3f\noutput voice\n' | render 0
mv out whole
for buffer in 1 333 64K; do
  render 0 --buffer $buffer <<'END'
rate 44100
input voice short.wav
prime voice 3f
quick(voice) = sh -c 'cat > quick'
slow(voice) = sh -c 'sleep 0.2; dd bs=7 status=none > slow'
start(voice) = sh -c 'head -c 5 > start'
all(quick, slow, start, voice) = cat {quick} {slow} {start} {voice} {voice}
output all
END
  says_nothing
  cat whole whole | cmp - out
  cmp whole quick
  cmp whole slow
  head -c 5 whole | cmp - start
done

# A buffer further on still grows, and a loop that a recording feeds can still starve.
render 0 <<'END'
input voice voice.wav
copy(voice) = cat
twice(copy) = cat {copy} {copy}
output twice
END
says "copy -> twice now holds"
if grep -v "copy -> twice" log; then die "another buffer grew"; fi
render 3 <<'END'
input dry voice.wav
wet(dry, back) = @mix {dry} {back}
back(wet) = @gain 0.5
output wet
END
says "starved loop: wet -> back -> wet"

# refuses EXIT_CODE FILE MESSAGE [LINE]: that's said before any filter starts.
refuses() {
  printf good > out
  render "$1" <<END
input voice $2
start(voice) = sh -c 'touch started; head -c 2'
output start
${4:-}
END
  says "$2: $3"
  renders good
  [ ! -e started ] || die "a filter was started"
}

mkfifo pipe.wav
{ wav_header 16 4096 1 40; printf ababababababababababababababab; } > cut.wav
printf abcdefg | wav 24 4096 2 > ragged.wav
{ wav_header 16 4096 1 0; head -c 16 /dev/zero; printf abababab; } > unfinished.wav
wav_header 16 4096 1 8192 > wrapped.wav
truncate -s $((44 + (1 << 32) + 8192)) wrapped.wav
refuses 1 unfinished.wav "its header says that it has no audio"
refuses 1 wrapped.wav "4 GiB or more of it lies past the audio that its header gives"
refuses 1 gone.wav "no such file or folder"
refuses 1 song "it's a folder"
refuses 1 pipe.wav "it isn't a regular file"
refuses 1 /dev/zero "it isn't a regular file"
refuses 1 whole "it isn't a WAV file"
refuses 1 cut.wav "it has 30 bytes of audio, and its header says 40"
refuses 1 ragged.wav "its audio ends inside a frame"
refuses 2 voice.wav "it has 2 channels, and the patch has 3" "channels 3"
refuses 2 voice.wav "its rate of 48000 and the patch's of 1499 are more than 32 times" "rate 1499"
