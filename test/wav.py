# wav.py ENCODING RATE CHANNELS BYTES: prints a WAV file's header, for that much audio to follow.
# ENCODING is 8, 16, 24, 32 or float.
import struct
import sys

tag, bits = (3, 32) if sys.argv[1] == "float" else (1, int(sys.argv[1]))
rate, channels, size = map(int, sys.argv[2:])
frame = channels * bits // 8
sys.stdout.buffer.write(struct.pack(
    "<4sI8sIHHIIHH4sI", b"RIFF", min(size + 36, 2**32 - 1), b"WAVEfmt ", 16, tag, channels, rate,
    rate * frame % 2**32, frame, bits, b"data", size))
