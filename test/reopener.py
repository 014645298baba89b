# For reopen_every_way.sh: a filter that copies a named pipe, and opens it again on the way.
#   reopener.py HOW FIRST OLD PAUSE PIPE
# It reads FIRST bytes, and then closes or keeps the OLD descriptor for PAUSE seconds.
import os, select, sys, threading, time

how, first, old, pause, path = sys.argv[1:]
pipe, audio = os.open(path, os.O_RDONLY), b""
while len(audio) < int(first) and (piece := os.read(pipe, int(first) - len(audio))):
    audio += piece
if old == "closed":
    os.close(pipe)
time.sleep(float(pause))

if how == "ticking":
    threading.Thread(target=time.sleep, args=[600], daemon=True).start()
name = f"/dev/fd/{pipe}" if how == "by-descriptor" else path
pipe = os.open(name, os.O_NONBLOCK if how in ("unblocked", "polling", "spinning") else os.O_RDONLY)
if how == "unblocked":
    os.set_blocking(pipe, True)
while True:
    try:
        piece = os.read(pipe, 65536)
    except BlockingIOError:
        if how == "polling":
            select.select([pipe], [], [], 0.01)
        continue
    if not piece:
        break
    audio += piece
sys.stdout.buffer.write(audio)
