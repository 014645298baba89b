# For print_every_way.sh: filters that print more than their reader has room for.
#   printer.py filter HOW        is the filter, which prints 400 lines and then writes "go"
#   printer.py PLACE PROGRAM...  runs a program, and is slow to read its messages from PLACE
import os, pty, select, socket, subprocess, sys, termios, threading, time

line = b"x" * 999 + b"\n"


def wait_for_room(how):
    if how == "select":
        select.select([], [2], [])
    elif how in ("both", "timed"):
        select.select([0], [2], [], 600 if how == "timed" else None)
    elif how == "poll":
        poll = select.poll()
        poll.register(2, select.POLLOUT)
        poll.poll()
    elif how == "epoll":
        with select.epoll() as epoll:
            epoll.register(0, select.EPOLLIN)
            epoll.register(2, select.EPOLLOUT)
            epoll.poll()


def print_lines(how):
    if how == "thread":
        threading.Thread(target=os.read, args=[0, 1]).start()
    for _ in range(400):
        wait_for_room(how)
        os.write(2, line)
    os.write(1, b"go")
    os._exit(0)


def read_slowly(place, command):
    if place == "socket":
        ours, theirs = (end.detach() for end in socket.socketpair())
    else:
        ours, theirs = pty.openpty() if place == "terminal" else os.pipe()
    if place == "terminal":
        termios.tcflow(theirs, termios.TCOOFF)  # This is what Ctrl-S does.
    child = subprocess.Popen(command, stderr=theirs)
    time.sleep(1)
    if place == "terminal":
        termios.tcflow(theirs, termios.TCOON)
    os.close(theirs)
    try:
        while piece := os.read(ours, 4096):
            os.write(1, piece)
            time.sleep(0.003)
    except OSError:
        pass  # This is how a terminal ends.
    sys.exit(child.wait())


if sys.argv[1] == "filter":
    print_lines(sys.argv[2])
else:
    read_slowly(sys.argv[1], sys.argv[2:])
