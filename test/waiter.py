# A filter that waits for its pipes in a chosen way, for waits.sh.
#   waiter.py read HOW WHERE    waits for standard input
#   waiter.py write HOW WHERE   writes the file ../numbers, and then discards standard input
import ctypes, os, select, signal, sys, threading, time

job, how, where = sys.argv[1:]


def wait_until_ready(pipe, event):
    if how == "poll":
        poll = select.poll()
        poll.register(pipe, event)
        poll.poll()


def read():
    wait_until_ready(0, select.POLLIN)
    os.read(0, 1)


def write():
    if how == "sendfile":
        file = os.open("../numbers", os.O_RDONLY)
        while os.sendfile(1, file, None, 65536):
            pass
    while os.read(0, 65536):
        pass


def work():
    {"read": read, "write": write}[job]()
    os._exit(0)


if where == "last-thread":
    threading.Thread(target=work).start()
    ctypes.CDLL(None).pthread_exit(None)
elif where == "resumed" and os.fork() == 0:
    for number in signal.SIGSTOP, signal.SIGCONT:
        time.sleep(0.1)
        os.kill(os.getppid(), number)
    os._exit(0)
else:
    work()
