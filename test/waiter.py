# A filter that waits for its pipes in a chosen way, for waits.sh and print_every_way.sh.
#   waiter.py read HOW WHERE    waits for standard input
#   waiter.py write HOW WHERE   writes the file ../numbers, and then discards standard input
import ctypes, os, select, signal, sys, threading, time

job, how, where = sys.argv[1:]


def wait_until_ready(pipe, event):
    if how == "poll":
        poll = select.poll()
        poll.register(pipe, event)
        poll.poll()
    elif how == "select":
        select.select(*([[pipe], []] if event == select.POLLIN else [[], [pipe]]), [])
    elif how == "epoll":
        with select.epoll() as epoll:
            epoll.register(pipe, event)
            epoll.poll()


def read():
    wait_until_ready(0, select.POLLIN)
    if how == "splice":
        os.splice(0, os.open("copy", os.O_WRONLY | os.O_CREAT), 1)
    elif how == "vector":
        os.readv(0, [bytearray(1)])
    else:
        os.read(0, 1)


def write():
    file = os.open("../numbers", os.O_RDONLY)
    if how == "sendfile":
        while os.sendfile(1, file, None, 65536):
            pass
    elif how == "splice":
        while os.splice(file, 1, 65536):
            pass
    else:
        pieces = list(iter(lambda: os.read(file, 4096), b""))
        os.close(file)
        for piece in pieces:
            wait_until_ready(1, select.POLLOUT)
            os.writev(1, [piece]) if how == "vector" else os.write(1, piece)
    while os.read(0, 65536):
        pass


def work():
    {"read": read, "write": write}[job]()
    os._exit(0)


if where == "thread":
    threading.Thread(target=work).start()
elif where == "joined":
    # Unlike Python's own join, this waits on a futex that isn't marked private.
    libc, thread, start = ctypes.CDLL(None), ctypes.c_void_p(), ctypes.CFUNCTYPE(None)(work)
    libc.pthread_create(ctypes.byref(thread), None, start, None)
    libc.pthread_join(thread, None)
elif where == "child" and os.fork() != 0:
    os.wait()
elif where == "last-thread":
    threading.Thread(target=work).start()
    ctypes.CDLL(None).pthread_exit(None)
elif where == "resumed" and os.fork() == 0:
    for number in signal.SIGSTOP, signal.SIGCONT:
        time.sleep(0.1)
        os.kill(os.getppid(), number)
    os._exit(0)
else:
    work()
