# For sleepers.sh: a filter that's waiting for its input, and also for a program outside the patch.
#   sleeper.py sleep HOW   is the filter, which writes "go" once it's woken
#   sleeper.py wake HOW    is that program, which wakes it after a while
import ctypes, fcntl, mmap, os, select, socket, sys, threading, time

role, how = sys.argv[1:]
libc = ctypes.CDLL(None)


def shared_memory():
    file = os.open("memory", os.O_RDWR | os.O_CREAT)
    os.ftruncate(file, 4096)
    return (ctypes.c_char * 4096).from_buffer(mmap.mmap(file, 4096))


# Each of these gives the function that sleeps, and the one that wakes it.
def semaphore():
    memory = shared_memory()
    if role == "wake":
        libc.sem_init(memory, 1, 0)
    return lambda: libc.sem_wait(memory), lambda: libc.sem_post(memory)


def named_semaphore():
    libc.sem_open.restype = ctypes.c_void_p
    name = b"/patchrun-test-%d" % os.stat(".").st_ino
    found = ctypes.c_void_p(libc.sem_open(name, os.O_CREAT, 0o600, 0))
    if role == "sleep":
        libc.sem_unlink(name)
    return lambda: libc.sem_wait(found), lambda: libc.sem_post(found)


def mutex():
    memory, options = shared_memory(), ctypes.create_string_buffer(64)
    if role == "wake":
        libc.pthread_mutexattr_init(options)
        libc.pthread_mutexattr_setpshared(options, 1)
        libc.pthread_mutex_init(memory, options)
        libc.pthread_mutex_lock(memory)
    return lambda: libc.pthread_mutex_lock(memory), lambda: libc.pthread_mutex_unlock(memory)


def file_lock():
    file = os.open("lock", os.O_RDWR | os.O_CREAT)
    if role == "wake":
        fcntl.flock(file, fcntl.LOCK_EX)
    return lambda: fcntl.flock(file, fcntl.LOCK_EX), lambda: os.close(file)


def datagram():
    own = socket.socket(socket.AF_UNIX, socket.SOCK_DGRAM)
    if role == "sleep":
        own.bind("socket")
    return lambda: os.read(own.fileno(), 1), lambda: own.sendto(b"!", "socket")


def on_pipe(sleep):
    pipe = os.open("fifo", os.O_RDWR)
    return lambda: sleep(pipe), lambda: os.write(pipe, b"!")


def pipe():
    return on_pipe(lambda pipe: os.read(pipe, 1))


def polled_pipe():
    return on_pipe(lambda pipe: select.select([0, pipe], [], []))


def spliced_pipe():
    return on_pipe(lambda pipe: os.splice(pipe, os.pipe()[1], 1))


def wait_for(name):
    while not os.path.exists(name):
        time.sleep(0.01)


if role == "wake":
    _, wake = globals()[how]()
    open("ready", "w")
    wait_for("asleep")
    time.sleep(0.5)
    wake()
    wait_for("done")
else:
    wait_for("ready")
    sleep, _ = globals()[how]()
    threading.Thread(target=os.read, args=[0, 1]).start()
    open("asleep", "w")
    sleep()
    open("done", "w")
    os.write(1, b"go")
    os._exit(0)
