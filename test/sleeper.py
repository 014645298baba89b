# For sleepers.sh: a filter that's waiting for its input, and also for a program outside the patch.
#   sleeper.py sleep HOW   is the filter, which writes "go" once it's woken
#   sleeper.py wake HOW    is that program, which wakes it after a while
import ctypes, mmap, os, sys, threading, time

role, how = sys.argv[1:]
libc = ctypes.CDLL(None)


def shared_memory():
    file = os.open("memory", os.O_RDWR | os.O_CREAT)
    os.ftruncate(file, 4096)
    return (ctypes.c_char * 4096).from_buffer(mmap.mmap(file, 4096))


# Each of these gives the function that sleeps, and the one that wakes it.
def semaphore():
    memory = shared_memory()
    if role == "wake":
        libc.sem_init(memory, 1, 0)
    return lambda: libc.sem_wait(memory), lambda: libc.sem_post(memory)


def wait_for(name):
    while not os.path.exists(name):
        time.sleep(0.01)


if role == "wake":
    _, wake = globals()[how]()
    open("ready", "w")
    wait_for("asleep")
    time.sleep(0.5)
    wake()
    wait_for("done")
else:
    wait_for("ready")
    sleep, _ = globals()[how]()
    threading.Thread(target=os.read, args=[0, 1]).start()
    open("asleep", "w")
    sleep()
    open("done", "w")
    os.write(1, b"go")
    os._exit(0)
