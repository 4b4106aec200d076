# A stand-in for an office program. It holds the files that its arguments name, and stalls once for
# each line of input, until somebody opens the named pipe on that line. In place of a file, --queue
# has it hold a message queue and secret memory, where Linux allows them.
#
# The stall is real, and needs no slow disk: posix_spawn waits uninterruptibly for its child to start
# a program, and this child has to open the pipe first. It's not the main thread that waits.
import ctypes
import os
import resource
import sys
import threading

SYS_MEMFD_SECRET = 447


def hold_file(path):
    os.makedirs(os.path.dirname(path), exist_ok=True)
    os.open(path, os.O_CREAT | os.O_RDONLY)


def hold_queue():
    libc, queue = ctypes.CDLL(None), f"/jobs{os.getpid()}".encode()
    libc.mq_open(queue, os.O_CREAT | os.O_RDWR, 0o600, None)
    libc.mq_unlink(queue)
    libc.syscall(SYS_MEMFD_SECRET, 0)


def stall_on_request():
    # The child has this thread's name, and would otherwise match the worker's and join.
    with open("/proc/thread-self/comm", "w") as comm:
        comm.write("helper")
    for line in sys.stdin:
        open_pipe = (os.POSIX_SPAWN_OPEN, 0, line.strip(), os.O_RDONLY, 0)
        os.waitpid(os.posix_spawn("/bin/true", ["true"], {}, file_actions=[open_pipe]), 0)


name, *held = sys.argv[1:]
with open("/proc/self/comm", "w") as comm:
    comm.write(name)
_, most_files = resource.getrlimit(resource.RLIMIT_NOFILE)
resource.setrlimit(resource.RLIMIT_NOFILE, (most_files, most_files))
for each in held:
    if each == "--queue":
        hold_queue()
    else:
        hold_file(each)
threading.Thread(target=stall_on_request).start()
print("ready", flush=True)
