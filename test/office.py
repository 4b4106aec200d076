# What the scripts in this folder share. Each runs the built program, $PROGRAM, against real
# processes, some of them in real uninterruptible waits.
import ctypes
import fcntl
import json
import os
import signal
import subprocess
import sys
import unittest
from pathlib import Path
from subprocess import PIPE

PROGRAM = os.environ["PROGRAM"]
WORKER = Path(__file__).with_name("worker.py")
PTRACE_SEIZE, PTRACE_DETACH, PTRACE_O_TRACEEXIT = 0x4206, 17, 0x40


def ptrace(request, pid, data):
    return ctypes.CDLL(None).ptrace(*map(ctypes.c_long, (request, pid, 0, data)))


def run(*arguments, input=None, under=()):
    command = [*under, PROGRAM, *map(str, arguments)]
    return subprocess.run(command, input=input, capture_output=True, text=True, timeout=30)


def processes_with(file, text):
    found = []
    for folder in Path("/proc").glob("[0-9]*"):
        try:
            if text.encode() in (folder / file).read_bytes():
                found.append(int(folder.name))
        except (FileNotFoundError, ProcessLookupError):
            pass
    return found


def samplers_of(worker):
    return processes_with("cmdline", f"\0sample\0--pid\0{worker.pid}\0")


def children_of(process):
    return processes_with("status", f"\nPPid:\t{process.pid}\n")


def unique(name):
    """Returns a name that no other process on this machine has."""
    return f"{name}{os.getpid()}"


def sight(event):
    """Returns the kind of what a line saw, and its detail if it has one."""
    saw = event["saw"]
    return (saw, None) if isinstance(saw, str) else next(iter(saw.items()))


class Recording:
    def __init__(self, process):
        self.process = process
        self.lines = [process.stdout.readline()]

    def wait_for(self, worker, *kinds, times=1):
        """Reads on until that many of its lines are of those kinds. Returns the last as `sight` does."""
        while times > 0:
            self.lines.append(self.process.stdout.readline())
            event = json.loads(self.lines[-1])
            kind, detail = sight(event)
            times -= event["pid"] == worker.pid and kind in kinds
        return kind, detail

    def wait_for_warning(self, text):
        """The warning of a name that matches nothing also shows that the searcher has started."""
        assert any(text in line for line in self.process.stderr)

    def joinings(self):
        events = [json.loads(line) for line in "".join(self.lines).splitlines()[1:]]
        return [(event["pid"], sight(event)[1]) for event in events if sight(event)[0] == "joined"]

    def report(self, *options):
        self.process.send_signal(signal.SIGINT)
        self.lines.append(self.process.stdout.read())
        assert self.process.wait() == 0
        return run("report", *options, input="".join(self.lines)).stdout


def alone(test):
    """Marks a test that no other script's may run beside."""
    test.is_alone = True
    return test


class Office(unittest.TestCase):
    def setUp(self):
        # The scripts run side by side, so they take turns by a lock on this file.
        lock = open(__file__)
        self.addCleanup(lock.close)
        is_alone = hasattr(getattr(self, self._testMethodName), "is_alone")
        fcntl.flock(lock, fcntl.LOCK_EX if is_alone else fcntl.LOCK_SH)

        signal.signal(signal.SIGALRM, lambda *_: self.fail("it took too long"))
        signal.alarm(40)
        self.addCleanup(signal.alarm, 0)

    def start(self, *command):
        command = list(map(str, command))
        process = subprocess.Popen(command, stdin=PIPE, stdout=PIPE, stderr=PIPE, text=True)
        self.addCleanup(process.communicate)
        self.addCleanup(process.kill)
        return process

    def worker(self, name, *held):
        """Starts worker.py, which holds those files, and which `stall` can stall."""
        process = self.start(sys.executable, WORKER, name, *held)
        self.assertEqual(process.stdout.readline(), "ready\n")
        return process

    def record(self, *options, given=(), names=(), tool=(PROGRAM,)):
        """Starts to record the given processes, and any with those names."""
        watched = [process.pid for process in given] + [f"--name={name}" for name in names]
        return Recording(self.start(*tool, "record", *options, *watched))

    def named(self, name, code="input()"):
        """Runs the code in a process of that name, which can call rename."""
        rename = "def rename(name): open('/proc/self/comm', 'wb').write(os.fsencode(name))"
        code = f"import os, time\n{rename}\nrename({name!r})\nprint(flush=True)\n{code}"
        process = self.start(sys.executable, "-c", code)
        self.assertEqual(process.stdout.readline(), "\n")
        return process

    def stall(self, worker):
        """Returns a function that ends the stall."""
        pipe = f"pipe-{worker.pid}"
        os.mkfifo(pipe)
        print(pipe, file=worker.stdin, flush=True)

        def release():
            os.close(os.open(pipe, os.O_RDWR))

        self.addCleanup(release)
        return release

    def make_unkillable(self, pid):
        """Returns False where that isn't allowed."""
        # A traced process that's killed lingers, with its streams open, until its tracer lets it go.
        # To its parent, that's just like one that's stuck in the kernel.
        if ptrace(PTRACE_SEIZE, pid, PTRACE_O_TRACEEXIT) != 0:
            return False
        self.addCleanup(ptrace, PTRACE_DETACH, pid, 0)
        return True
