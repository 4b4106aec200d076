# Stages a small freeze to try the tool on, as README.md shows. It needs no slow disk.
#
# It prints the numbers of three stand-ins for office programs, and goes on in the background. Two
# of them stall, one after the other. All three exit within five seconds, and their files go too.
import os
import subprocess
import sys
import tempfile
import time
from pathlib import Path
from subprocess import PIPE

WORKER = Path(__file__).resolve().parent.parent / "test" / "worker.py"


def start(name, *paths):
    worker = subprocess.Popen([sys.executable, WORKER, name, *paths], stdin=PIPE, stdout=PIPE, text=True)
    worker.stdout.readline()
    return worker


def stall(worker):
    """Returns a named pipe, which ends the stall when it's opened."""
    pipe = f"pipe-{worker.pid}"
    os.mkfifo(pipe)
    print(pipe, file=worker.stdin, flush=True)
    return pipe


def stage():
    intake = start("intake", "aid/cases.db", "log/intake")
    payroll = start("payroll", "aid/pay.db", "log/payroll")
    mail = start("mail", "spool/inbox", "log/mail")
    print(intake.pid, payroll.pid, mail.pid, flush=True)
    os.close(sys.stdout.fileno())  # The shell's $(...) waits for this.

    pipes = []
    for victim in (intake, payroll):
        time.sleep(1)
        pipes.append(stall(victim))
    time.sleep(1.5)
    for pipe in pipes:
        os.close(os.open(pipe, os.O_RDWR))

    time.sleep(0.5)
    for worker in (intake, payroll, mail):
        worker.communicate()


if os.fork() == 0:
    with tempfile.TemporaryDirectory(prefix="office-") as folder:
        os.chdir(folder)
        stage()
