#!/usr/bin/env python3
# Processes that join by --name.
import json
import os
import re
import shutil
import signal
import subprocess
import time
import unittest
from pathlib import Path

from office import PROGRAM, Office, alone, children_of, processes_with, run, unique


class Names(Office):
    def test_a_restarted_program_and_a_later_job_are_in_the_episode(self):
        intake = self.worker("intake", "aid/a.db")
        mail = self.worker("mail", "spool/c")
        old_payroll = self.worker(unique("payroll"), "aid/b.db")
        names = [unique("payroll"), unique("backup")]
        recording = self.record("--every=200ms", given=[intake, mail], names=names)
        self.assertEqual(json.loads(recording.lines[0])["names"], names)
        warning = recording.process.stderr.readline()
        self.assertEqual(warning, f"stalls: no running process is named {names[1]} yet\n")

        recording.wait_for(old_payroll, "working")
        old_payroll.kill()
        payroll = self.worker(names[0], "aid/b.db")
        backup = self.worker(names[1], "aid/c.tar")
        recording.wait_for(backup, "same_files", times=2)
        self.stall(backup)
        recording.wait_for(backup, "waiting", times=3)
        self.stall(payroll)
        self.stall(intake)
        recording.wait_for(intake, "waiting", times=6)

        report = recording.report()
        print(report)
        self.assertRegex(report, "^Watched 5 programs .* found 1 episode")
        self.assertRegex(report, r"location\n +100% +1 of 1 +3 of 3 +0 of 1  folder \S*/aid \(")
        self.assertRegex(report, rf"name\n +2 +1 +0  {names[0]}\n +1 +1 +1  {names[1]}\n")
        self.assertRegex(report, rf"\({payroll.pid}\) +1 stall, .* in all; joined after")

    @alone  # Every other test's samplers would join under "exe".
    def test_who_joins_and_who_doesnt(self):
        # Linux cuts the long name in the middle of a character.
        web, long, odd = unique("web"), unique("x").ljust(14, "-") + "\u00e9t\u00e9", unique("-a) \udcff")
        given, zombie = self.named(web), self.named(web, "pass")
        os.waitid(os.P_PID, zombie.pid, os.WEXITED | os.WNOWAIT)
        fickle = self.named(web, f"input(); rename('other'); input(); rename({web!r}); input()")
        escaped = odd.replace("\udcff", "\U0010feff")  # A recording has this for a byte that isn't UTF-8.
        expected = [(fickle.pid, web), (self.named(long).pid, long), (self.named(odd).pid, escaped)]

        own = [Path(PROGRAM).name, "exe"]
        recording = self.record("--files-every=20ms", given=[given], names=[web, long, long + "s", odd, *own])
        for _ in range(3):
            recording.wait_for(fickle, "name")
            recording.wait_for(fickle, "same_files", times=10)
            ours = [recording.process.pid, *children_of(recording.process)]
            print(file=fickle.stdin, flush=True)
        recording.wait_for(fickle, "exit")

        joinings = recording.joinings()
        self.assertCountEqual([each for each in joinings if each[1] not in own], expected)
        self.assertEqual([pid for pid, _ in joinings if pid in ours], [])

    def test_a_search_that_is_stuck_holds_up_neither_the_sampling_nor_the_report(self):
        web = self.worker(unique("web"), "aid/a")
        recording = self.record(names=[unique("web")])
        recording.wait_for(web, "working")
        [searcher] = set(children_of(recording.process)) & set(processes_with("cmdline", "\0search\0"))

        self.make_unkillable(searcher)
        os.kill(searcher, signal.SIGSTOP)
        self.stall(web)
        recording.wait_for(web, "waiting", times=15)

        began = time.monotonic()
        self.assertRegex(recording.report(), rf"\({web.pid}\) +1 stall")
        self.assertLess(time.monotonic() - began, 4)

    def test_short_lived_workers_use_up_no_processes_or_files(self):
        job, stuck = unique("job"), unique("stuck")
        os.symlink(shutil.which("sleep"), job)
        first = self.named(stuck)
        few_files = ["sh", "-c", 'ulimit -n 256; exec "$@" > recording.jsonl', "sh"]
        recorder = self.start(*few_files, PROGRAM, "record", "--name", job, "--name", stuck, "--files-every=20ms")

        # Even a sampler that's stuck is cleared away once its process has exited.
        while not (lister := processes_with("cmdline", f"\0--pid\0{first.pid}\0--reading\0files\0")):
            time.sleep(0.05)
        time.sleep(0.5)
        os.kill(lister[0], signal.SIGSTOP)
        files = len(os.listdir(f"/proc/{recorder.pid}/fd")) if os.geteuid() == 0 else None
        first.kill()

        # Many of them end between being found and being sampled.
        for _ in range(40):
            for worker in [subprocess.Popen([f"./{job}", str(life / 100)]) for life in range(1, 11)]:
                worker.wait()

        while len(children_of(recorder)) > 1:
            time.sleep(0.05)
        if files is not None:
            self.assertLess(len(os.listdir(f"/proc/{recorder.pid}/fd")), files)

        recorder.send_signal(signal.SIGINT)
        self.assertEqual(recorder.communicate()[1], f"stalls: no running process is named {job} yet\n")
        report = run("report", input=Path("recording.jsonl").read_text()).stdout
        self.assertGreater(int(re.search(rf"(\d+) +0 +0  {job}", report)[1]), 100)

    def test_a_crowd_joins_and_the_end_may_come_while_it_does(self):
        name = unique("crowd")
        os.symlink(shutil.which("sleep"), name)
        crowd = sorted((self.start(f"./{name}", 60) for _ in range(150)), key=lambda each: each.pid)
        self.assertNotIn("its sampler", run("watch", "--name", name, "--for=100ms").stderr)

        for last in (crowd[0], crowd[-1]):
            recording = self.record("--every=1s", "--files-every=1h", names=[name])
            recording.wait_for(last, "working")
            report = recording.report()
            self.assertEqual(recording.process.stderr.read(), "")
        self.assertRegex(report, "^Watched 150 programs")


unittest.main()
