#!/usr/bin/env python3
# When sampling ends, and what it leaves behind.
import json
import os
import signal
import time
import unittest

from office import PROGRAM, Office, run, samplers_of


class Ending(Office):
    def test_watch_reports_at_a_signal_and_leaves_no_sampler_behind(self):
        mail = self.worker("mail", "spool/c")
        for how in (signal.SIGINT, signal.SIGTERM, signal.SIGKILL):
            watch = self.start(PROGRAM, "watch", mail.pid, mail.pid)
            while len(samplers_of(mail)) < 2:
                time.sleep(0.05)
            time.sleep(1)
            watch.send_signal(how)
            report = watch.stdout.read()
            if how != signal.SIGKILL:
                self.assertEqual(watch.wait(), 0)
                self.assertRegex(report, "^Watched 1 program .* found 0 episodes")
            while samplers_of(mail):
                time.sleep(0.05)

    def test_the_report_comes_out_though_a_sampler_cant_be_killed(self):
        mail = self.worker("mail", "spool/c")
        watch = self.start(PROGRAM, "watch", mail.pid)
        while len(stuck := samplers_of(mail)) < 2:
            time.sleep(0.05)
        time.sleep(1)

        for pid in stuck:
            if not self.make_unkillable(pid):
                self.skipTest("needs ptrace")
            os.kill(pid, signal.SIGSTOP)

        watch.send_signal(signal.SIGINT)
        self.assertEqual(watch.wait(timeout=4), 0)
        self.assertRegex(watch.stdout.read(), "^Watched 1 program")

    def test_goes_on_under_nohup(self):
        mail = self.worker("mail", "spool/c")
        recording = self.record(given=[mail], tool=["nohup", PROGRAM])
        recording.wait_for(mail, "working")
        recording.process.send_signal(signal.SIGHUP)
        recording.wait_for(mail, "working", times=10)

    def test_nothing_is_lost_if_the_recording_is_held_up_until_its_end(self):
        idle = self.start("sleep", 60)
        recorder = self.start(PROGRAM, "record", "--for=2s", idle.pid)

        # With the pipe full, the recorder is stuck as it would be on a disk that has frozen.
        while len(samplers_of(idle)) < 2:
            time.sleep(0.05)
        with open(f"/proc/{recorder.pid}/fd/1", "wb", buffering=0) as pipe:
            os.set_blocking(pipe.fileno(), False)
            while pipe.write(b"\n"):
                pass

        time.sleep(3)
        events = [json.loads(line) for line in recorder.stdout if line.strip()][1:]
        self.assertGreater(max(event["at"] for event in events if event["saw"] == "working"), 1500)

    def test_watch_ends_when_its_programs_have_exited(self):
        result = run("watch", self.start("sleep", 2).pid, 4194304)
        self.assertEqual(result.returncode, 0)
        self.assertRegex(result.stdout, r"sleep \(\d+\) .*exited after")
        self.assertIn("process 4194304: couldn't read its state: no such process", result.stderr)

    def test_watch_doesnt_wait_for_a_listing_once_its_programs_have_exited(self):
        watch = self.start(PROGRAM, "watch", self.start("sleep", 1).pid, "--files-every=1h")
        self.assertEqual(watch.wait(timeout=10), 0)

    def test_fails_if_nothing_can_be_sampled(self):
        result = run("watch", 4194304)
        self.assertEqual((result.returncode, result.stdout), (1, ""))
        self.assertEqual(run("watch").returncode, 2)

    def test_with_a_name_it_waits_for_nobody_until_the_end(self):
        began = time.monotonic()
        result = run("watch", "--name", "nobody-has-it", "--for", "1s")
        self.assertGreater(time.monotonic() - began, 1)
        self.assertEqual((result.returncode, result.stdout), (1, ""))
        self.assertIn("nobody-has-it", result.stderr)


unittest.main()
