#!/usr/bin/env python3
# Real stalls, from the sampling to the ranking.
import os
import re
import signal
import unittest
from pathlib import Path

from office import PROGRAM, Office, samplers_of


class Ranking(Office):
    def test_finds_the_shared_folder_while_one_programs_samplers_are_stuck(self):
        intake = self.worker("intake", "aid files/cases/a.db", "log/intake")
        payroll = self.worker("payroll", "aid files/pay\udcff/b.db", "log/payroll")
        mail = self.worker("mail", "spool/c", "log/mail")
        unseen = self.worker("unseen", "aid files/d")
        recording = self.record("--every=200ms", given=[unseen, payroll, intake, mail])
        recording.wait_for(mail, "same_files")

        stuck = samplers_of(unseen)
        self.assertEqual(len(stuck), 2)
        for pid in stuck:
            os.kill(pid, signal.SIGSTOP)

        release_intake = self.stall(intake)
        recording.wait_for(intake, "waiting", times=3)
        release_payroll = self.stall(payroll)
        recording.wait_for(payroll, "waiting", times=6)
        release_intake()
        release_payroll()
        recording.wait_for(payroll, "working", times=2)

        report = recording.report()
        print(report)
        here = re.escape(os.getcwd())
        self.assertIn("found 1 episode.", report)
        self.assertRegex(report, rf"location\n +100% +1 of 1 +2 of 2 +0 of 1  folder {here}/aid files \(")
        self.assertRegex(report, rf"apart\n.*\n +2 of 2 +1 of 1  folder {here}/log \(")
        self.assertRegex(report, r"\n  first +\+0.00s  intake .*\n  followed .* payroll ")
        self.assertIn(f"kept working: mail ({mail.pid})\n  couldn't tell: unseen", report)

    def test_the_readmes_first_example_ends_in_a_ranking(self):
        example = Path(__file__).resolve().parent.parent / "example" / "freeze.py"
        shell = self.start("sh", "-c", '"$0" watch $(python3 "$1")', PROGRAM, example)
        report, errors = shell.communicate()
        self.assertEqual((shell.returncode, errors), (0, ""))
        self.assertRegex(report, r"location\n +100% +1 of 1 +2 of 2 +0 of 1  folder \S*/aid \(")
        self.assertRegex(report, r"\n  first +\+0.00s  intake .*\n  followed .* payroll ")

    def test_a_time_that_the_report_prints_can_be_given_back_to_it(self):
        intake = self.worker("intake", "aid/a.db")
        recording = self.record("--every=200ms", given=[intake])
        recording.wait_for(intake, "working")
        self.stall(intake)
        recording.wait_for(intake, "waiting", times=6)

        whole = recording.report("--min-victims=1")
        onset = re.search(r"Episode 1 at (\S+),", whole)[1]
        self.assertEqual(recording.report("--min-victims=1", "--from", onset), whole)
        self.assertIn("found 0 episodes.\nLeft out 1 stall outside", recording.report("--to", onset))

    def test_many_programs_and_thousands_of_files(self):
        archive = self.worker("archive", *(f"aid/{number}/x" for number in range(3000)))
        intake = self.worker("intake", "aid/a.db")
        idle = [self.start("sleep", 60) for _ in range(100)]
        recording = self.record("--every=200ms", given=[archive, intake, *idle])
        recording.wait_for(idle[-1], "same_files", times=2)
        self.stall(archive)
        self.stall(intake)
        recording.wait_for(intake, "waiting", times=10)

        report = recording.report()
        self.assertRegex(report, r"location\n +100% +1 of 1 +2 of 2 +0 of 100  folder \S*/aid \(")
        self.assertIn("and 2991 more", report)


unittest.main()
