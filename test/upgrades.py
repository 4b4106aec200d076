#!/usr/bin/env python3
# The tool's own file is replaced, moved or removed during a run.
import os
import shutil
import unittest
from pathlib import Path

from office import PROGRAM, Office, unique

READINGS_OF_STATE = ("working", "waiting", "state_unreadable")


def install(tool):
    """Puts a release there, and returns its path."""
    shutil.copytree(f"{PROGRAM}.foreign", f"{tool}.foreign")
    shutil.copy(PROGRAM, tool)
    return os.path.abspath(tool)


def move_a_copy_over(tool):
    os.rename(shutil.copy(tool, f"{tool}.new"), tool)


def rename_and_copy(tool):
    os.rename(tool, f"{tool}.old")
    shutil.copy(PROGRAM, tool)


def remove_and_install(tool):
    shutil.rmtree(os.path.dirname(tool))
    install(tool)


def move_the_folder(tool):
    os.rename(os.path.dirname(tool), f"{os.path.dirname(tool)}.old")


def swap_the_folder(tool):
    move_the_folder(tool)
    install(tool)
    shutil.rmtree(f"{os.path.dirname(tool)}.old")


class Upgrades(Office):
    def check_a_job_is_sampled(self, recording, name):
        job = self.worker(name, "aid/a.db")
        kind, detail = recording.wait_for(job, *READINGS_OF_STATE)
        self.assertNotEqual(kind, "state_unreadable", detail)
        self.stall(job)
        recording.wait_for(job, "waiting", times=8)
        report = recording.report("--min-victims=1")
        self.assertRegex(report, r"1 of 1 .* folder \S*/aid \(")
        self.assertRegex(report, rf"\({job.pid}\) +1 stall, .* in all; joined after")
        self.assertEqual(recording.process.stderr.read(), "")
        job.kill()

    def test_a_job_that_starts_after_an_upgrade_is_sampled(self):
        tool = install("upgraded/stalls")
        job = unique("latejob")
        recording = self.record("--files-every=50ms", names=[job], tool=[tool])
        recording.wait_for_warning(job)
        move_a_copy_over(tool)
        self.check_a_job_is_sampled(recording, job)

    def test_however_the_tool_is_replaced_or_moved_just_the_job_joins_and_is_sampled(self):
        for change in (move_a_copy_over, rename_and_copy, remove_and_install, swap_the_folder, move_the_folder):
            with self.subTest(change.__name__):
                # The recorder has the link's name, and a sampler may have the file's.
                own, job = f"{unique('tool')} (deleted)", unique(change.__name__[:2] + change.__name__[-4:])
                tool = install(f"{change.__name__} \udcff/{own}")
                os.symlink(tool, change.__name__)
                recording = self.record("--files-every=50ms", names=[own, job], tool=[f"./{change.__name__}"])
                recording.wait_for_warning(job)
                change(tool)
                self.check_a_job_is_sampled(recording, job)
                self.assertEqual([name for _, name in recording.joinings()], [job])

    def test_with_no_tool_in_its_place_it_warns_and_goes_on_sampling_the_others(self):
        early, late = unique("early"), unique("late")
        for number, leftover in enumerate([None, "", "#!/bin/sh\necho hello\n"]):
            with self.subTest(leftover):
                tool = install(f"removed{number}/stalls")
                recording = self.record("--files-every=50ms", names=[early, late], tool=[tool])
                recording.wait_for_warning(late)
                watched = self.named(early)
                recording.wait_for(watched, "same_files", times=2)
                os.remove(tool)
                if leftover is not None:
                    Path(tool).write_text(leftover)
                    os.chmod(tool, 0o755)

                job = self.named(late)
                kind, detail = recording.wait_for(job, *READINGS_OF_STATE)
                self.assertEqual(kind, "state_unreadable")
                self.assertRegex(detail, "^its sampler ")
                recording.wait_for(watched, "working", times=3)
                self.assertRegex(recording.report(), rf"\({job.pid}\) .*couldn't read its state")
                self.assertIn(f"process {job.pid}: couldn't read its state", recording.process.stderr.read())
                for process in (watched, job):
                    process.kill()
                    process.wait()


unittest.main()
