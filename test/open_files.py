#!/usr/bin/env python3
# What's recorded of a program's open files, and what's read to find that out.
import os
import re
import shutil
import subprocess
import sys
import textwrap
import unittest
from pathlib import Path
from subprocess import PIPE

from office import Office, run, unique


class OpenFiles(Office):
    def paths_of(self, code):
        """Runs the code in a process of its own, and returns what's recorded of its open paths."""
        holder = self.start(sys.executable, "-c", f"import os\n{code}\nprint(flush=True)\ninput()")
        self.assertEqual(holder.stdout.readline(), "\n")
        recording = self.record("--every=200ms", given=[holder])
        _, listing = recording.wait_for(holder, "files")
        mounts = {mount["id"]: mount for mount in listing["mounts"]}
        return [{**each, "mount": mounts[each["mount"]]} for each in listing["paths"]]

    def check_what_is_read(self, intake, argument, also_read):
        self.stall(intake)

        # With -y, strace names the file behind each descriptor, however it was reached.
        strace = ["strace", "-ff", "-y", "-s", "4096", "-o", f"trace{intake.pid}", "-e", "trace=%file"]
        result = run("watch", argument, "--for=3s", "--min-victims=1", under=strace)
        self.assertIn("/suspect (", result.stdout)

        calls = [line for file in Path().glob(f"trace{intake.pid}.*") for line in file.read_text().splitlines()]
        near_suspects = [call for call in calls if re.search(r"suspect|/fd/[./]*\d|/cwd|\d/root", call)]
        self.assertTrue(near_suspects)
        for call in near_suspects:
            if re.search(r'"/proc/self/fd/1".* = \d+<pipe:', call):
                continue  # The runtime reopens its own output pipe.
            self.assertRegex(call, r'^readlink(at)?\([^"]*"/proc/\d+/task/\d+/(fd/\d+|cwd|root)"')

        # Nor does it go by way of exe or map_files, or read what waits for a lock, as maps does.
        folders = rf"(?<=[<\"])(?:/proc/)?{intake.pid}/([^\">]*)"
        named = {re.sub(r"\d+", "N", path) for call in calls for path in re.findall(folders, call)}
        files = ["stat", "fd", "fd/N", "fdinfo/N", "cwd", "root", "mountinfo"]
        self.assertEqual(named, {"task", *also_read, *(f"task/N/{file}" for file in files)})

    def test_a_chroot_changes_nothing_about_what_is_held(self):
        if subprocess.run([sys.executable, "-c", "import os; os.chroot('/')"], stderr=PIPE).returncode:
            self.skipTest("needs chroot")

        # The first root is a plain folder, and the second is a mount point.
        os.makedirs("jail/aid", exist_ok=True)
        for root, folder in [(os.path.abspath("jail"), "aid"), ("/proc", "sys")]:
            hold = f"os.chdir({root!r}); os.open('.', os.O_DIRECTORY); os.chdir({folder!r})"
            with self.subTest(root):
                self.assertEqual(self.paths_of(f"{hold}; os.chroot({root!r})"), self.paths_of(hold))

    def test_a_temporary_file_isnt_a_folder(self):
        paths = self.paths_of("os.open('.', os.O_TMPFILE | os.O_RDWR)")
        self.assertEqual([each["path"] for each in paths if each["is_folder"]], [os.getcwd()])

    def test_however_a_file_is_opened_only_a_folder_is_called_one(self):
        # It tries every pair of flags on a file and on a folder, and keeps each that Linux allows.
        paths = self.paths_of(textwrap.dedent("""
            flags = {getattr(os, name) for name in dir(os) if name.startswith("O_")}
            for both in {one | other for one in flags for other in flags}:
                os.makedirs(f"ways/{both}/folder")
                open(f"ways/{both}/file", "w").close()
                for name in ("file", "folder"):
                    try:
                        os.open(f"ways/{both}/{name}", both)
                    except OSError:
                        pass
        """))
        folders = {each["path"] for each in paths if each["is_folder"]}
        self.assertIn(os.path.abspath(f"ways/{os.O_DIRECTORY | os.O_CLOEXEC}/folder"), folders)
        self.assertEqual([path for path in folders if not os.path.isdir(path)], [])

    def test_a_message_queue_or_secret_memory_isnt_a_location(self):
        # Where Linux allows neither, it only holds its working folder.
        holder = self.worker("holder", "--queue")
        recording = self.record("--every=200ms", given=[holder])
        self.stall(holder)
        recording.wait_for(holder, "waiting", times=6)

        report = recording.report("--min-victims=1")
        self.assertIn(f"folder {os.getcwd()} (", report)
        self.assertNotIn("unlisted mount", report)

    @unittest.skipUnless(shutil.which("strace"), "needs strace")
    def test_never_touches_a_suspect_file(self):
        intake = self.worker("intake", "suspect/a.db")
        self.check_what_is_read(intake, intake.pid, set())

    @unittest.skipUnless(shutil.which("strace"), "needs strace")
    def test_nor_does_a_search(self):
        intake = self.worker(unique("intake"), "suspect/a.db")
        self.check_what_is_read(intake, f"--name={unique('intake')}", {"comm"})


unittest.main()
