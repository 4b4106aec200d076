#!/usr/bin/env python3
# Runs the built program, $PROGRAM, against real processes in real uninterruptible waits.
import ctypes
import json
import os
import re
import shutil
import signal
import subprocess
import sys
import textwrap
import time
import unittest
from pathlib import Path
from subprocess import PIPE

PROGRAM = os.environ["PROGRAM"]
WORKER = Path(__file__).with_name("worker.py")
PTRACE_SEIZE, PTRACE_DETACH, PTRACE_O_TRACEEXIT = 0x4206, 17, 0x40
READINGS_OF_STATE = ("working", "waiting", "state_unreadable")


def ptrace(request, pid, data):
    return ctypes.CDLL(None).ptrace(*map(ctypes.c_long, (request, pid, 0, data)))


def run(*arguments, input=None, under=()):
    command = [*under, PROGRAM, *map(str, arguments)]
    return subprocess.run(command, input=input, capture_output=True, text=True, timeout=30)


def processes_with(file, text):
    found = []
    for folder in Path("/proc").glob("[0-9]*"):
        try:
            if text.encode() in (folder / file).read_bytes():
                found.append(int(folder.name))
        except (FileNotFoundError, ProcessLookupError):
            pass
    return found


def samplers_of(worker):
    return processes_with("cmdline", f"\0sample\0--pid\0{worker.pid}\0")


def children_of(process):
    return processes_with("status", f"\nPPid:\t{process.pid}\n")


def unique(name):
    """Returns a name that no other process on this machine has."""
    return f"{name}{os.getpid()}"


def install(tool):
    """Puts a release there, and returns its path."""
    shutil.copytree(f"{PROGRAM}.foreign", f"{tool}.foreign")
    shutil.copy(PROGRAM, tool)
    return os.path.abspath(tool)


def move_a_copy_over(tool):
    os.rename(shutil.copy(tool, f"{tool}.new"), tool)


def rename_and_copy(tool):
    os.rename(tool, f"{tool}.old")
    shutil.copy(PROGRAM, tool)


def remove_and_install(tool):
    shutil.rmtree(os.path.dirname(tool))
    install(tool)


def move_the_folder(tool):
    os.rename(os.path.dirname(tool), f"{os.path.dirname(tool)}.old")


def swap_the_folder(tool):
    move_the_folder(tool)
    install(tool)
    shutil.rmtree(f"{os.path.dirname(tool)}.old")


def sight(event):
    """Returns the kind of what a line saw, and its detail if it has one."""
    saw = event["saw"]
    return (saw, None) if isinstance(saw, str) else next(iter(saw.items()))


class Recording:
    def __init__(self, process):
        self.process = process
        self.lines = [process.stdout.readline()]

    def wait_for(self, worker, *kinds, times=1):
        """Reads on until that many of its lines are of those kinds. Returns the last as `sight` does."""
        while times > 0:
            self.lines.append(self.process.stdout.readline())
            event = json.loads(self.lines[-1])
            kind, detail = sight(event)
            times -= event["pid"] == worker.pid and kind in kinds
        return kind, detail

    def wait_for_warning(self, text):
        """The warning of a name that matches nothing also shows that the searcher has started."""
        assert any(text in line for line in self.process.stderr)

    def joinings(self):
        events = [json.loads(line) for line in "".join(self.lines).splitlines()[1:]]
        return [(event["pid"], sight(event)[1]) for event in events if sight(event)[0] == "joined"]

    def report(self, *options):
        self.process.send_signal(signal.SIGINT)
        self.lines.append(self.process.stdout.read())
        assert self.process.wait() == 0
        return run("report", *options, input="".join(self.lines)).stdout


class Office(unittest.TestCase):
    def setUp(self):
        signal.signal(signal.SIGALRM, lambda *_: self.fail("it took too long"))
        signal.alarm(40)

    def start(self, *command):
        command = list(map(str, command))
        process = subprocess.Popen(command, stdin=PIPE, stdout=PIPE, stderr=PIPE, text=True)
        self.addCleanup(process.communicate)
        self.addCleanup(process.kill)
        return process

    def worker(self, name, *held):
        """Starts worker.py, which holds those files, and which `stall` can stall."""
        process = self.start(sys.executable, WORKER, name, *held)
        self.assertEqual(process.stdout.readline(), "ready\n")
        return process

    def record(self, *options, given=(), names=(), tool=(PROGRAM,)):
        """Starts to record the given processes, and any with those names."""
        watched = [process.pid for process in given] + [f"--name={name}" for name in names]
        return Recording(self.start(*tool, "record", *options, *watched))

    def named(self, name, code="input()"):
        """Runs the code in a process of that name, which can call rename."""
        rename = "def rename(name): open('/proc/self/comm', 'wb').write(os.fsencode(name))"
        code = f"import os, time\n{rename}\nrename({name!r})\nprint(flush=True)\n{code}"
        process = self.start(sys.executable, "-c", code)
        self.assertEqual(process.stdout.readline(), "\n")
        return process

    def stall(self, worker):
        """Returns a function that ends the stall."""
        pipe = f"pipe-{worker.pid}"
        os.mkfifo(pipe)
        print(pipe, file=worker.stdin, flush=True)

        def release():
            os.close(os.open(pipe, os.O_RDWR))

        self.addCleanup(release)
        return release

    def test_finds_the_shared_folder_while_one_programs_samplers_are_stuck(self):
        intake = self.worker("intake", "aid files/cases/a.db", "log/intake")
        payroll = self.worker("payroll", "aid files/pay\udcff/b.db", "log/payroll")
        mail = self.worker("mail", "spool/c", "log/mail")
        unseen = self.worker("unseen", "aid files/d")
        recording = self.record("--every=200ms", given=[unseen, payroll, intake, mail])
        recording.wait_for(mail, "same_files")

        stuck = samplers_of(unseen)
        self.assertEqual(len(stuck), 2)
        for pid in stuck:
            os.kill(pid, signal.SIGSTOP)

        release_intake = self.stall(intake)
        recording.wait_for(intake, "waiting", times=3)
        release_payroll = self.stall(payroll)
        recording.wait_for(payroll, "waiting", times=6)
        release_intake()
        release_payroll()
        recording.wait_for(payroll, "working", times=2)

        report = recording.report()
        print(report)
        here = re.escape(os.getcwd())
        self.assertIn("found 1 episode.", report)
        self.assertRegex(report, rf"location\n +100% +1 of 1 +2 of 2 +0 of 1  folder {here}/aid files \(")
        self.assertRegex(report, rf"apart\n.*\n +2 of 2 +1 of 1  folder {here}/log \(")
        self.assertRegex(report, r"\n  first +\+0.00s  intake .*\n  followed .* payroll ")
        self.assertIn(f"kept working: mail ({mail.pid})\n  couldn't tell: unseen", report)

    def test_a_time_that_the_report_prints_can_be_given_back_to_it(self):
        intake = self.worker("intake", "aid/a.db")
        recording = self.record("--every=200ms", given=[intake])
        recording.wait_for(intake, "working")
        self.stall(intake)
        recording.wait_for(intake, "waiting", times=6)

        whole = recording.report("--min-victims=1")
        onset = re.search(r"Episode 1 at (\S+),", whole)[1]
        self.assertEqual(recording.report("--min-victims=1", "--from", onset), whole)
        self.assertIn("found 0 episodes.\nLeft out 1 stall outside", recording.report("--to", onset))

    def paths_of(self, code):
        """Runs the code in a process of its own, and returns what's recorded of its open paths."""
        holder = self.start(sys.executable, "-c", f"import os\n{code}\nprint(flush=True)\ninput()")
        self.assertEqual(holder.stdout.readline(), "\n")
        recording = self.record("--every=200ms", given=[holder])
        _, listing = recording.wait_for(holder, "files")
        mounts = {mount["id"]: mount for mount in listing["mounts"]}
        return [{**each, "mount": mounts[each["mount"]]} for each in listing["paths"]]

    def test_a_chroot_changes_nothing_about_what_is_held(self):
        if subprocess.run([sys.executable, "-c", "import os; os.chroot('/')"], stderr=PIPE).returncode:
            self.skipTest("needs chroot")

        # The first root is a plain folder, and the second is a mount point.
        os.makedirs("jail/aid", exist_ok=True)
        for root, folder in [(os.path.abspath("jail"), "aid"), ("/proc", "sys")]:
            hold = f"os.chdir({root!r}); os.open('.', os.O_DIRECTORY); os.chdir({folder!r})"
            with self.subTest(root):
                self.assertEqual(self.paths_of(f"{hold}; os.chroot({root!r})"), self.paths_of(hold))

    def test_a_temporary_file_isnt_a_folder(self):
        paths = self.paths_of("os.open('.', os.O_TMPFILE | os.O_RDWR)")
        self.assertEqual([each["path"] for each in paths if each["is_folder"]], [os.getcwd()])

    def test_however_a_file_is_opened_only_a_folder_is_called_one(self):
        # It tries every pair of flags on a file and on a folder, and keeps each that Linux allows.
        paths = self.paths_of(textwrap.dedent("""
            flags = {getattr(os, name) for name in dir(os) if name.startswith("O_")}
            for both in {one | other for one in flags for other in flags}:
                os.makedirs(f"ways/{both}/folder")
                open(f"ways/{both}/file", "w").close()
                for name in ("file", "folder"):
                    try:
                        os.open(f"ways/{both}/{name}", both)
                    except OSError:
                        pass
        """))
        folders = {each["path"] for each in paths if each["is_folder"]}
        self.assertIn(os.path.abspath(f"ways/{os.O_DIRECTORY | os.O_CLOEXEC}/folder"), folders)
        self.assertEqual([path for path in folders if not os.path.isdir(path)], [])

    def test_a_message_queue_or_secret_memory_isnt_a_location(self):
        # Where Linux allows neither, it only holds its working folder.
        holder = self.worker("holder", "--queue")
        recording = self.record("--every=200ms", given=[holder])
        self.stall(holder)
        recording.wait_for(holder, "waiting", times=6)

        report = recording.report("--min-victims=1")
        self.assertIn(f"folder {os.getcwd()} (", report)
        self.assertNotIn("unlisted mount", report)

    def test_watch_reports_at_a_signal_and_leaves_no_sampler_behind(self):
        mail = self.worker("mail", "spool/c")
        for how in (signal.SIGINT, signal.SIGTERM, signal.SIGKILL):
            watch = self.start(PROGRAM, "watch", mail.pid, mail.pid)
            while len(samplers_of(mail)) < 2:
                time.sleep(0.05)
            time.sleep(1)
            watch.send_signal(how)
            report = watch.stdout.read()
            if how != signal.SIGKILL:
                self.assertEqual(watch.wait(), 0)
                self.assertRegex(report, "^Watched 1 program .* found 0 episodes")
            while samplers_of(mail):
                time.sleep(0.05)

    def test_the_report_comes_out_though_a_sampler_cant_be_killed(self):
        mail = self.worker("mail", "spool/c")
        watch = self.start(PROGRAM, "watch", mail.pid)
        while len(stuck := samplers_of(mail)) < 2:
            time.sleep(0.05)
        time.sleep(1)

        # A traced process that's killed lingers, with its streams open, until its tracer lets it go.
        # To its parent, that's just like one that's stuck in the kernel.
        for pid in stuck:
            if ptrace(PTRACE_SEIZE, pid, PTRACE_O_TRACEEXIT) != 0:
                self.skipTest("needs ptrace")
            self.addCleanup(ptrace, PTRACE_DETACH, pid, 0)
            os.kill(pid, signal.SIGSTOP)

        watch.send_signal(signal.SIGINT)
        self.assertEqual(watch.wait(timeout=4), 0)
        self.assertRegex(watch.stdout.read(), "^Watched 1 program")

    def test_goes_on_under_nohup(self):
        mail = self.worker("mail", "spool/c")
        recording = self.record(given=[mail], tool=["nohup", PROGRAM])
        recording.wait_for(mail, "working")
        recording.process.send_signal(signal.SIGHUP)
        recording.wait_for(mail, "working", times=10)

    def test_many_programs_and_thousands_of_files(self):
        archive = self.worker("archive", *(f"aid/{number}/x" for number in range(3000)))
        intake = self.worker("intake", "aid/a.db")
        idle = [self.start("sleep", 60) for _ in range(100)]
        recording = self.record("--every=200ms", given=[archive, intake, *idle])
        recording.wait_for(idle[-1], "same_files", times=2)
        self.stall(archive)
        self.stall(intake)
        recording.wait_for(intake, "waiting", times=10)

        report = recording.report()
        self.assertRegex(report, r"location\n +100% +1 of 1 +2 of 2 +0 of 100  folder \S*/aid \(")
        self.assertIn("and 2991 more", report)

    def test_nothing_is_lost_if_the_recording_is_held_up_until_its_end(self):
        idle = self.start("sleep", 60)
        recorder = self.start(PROGRAM, "record", "--for=2s", idle.pid)

        # With the pipe full, the recorder is stuck as it would be on a disk that has frozen.
        while len(samplers_of(idle)) < 2:
            time.sleep(0.05)
        with open(f"/proc/{recorder.pid}/fd/1", "wb", buffering=0) as pipe:
            os.set_blocking(pipe.fileno(), False)
            while pipe.write(b"\n"):
                pass

        time.sleep(3)
        events = [json.loads(line) for line in recorder.stdout if line.strip()][1:]
        self.assertGreater(max(event["at"] for event in events if event["saw"] == "working"), 1500)

    def test_watch_ends_when_its_programs_have_exited(self):
        result = run("watch", self.start("sleep", 2).pid, 4194304)
        self.assertEqual(result.returncode, 0)
        self.assertRegex(result.stdout, r"sleep \(\d+\) .*exited after")
        self.assertIn("process 4194304: couldn't read its state: no such process", result.stderr)

    def test_watch_doesnt_wait_for_a_listing_once_its_programs_have_exited(self):
        watch = self.start(PROGRAM, "watch", self.start("sleep", 1).pid, "--files-every=1h")
        self.assertEqual(watch.wait(timeout=10), 0)

    def test_a_process_whose_second_thread_calls_exec_is_sampled_until_it_exits(self):
        name = unique("again")
        subprocess.run(["cc", "-pthread", "-o", name, WORKER.with_name("exec_again.c")], check=True)
        processes = [self.start(f"./{name}") for _ in range(4)]
        recording = self.record("--every=1ms", "--for=30s", given=processes[:2], names=[name])

        sampled, killed, exited = set(), set(), set()
        while len(exited) < len(processes):
            event = json.loads(recording.process.stdout.readline())
            if event["saw"] == "working" and event["at"] > 8000:
                sampled.add(event["pid"])
            if event["saw"] == "exit":
                self.assertIn(event["pid"], killed)
                exited.add(event["pid"])
            if len(sampled) == len(processes) and not killed:
                killed = sampled
                for process in processes:
                    process.kill()

    def test_fails_if_nothing_can_be_sampled(self):
        result = run("watch", 4194304)
        self.assertEqual((result.returncode, result.stdout), (1, ""))
        self.assertEqual(run("watch").returncode, 2)

    def test_a_restarted_program_and_a_later_job_are_in_the_episode(self):
        intake = self.worker("intake", "aid/a.db")
        mail = self.worker("mail", "spool/c")
        old_payroll = self.worker(unique("payroll"), "aid/b.db")
        names = [unique("payroll"), unique("backup")]
        recording = self.record("--every=200ms", given=[intake, mail], names=names)
        self.assertEqual(json.loads(recording.lines[0])["names"], names)
        warning = recording.process.stderr.readline()
        self.assertEqual(warning, f"stalls: no running process is named {names[1]} yet\n")

        recording.wait_for(old_payroll, "working")
        old_payroll.kill()
        payroll = self.worker(names[0], "aid/b.db")
        backup = self.worker(names[1], "aid/c.tar")
        recording.wait_for(backup, "same_files", times=2)
        self.stall(backup)
        recording.wait_for(backup, "waiting", times=3)
        self.stall(payroll)
        self.stall(intake)
        recording.wait_for(intake, "waiting", times=6)

        report = recording.report()
        print(report)
        self.assertRegex(report, "^Watched 5 programs .* found 1 episode")
        self.assertRegex(report, r"location\n +100% +1 of 1 +3 of 3 +0 of 1  folder \S*/aid \(")
        self.assertRegex(report, rf"name\n +2 +1 +0  {names[0]}\n +1 +1 +1  {names[1]}\n")
        self.assertRegex(report, rf"\({payroll.pid}\) +1 stall, .* in all; joined after")

    def test_who_joins_and_who_doesnt(self):
        # Linux cuts the long name in the middle of a character.
        web, long, odd = unique("web"), unique("x").ljust(14, "-") + "\u00e9t\u00e9", unique("-a) \udcff")
        given, zombie = self.named(web), self.named(web, "pass")
        os.waitid(os.P_PID, zombie.pid, os.WEXITED | os.WNOWAIT)
        fickle = self.named(web, f"input(); rename('other'); input(); rename({web!r}); input()")
        escaped = odd.replace("\udcff", "\U0010feff")  # A recording has this for a byte that isn't UTF-8.
        expected = [(fickle.pid, web), (self.named(long).pid, long), (self.named(odd).pid, escaped)]

        own = [Path(PROGRAM).name, "exe"]
        recording = self.record("--files-every=20ms", given=[given], names=[web, long, long + "s", odd, *own])
        for _ in range(3):
            recording.wait_for(fickle, "name")
            recording.wait_for(fickle, "same_files", times=10)
            ours = [recording.process.pid, *children_of(recording.process)]
            print(file=fickle.stdin, flush=True)
        recording.wait_for(fickle, "exit")

        joinings = recording.joinings()
        self.assertCountEqual([each for each in joinings if each[1] not in own], expected)
        self.assertEqual([pid for pid, _ in joinings if pid in ours], [])

    def test_a_search_that_is_stuck_holds_up_neither_the_sampling_nor_the_report(self):
        web = self.worker(unique("web"), "aid/a")
        recording = self.record(names=[unique("web")])
        recording.wait_for(web, "working")
        [searcher] = set(children_of(recording.process)) & set(processes_with("cmdline", "\0search\0"))

        # Where it's allowed, tracing it means that it can't be killed either.
        if ptrace(PTRACE_SEIZE, searcher, PTRACE_O_TRACEEXIT) == 0:
            self.addCleanup(ptrace, PTRACE_DETACH, searcher, 0)
        os.kill(searcher, signal.SIGSTOP)
        self.stall(web)
        recording.wait_for(web, "waiting", times=15)

        began = time.monotonic()
        self.assertRegex(recording.report(), rf"\({web.pid}\) +1 stall")
        self.assertLess(time.monotonic() - began, 4)

    def test_short_lived_workers_use_up_no_processes_or_files(self):
        job, stuck = unique("job"), unique("stuck")
        os.symlink(shutil.which("sleep"), job)
        first = self.named(stuck)
        few_files = ["sh", "-c", 'ulimit -n 256; exec "$@" > recording.jsonl', "sh"]
        recorder = self.start(*few_files, PROGRAM, "record", "--name", job, "--name", stuck, "--files-every=20ms")

        # Even a sampler that's stuck is cleared away once its process has exited.
        while not (lister := processes_with("cmdline", f"\0--pid\0{first.pid}\0--reading\0files\0")):
            time.sleep(0.05)
        time.sleep(0.5)
        os.kill(lister[0], signal.SIGSTOP)
        files = len(os.listdir(f"/proc/{recorder.pid}/fd")) if os.geteuid() == 0 else None
        first.kill()

        # Many of them end between being found and being sampled.
        for _ in range(40):
            for worker in [subprocess.Popen([f"./{job}", str(life / 100)]) for life in range(1, 11)]:
                worker.wait()

        while len(children_of(recorder)) > 1:
            time.sleep(0.05)
        if files is not None:
            self.assertLess(len(os.listdir(f"/proc/{recorder.pid}/fd")), files)

        recorder.send_signal(signal.SIGINT)
        self.assertEqual(recorder.communicate()[1], f"stalls: no running process is named {job} yet\n")
        report = run("report", input=Path("recording.jsonl").read_text()).stdout
        self.assertGreater(int(re.search(rf"(\d+) +0 +0  {job}", report)[1]), 100)

    def test_a_crowd_joins_and_the_end_may_come_while_it_does(self):
        name = unique("crowd")
        os.symlink(shutil.which("sleep"), name)
        crowd = sorted((self.start(f"./{name}", 60) for _ in range(150)), key=lambda each: each.pid)
        self.assertNotIn("its sampler", run("watch", "--name", name, "--for=100ms").stderr)

        for last in (crowd[0], crowd[-1]):
            recording = self.record("--every=1s", "--files-every=1h", names=[name])
            recording.wait_for(last, "working")
            report = recording.report()
            self.assertEqual(recording.process.stderr.read(), "")
        self.assertRegex(report, "^Watched 150 programs")

    def check_a_job_is_sampled(self, recording, name):
        job = self.worker(name, "aid/a.db")
        kind, detail = recording.wait_for(job, *READINGS_OF_STATE)
        self.assertNotEqual(kind, "state_unreadable", detail)
        self.stall(job)
        recording.wait_for(job, "waiting", times=8)
        report = recording.report("--min-victims=1")
        self.assertRegex(report, r"1 of 1 .* folder \S*/aid \(")
        self.assertRegex(report, rf"\({job.pid}\) +1 stall, .* in all; joined after")
        self.assertEqual(recording.process.stderr.read(), "")
        job.kill()

    def test_a_job_that_starts_after_an_upgrade_is_sampled(self):
        tool = install("upgraded/stalls")
        job = unique("latejob")
        recording = self.record("--files-every=50ms", names=[job], tool=[tool])
        recording.wait_for_warning(job)
        move_a_copy_over(tool)
        self.check_a_job_is_sampled(recording, job)

    def test_however_the_tool_is_replaced_or_moved_just_the_job_joins_and_is_sampled(self):
        for change in (move_a_copy_over, rename_and_copy, remove_and_install, swap_the_folder, move_the_folder):
            with self.subTest(change.__name__):
                # The recorder has the link's name, and a sampler may have the file's.
                own, job = f"{unique('tool')} (deleted)", unique(change.__name__[:2] + change.__name__[-4:])
                tool = install(f"{change.__name__} \udcff/{own}")
                os.symlink(tool, change.__name__)
                recording = self.record("--files-every=50ms", names=[own, job], tool=[f"./{change.__name__}"])
                recording.wait_for_warning(job)
                change(tool)
                self.check_a_job_is_sampled(recording, job)
                self.assertEqual([name for _, name in recording.joinings()], [job])

    def test_with_no_tool_in_its_place_it_warns_and_goes_on_sampling_the_others(self):
        early, late = unique("early"), unique("late")
        for number, leftover in enumerate([None, "", "#!/bin/sh\necho hello\n"]):
            with self.subTest(leftover):
                tool = install(f"removed{number}/stalls")
                recording = self.record("--files-every=50ms", names=[early, late], tool=[tool])
                recording.wait_for_warning(late)
                watched = self.named(early)
                recording.wait_for(watched, "same_files", times=2)
                os.remove(tool)
                if leftover is not None:
                    Path(tool).write_text(leftover)
                    os.chmod(tool, 0o755)

                job = self.named(late)
                kind, detail = recording.wait_for(job, *READINGS_OF_STATE)
                self.assertEqual(kind, "state_unreadable")
                self.assertRegex(detail, "^its sampler ")
                recording.wait_for(watched, "working", times=3)
                self.assertRegex(recording.report(), rf"\({job.pid}\) .*couldn't read its state")
                self.assertIn(f"process {job.pid}: couldn't read its state", recording.process.stderr.read())
                for process in (watched, job):
                    process.kill()
                    process.wait()

    def test_with_a_name_it_waits_for_nobody_until_the_end(self):
        began = time.monotonic()
        result = run("watch", "--name", "nobody-has-it", "--for", "1s")
        self.assertGreater(time.monotonic() - began, 1)
        self.assertEqual((result.returncode, result.stdout), (1, ""))
        self.assertIn("nobody-has-it", result.stderr)

    @unittest.skipUnless(shutil.which("strace"), "needs strace")
    def test_never_touches_a_suspect_file(self):
        intake = self.worker("intake", "suspect/a.db")
        self.check_what_is_read(intake, intake.pid, set())

    @unittest.skipUnless(shutil.which("strace"), "needs strace")
    def test_nor_does_a_search(self):
        intake = self.worker(unique("intake"), "suspect/a.db")
        self.check_what_is_read(intake, f"--name={unique('intake')}", {"comm"})

    def check_what_is_read(self, intake, argument, also_read):
        self.stall(intake)

        # With -y, strace names the file behind each descriptor, however it was reached.
        strace = ["strace", "-ff", "-y", "-s", "4096", "-o", f"trace{intake.pid}", "-e", "trace=%file"]
        result = run("watch", argument, "--for=3s", "--min-victims=1", under=strace)
        self.assertIn("/suspect (", result.stdout)

        calls = [line for file in Path().glob(f"trace{intake.pid}.*") for line in file.read_text().splitlines()]
        near_suspects = [call for call in calls if re.search(r"suspect|/fd/[./]*\d|/cwd|\d/root", call)]
        self.assertTrue(near_suspects)
        for call in near_suspects:
            if re.search(r'"/proc/self/fd/1".* = \d+<pipe:', call):
                continue  # The runtime reopens its own output pipe.
            self.assertRegex(call, r'^readlink(at)?\([^"]*"/proc/\d+/task/\d+/(fd/\d+|cwd|root)"')

        # Nor does it go by way of exe or map_files, or read what waits for a lock, as maps does.
        folders = rf"(?<=[<\"])(?:/proc/)?{intake.pid}/([^\">]*)"
        named = {re.sub(r"\d+", "N", path) for call in calls for path in re.findall(folders, call)}
        files = ["stat", "fd", "fd/N", "fdinfo/N", "cwd", "root", "mountinfo"]
        self.assertEqual(named, {"task", *also_read, *(f"task/N/{file}" for file in files)})


unittest.main()
