#!/usr/bin/env python3
# A process that keeps calling exec, which exec_again.c is, hasn't exited.
import json
import subprocess
import unittest

from office import WORKER, Office, alone, unique


class ExecAgain(Office):
    @alone  # It keeps the machine busy, and other tests' searches would meet its execs.
    def test_a_process_whose_second_thread_calls_exec_is_sampled_until_it_exits(self):
        name = unique("again")
        subprocess.run(["cc", "-pthread", "-o", name, WORKER.with_name("exec_again.c")], check=True)
        processes = [self.start(f"./{name}") for _ in range(4)]
        recording = self.record("--every=1ms", "--for=30s", given=processes[:2], names=[name])

        sampled, killed, exited = set(), set(), set()
        while len(exited) < len(processes):
            event = json.loads(recording.process.stdout.readline())
            if event["saw"] == "working" and event["at"] > 8000:
                sampled.add(event["pid"])
            if event["saw"] == "exit":
                self.assertIn(event["pid"], killed)
                exited.add(event["pid"])
            if len(sampled) == len(processes) and not killed:
                killed = sampled
                for process in processes:
                    process.kill()


unittest.main()
