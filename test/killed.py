#!/usr/bin/env python3
"""Kills the built program, $PROGRAM, and its helper under a command that has a subprocess.

The subprocess doesn't have the ticket's lock, and the conditions mustn't change until it has gone.
"""
import os
import signal
import subprocess
import tempfile
import time
from concurrent.futures import ThreadPoolExecutor

# It says who its helper is, and measures for 8 s.
warm_script = """#!/usr/bin/env python3
import os, subprocess
subprocess.run(["sh", "-c", f'''
    echo {os.getppid()} > helper
    for _ in 1 2 3 4 5 6 7 8; do sleep 1; done
    echo measured >> events'''])
"""


def write_script(path, text):
    with open(path, "w") as script:
        script.write(text)
    os.chmod(path, 0o755)


def submit(folder, temperature, set_command, test):
    return subprocess.Popen(
        [os.environ["PROGRAM"], "run", "--dir", "lab", "--set", set_command,
         "--temperature", temperature, "--humidity", "40..60", "--settle", "0s",
         "--duration", "2s", test],
        cwd=folder, stdin=subprocess.DEVNULL, stderr=subprocess.DEVNULL)


def wait_for_number(path):
    for _ in range(300):
        if os.path.exists(path) and (text := open(path).read()):
            return int(text)
        time.sleep(0.1)
    raise TimeoutError(path)


def check_next_test_waits(role):
    folder = tempfile.mkdtemp(dir=".")
    write_script(f"{folder}/set", '#!/bin/sh\necho "set $1 $2" >> events\n')
    write_script(f"{folder}/warm", warm_script)
    set_command, test = ("./set", "./warm") if role == "test" else ("./warm", "true")
    warm = submit(folder, "20..25", set_command, test)
    helper = wait_for_number(f"{folder}/helper")
    time.sleep(1)
    warm.kill()
    os.kill(helper, signal.SIGKILL)

    cold = submit(folder, "-25..-20", "./set", "true")
    try:
        assert cold.wait(timeout=60) == 0, role
    finally:
        cold.kill()
    events = open(f"{folder}/events").read().splitlines()
    assert events[-2:] == ["measured", "set -22.5 50.0"], (role, events)


with ThreadPoolExecutor(40) as pool:
    checks = [pool.submit(check_next_test_waits, role) for role in ["test", "set command"]]

failures = [check.exception() for check in checks if check.exception()]
assert not failures, f"{len(failures)} of {len(checks)} cases failed, the first with {failures[0]!r}"
