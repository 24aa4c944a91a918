#!/usr/bin/env python3
"""Kills the built program, $PROGRAM, its helper or both, under a command that has a subprocess.

The subprocess doesn't have the ticket's lock, and the conditions mustn't change until it has gone.
"""
import itertools
import os
import signal
import subprocess
import tempfile
import time
from concurrent.futures import ThreadPoolExecutor

# Each of these measures for 8 s, and ignores SIGTERM.
loop = "for _ in 1 2 3 4 5 6 7 8; do sleep 1; done; echo measured >> events"
measurements = {
    "a loop": loop,
    "a loop with no variables": f"exec env -i /bin/sh -c '{loop}'",
    "a name that looks like other fields": f"cp /bin/sh './a) Z 1 1'; exec './a) Z 1 1' -c '{loop}'",
    "a relay of brief processes": """
        echo 'sleep 0.01; if [ $(date +%s) -lt $1 ]; then sh relay $1 &
          else echo measured >> events; fi' > relay
        sh relay $(($(date +%s) + 8)); exec sleep 1""",
    "a thread that outlives the first": """exec python3 -c 'if True:
        import ctypes, threading
        threading.Timer(8, lambda: print("measured", file=open("events", "a"), flush=True)).start()
        ctypes.CDLL(None).pthread_exit(0)'""",
}


def warm_script(measurement):
    """It says who its helper is, and waits to be killed while its subprocess measures."""
    return f"""#!/usr/bin/env python3
import os, subprocess, time
subprocess.run(["sh", "-c", f"trap '' TERM; echo {{os.getppid()}} > helper;" + {measurement!r}])
time.sleep(30)
"""


def write_script(path, text):
    with open(path, "w") as script:
        script.write(text)
    os.chmod(path, 0o755)


def submit(folder, temperature, set_command, test):
    return subprocess.Popen(
        [os.environ["PROGRAM"], "run", "--dir", "lab", "--set", set_command,
         "--temperature", temperature, "--humidity", "40..60", "--settle", "0s",
         "--duration", "2s", test],
        cwd=folder, stdin=subprocess.DEVNULL, stderr=subprocess.DEVNULL)


def wait_for_number(path):
    for _ in range(300):
        if os.path.exists(path) and (text := open(path).read()):
            return int(text)
        time.sleep(0.1)
    raise TimeoutError(path)


def check_next_test_waits(role, victims, measurement):
    case = (role, victims, measurement)
    folder = tempfile.mkdtemp(dir=".")
    write_script(f"{folder}/set", '#!/bin/sh\necho "set $1 $2" >> events\n')
    write_script(f"{folder}/warm", warm_script(measurements[measurement]))
    set_command, test = ("./set", "./warm") if role == "test" else ("./warm", "true")
    warm = submit(folder, "20..25", set_command, test)
    helper = wait_for_number(f"{folder}/helper")
    time.sleep(1)
    for victim in victims:
        os.kill(helper if victim == "helper" else warm.pid, signal.SIGKILL)

    cold = submit(folder, "-25..-20", "./set", "true")
    try:
        assert cold.wait(timeout=60) == 0, case
    finally:
        cold.kill()
    events = open(f"{folder}/events").read().splitlines()
    assert events[-2:] == ["measured", "set -22.5 50.0"], (case, events)


victim_lists = [["chamber", "helper"], ["helper"], ["chamber"]]

with ThreadPoolExecutor(40) as pool:
    cases = itertools.product(["test", "set command"], victim_lists, measurements)
    checks = [pool.submit(check_next_test_waits, *case) for case in cases]

failures = [check.exception() for check in checks if check.exception()]
assert not failures, f"{len(failures)} of {len(checks)} cases failed, the first with {failures[0]!r}"
