#!/usr/bin/env python3
"""Kills the built program, $PROGRAM, its helper or both, under a command that has a subprocess.

The subprocess doesn't have the ticket's lock, and the conditions mustn't change until it has gone.
"""
import itertools
import os
import signal
import time

from lab import cold, run_cases

# Each of these measures for 8 s, and ignores SIGTERM.
loop = "for _ in 1 2 3 4 5 6 7 8; do sleep 1; done; echo measured >> events"
measurements = {
    "a loop": loop,
    "a loop with no variables": f"exec env -i /bin/sh -c '{loop}'",
    "a name that looks like other fields": f"cp /bin/sh './a) Z 1 1'; exec './a) Z 1 1' -c '{loop}'",
    "a relay of brief processes": """
        echo 'sleep 0.01; if [ $(date +%s) -lt $1 ]; then sh relay $1 &
          else echo measured >> events; fi' > relay
        sh relay $(($(date +%s) + 8)); exec sleep 1""",
    "a thread that outlives the first": """exec python3 -c 'if True:
        import ctypes, threading
        threading.Timer(8, lambda: print("measured", file=open("events", "a"), flush=True)).start()
        ctypes.CDLL(None).pthread_exit(0)'""",
}


def warm_script(measurement):
    """It says who its helper is, and waits to be killed while its subprocess measures."""
    return f"""#!/usr/bin/env python3
import os, subprocess, time
subprocess.run(["sh", "-c", f"trap '' TERM; echo {{os.getppid()}} > helper;" + {measurement!r}])
time.sleep(30)
"""


def the_next_test_waits(lab, role, victims, measurement):
    lab.write("warm", warm_script(measurements[measurement]))
    warm = lab.start("warm", *(["./warm"] if role == "test" else ["--set", "./warm", "true"]))
    lab.wait_for("\n", "helper")
    time.sleep(1)
    for victim in victims:
        os.kill(int(lab.read("helper")) if victim == "helper" else warm.pid, signal.SIGKILL)

    lab.start("cold", *cold, "true")
    lab.expect_exit("cold", 0)
    assert lab.events()[-2:] == ["measured", "set -22.5 50.0"]


victim_lists = [["chamber", "helper"], ["helper"], ["chamber"]]
cases = itertools.product(["test", "set command"], victim_lists, measurements)
run_cases([(the_next_test_waits, *case) for case in cases])
