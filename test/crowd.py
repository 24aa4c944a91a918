#!/usr/bin/env python3
"""Sends a crowd of real tests through the built program, $PROGRAM, at once, and kills some of them.

The rules are checked against what the set command and the tests themselves saw.
"""
import json
import os
import random
import subprocess
import sys
import time

count = int(sys.argv[1]) if len(sys.argv) > 1 else 60
rng = random.Random(1)

with open("set-chamber", "w") as script:
    script.write("""#!/bin/bash
LC_ALL=C
echo "change $EPOCHREALTIME" >> events
sleep 0.2
echo "set $EPOCHREALTIME $1 $2" >> events
""")
os.chmod("set-chamber", 0o755)

# SIGTERM may come at any moment, and would kill a `date`, so the shell reads the clock itself.
meter = """
LC_ALL=C
trap : TERM
echo "start $EPOCHREALTIME $0" >> events
sleep $1
echo "end $EPOCHREALTIME $0" >> events
"""

tests = {}
for number in range(count):
    name = f"t{number}"
    middle = rng.choice([-25, 23, 70])
    low, high = middle - rng.randint(0, 5), middle + rng.randint(0, 5)
    dry, damp = rng.choice([(30, 60), (50, 95), (90, 95)])
    settle, duration = rng.choice([0, 0.2, 0.5]), rng.choice([0.1, 0.3])
    process = subprocess.Popen(
        [os.environ["PROGRAM"], "run", "--dir", "lab", "--set", "./set-chamber", "--name", name,
         "--temperature", f"{low}..{high}", "--humidity", f"{dry}..{damp}",
         "--settle", f"{settle}s", "--duration", f"{duration}s", "--record", f"{name}.json",
         "bash", "-c", meter, name, str(duration)],
        stdin=subprocess.DEVNULL, stderr=open("log", "a"))
    tests[name] = dict(low=low, high=high, dry=dry, damp=damp, settle=settle, process=process)

killed = rng.sample(sorted(tests), 10)
try:
    for name in killed:
        time.sleep(0.5)
        tests[name]["process"].kill()
    for name, test in tests.items():
        assert test["process"].wait(timeout=300) == 0 or name in killed, open("log").read()
finally:
    for test in tests.values():
        test["process"].kill()

setting, running, seen, beside, changes = None, set(), {}, {name: set() for name in tests}, 0
for line in open("events"):
    kind, at, *rest = line.split()
    if kind == "change":
        assert not running, f"the chamber changed under {running}"
        setting = None
    elif kind == "set":
        setting, set_at = {"temperature": float(rest[0]), "humidity": float(rest[1])}, float(at)
        changes += 1
    elif kind == "start":
        name, test = rest[0], tests[rest[0]]
        assert setting, f"{name} started during a change"
        assert test["low"] <= setting["temperature"] <= test["high"], name
        assert test["dry"] <= setting["humidity"] <= test["damp"], name
        assert float(at) - set_at >= test["settle"], f"{name} started too soon"
        for other in running:
            beside[name].add(other)
            beside[other].add(name)
        running.add(name)
        seen[name] = setting
    else:
        running.discard(rest[0])

records = {name: json.load(open(f"{name}.json")) for name in tests.keys() - killed}
listed = {name: {it["name"] for it in record["companions"]} for name, record in records.items()}
for name, record in records.items():
    assert record["status"] == "ended" and record["conditions"] == seen[name], record
    assert beside[name] <= listed[name], record
    assert all(name in listed[other] for other in listed[name] & records.keys()), record

assert changes < count / 2, f"{count} tests took {changes} changes"
print(f"{count} tests took {changes} changes")
