#!/usr/bin/env python3
"""Sends a crowd of real tests through the built program, $PROGRAM, at once, and kills some of them.

The rules are checked against what the set command and the tests themselves saw.
"""
import random
import sys
import time

from lab import run_case

set_command = """#!/bin/bash
LC_ALL=C
echo "change $EPOCHREALTIME" >> events
sleep 0.2
echo "set $EPOCHREALTIME $1 $2" >> events
"""

# SIGTERM may come at any moment, and would kill a `date`, so the shell reads the clock itself.
meter = """
LC_ALL=C
trap : TERM
echo "start $EPOCHREALTIME $0" >> events
sleep $1
echo "end $EPOCHREALTIME $0" >> events
"""

rng = random.Random(1)


def start_any_test(lab, name):
    """Returns what it declared."""
    middle = rng.choice([-25, 23, 70])
    low, high = middle - rng.randint(0, 5), middle + rng.randint(0, 5)
    dry, damp = rng.choice([(30, 60), (50, 95), (90, 95)])
    settle, duration = rng.choice([0, 0.2, 0.5]), rng.choice([0.1, 0.3])
    lab.start(name, "--temperature", f"{low}..{high}", "--humidity", f"{dry}..{damp}",
              "--settle", f"{settle}s", "--duration", f"{duration}s",
              "bash", "-c", meter, name, str(duration))
    return dict(low=low, high=high, dry=dry, damp=damp, settle=settle)


def check_events(events, tests):
    """Returns the setting that each test saw, whom it ran beside, and the number of changes."""
    setting, running, seen, beside, changes = None, set(), {}, {name: set() for name in tests}, 0
    for line in events:
        kind, at, *rest = line.split()
        if kind == "change":
            assert not running, f"the chamber changed under {running}"
            setting = None
        elif kind == "set":
            setting, set_at = {"temperature": float(rest[0]), "humidity": float(rest[1])}, float(at)
            changes += 1
        elif kind == "start":
            name, test = rest[0], tests[rest[0]]
            assert setting, f"{name} started during a change"
            assert test["low"] <= setting["temperature"] <= test["high"], name
            assert test["dry"] <= setting["humidity"] <= test["damp"], name
            assert float(at) - set_at >= test["settle"], f"{name} started too soon"
            for other in running:
                beside[name].add(other)
                beside[other].add(name)
            running.add(name)
            seen[name] = setting
        else:
            running.discard(rest[0])
    return seen, beside, changes


def a_crowd(lab, count):
    lab.write("set", set_command)
    tests = {f"t{number}": start_any_test(lab, f"t{number}") for number in range(count)}
    killed = rng.sample(sorted(tests), 10)
    for name in killed:
        time.sleep(0.5)
        lab.tests[name].kill()

    records = {name: lab.record(name, 0, timeout=300) for name in tests if name not in killed}
    seen, beside, changes = check_events(lab.events(), tests)
    listed = {name: {it["name"] for it in record["companions"]} for name, record in records.items()}
    for name, record in records.items():
        assert record["status"] == "ended" and record["conditions"] == seen[name], record
        assert beside[name] <= listed[name], record
        assert all(name in listed[other] for other in listed[name] & records.keys()), record

    assert changes < count / 2, f"{count} tests took {changes} changes"
    print(f"{count} tests took {changes} changes")


run_case(a_crowd, int(sys.argv[1]) if len(sys.argv) > 1 else 60)
