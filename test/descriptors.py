#!/usr/bin/env python3
"""Gives the built program, $PROGRAM, all kinds of descriptors, under all kinds of numbers.

The test has to find each as it would without `chamber run` in front.
"""
import json
import random
import sys

from lab import run_cases

# Opens the descriptors, says what they are, and becomes the command.
caller = """
import json, os, socket, sys
kinds = {
    "file": lambda: os.open("file", os.O_RDWR | os.O_CREAT),
    "log": lambda: os.open("log", os.O_WRONLY | os.O_CREAT | os.O_APPEND),
    "device": lambda: os.open("/dev/null", os.O_RDONLY),
    "folder": lambda: os.open(".", os.O_RDONLY),
    "pipe": lambda: os.pipe()[0],
    "socket": lambda: socket.socketpair()[0].detach(),
    "terminal": lambda: os.openpty()[0],
    "event": lambda: os.eventfd(0),
}
for number, kind in json.loads(sys.argv[1]):
    opened = kinds[kind]()
    if kind == "file":
        os.write(opened, b"moves the position")
    os.dup2(opened, number)
    os.set_inheritable(number, True)
exec(sys.argv[2])
os.execv(sys.argv[3], sys.argv[3:])
"""

describe = """
import fcntl, json, os
found = {}
for number in range(3, 1100):
    try:
        if os.get_inheritable(number):
            found[number] = [os.readlink(f"/proc/self/fd/{number}"), fcntl.fcntl(number, fcntl.F_GETFL),
                             open(f"/proc/self/fdinfo/{number}").readline()]
    except OSError:
        pass
print(json.dumps(found), flush=True)
"""


def the_test_finds(lab, descriptors):
    result = lab.run(sys.executable, "-c", describe,
                     through=[sys.executable, "-c", caller, json.dumps(descriptors), describe])
    assert result.returncode == 0, result.stderr
    given, found = map(json.loads, result.stdout.splitlines())
    assert len(given) == len(descriptors), given
    assert all(found.get(number) == given[number] for number in given), descriptors

    # The only other one may be the ticket's lock, above the numbers that a plain shell can name.
    for number in found.keys() - given.keys():
        assert int(number) >= 10 and found[number][0].endswith("lab/tickets/1"), (descriptors, found)


rng = random.Random(1)
kinds = ["file", "log", "device", "folder", "pipe", "socket", "terminal", "event"]
numbers = [3, 4, 5, 9, 10, 11, 63, 99, 100, 101, 255, 1000]
number_lists = [[], range(3, 201)] + [[number] for number in numbers]
number_lists += [rng.sample(numbers, rng.randint(2, 6)) for _ in range(20)]
cases = [[(number, rng.choice(kinds)) for number in chosen] for chosen in number_lists]
cases += [[(3, kind)] for kind in kinds]

run_cases([(the_test_finds, descriptors) for descriptors in cases], at_once=20)
