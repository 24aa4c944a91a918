#!/usr/bin/env python3
"""Runs the built program, $PROGRAM, on a terminal, with commands that try to use that terminal.

They're in its background, where the kernel suspends them, and mustn't keep the chamber for ever.
"""
import itertools
import json
import os
import pty
import subprocess
import tempfile
import termios
from concurrent.futures import ThreadPoolExecutor


def write_script(path, line):
    with open(path, "w") as script:
        script.write(f"#!/bin/sh\n{line}\n")
    os.chmod(path, 0o755)


def run_on_terminal(set_line, test_line, tostop=False):
    """Returns the exit code and the record."""
    folder = tempfile.mkdtemp(dir=".")
    write_script(f"{folder}/set", set_line)
    write_script(f"{folder}/test", test_line)
    keyboard, terminal = pty.openpty()
    if tostop:
        modes = termios.tcgetattr(terminal)
        modes[3] |= termios.TOSTOP
        termios.tcsetattr(terminal, termios.TCSANOW, modes)
    process = subprocess.Popen(
        ["setsid", "--ctty", os.environ["PROGRAM"], "run", "--dir", "lab", "--set", "./set",
         "--temperature", "23", "--humidity", "50", "--settle", "0s", "--duration", "1m",
         "--record", "record.json", "./test"],
        cwd=folder, stdin=terminal, stdout=terminal, stderr=terminal)
    try:
        code = process.wait(timeout=30)
    finally:
        process.kill()
        os.close(keyboard)
        os.close(terminal)
    return code, json.load(open(f"{folder}/record.json"))


def check_is_stopped(command, use, on_term):
    line = f"trap '{on_term}' TERM; {use}"
    set_line, test_line = (line, "true") if command == "set command" else ("true", line)
    code, record = run_on_terminal(set_line, test_line, tostop=use.startswith("echo"))
    assert code == 125, (command, line, code)
    assert record["status"] == ("ended" if command == "test" else "not_run"), (line, record)
    assert record["problem"] == f"the {command} tried to use the terminal, and was stopped", record


def check_is_left_alone(line):
    code, record = run_on_terminal(line, line)
    assert code == 0 and "problem" not in record, (line, code, record)


def check_prompt_gets_no_answer():
    code, record = run_on_terminal("true", 'read v; echo "got [$v]" > ../answer')
    assert code == 0 and "problem" not in record and open("answer").read() == "got []\n", record


uses = [
    "read password < /dev/tty",
    "head -n 1 /dev/tty; true",
    "stty -echo < /dev/tty",
    "echo measuring",  # with `stty tostop`
]
answers_to_term = ["-", "", "exit 0", "stty echo < /dev/tty"]
harmless = ["echo measuring", "cat", "(sleep 1; kill -CONT $$) & kill -STOP $$"]

with ThreadPoolExecutor(40) as pool:
    cases = itertools.product(["test", "set command"], uses, answers_to_term)
    checks = [pool.submit(check_is_stopped, *case) for case in cases]
    checks += [pool.submit(check_is_left_alone, line) for line in harmless]
    checks.append(pool.submit(check_prompt_gets_no_answer))

failures = [check.exception() for check in checks if check.exception()]
assert not failures, f"{len(failures)} of {len(checks)} cases failed, the first with {failures[0]!r}"
