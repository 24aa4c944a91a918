#!/usr/bin/env python3
"""Runs the built program, $PROGRAM, on a terminal, with commands that try to use that terminal.

They're in its background, where the kernel suspends them, and mustn't keep the chamber for ever.
"""
import json
import os
import pty
import subprocess
import tempfile


def write_script(path, line):
    with open(path, "w") as script:
        script.write(f"#!/bin/sh\n{line}\n")
    os.chmod(path, 0o755)


def run_on_terminal(set_line, test_line):
    """Returns the exit code and the record."""
    folder = tempfile.mkdtemp(dir=".")
    write_script(f"{folder}/set", set_line)
    write_script(f"{folder}/test", test_line)
    keyboard, terminal = pty.openpty()
    process = subprocess.Popen(
        ["setsid", "--ctty", os.environ["PROGRAM"], "run", "--dir", "lab", "--set", "./set",
         "--temperature", "23", "--humidity", "50", "--settle", "0s", "--duration", "1m",
         "--record", "record.json", "./test"],
        cwd=folder, stdin=terminal, stdout=terminal, stderr=terminal)
    try:
        code = process.wait(timeout=30)
    finally:
        process.kill()
        os.close(keyboard)
        os.close(terminal)
    return code, json.load(open(f"{folder}/record.json"))


print("A test that asks for a password is stopped, and its record says why.")
code, record = run_on_terminal("true", "read password < /dev/tty")
assert code == 125 and record["status"] == "ended", (code, record)
assert record["problem"] == "the test tried to use the terminal, and was stopped", record
