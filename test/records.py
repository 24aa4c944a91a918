#!/usr/bin/env python3
"""Gives the built program, $PROGRAM, records that aren't plain files."""
import os
import subprocess
import tempfile
from concurrent.futures import ThreadPoolExecutor


def run(record, **streams):
    """Returns the ended process, and whether it set the chamber."""
    folder = tempfile.mkdtemp(dir=".")
    process = subprocess.run(
        [os.environ["PROGRAM"], "run", "--dir", "lab", "--set", "touch", "--temperature", "20..25",
         "--humidity", "40..60", "--settle", "0s", "--duration", "5s", "--record", record, "true"],
        cwd=folder, timeout=60, **{"stdin": subprocess.DEVNULL, "stderr": subprocess.PIPE, **streams})
    return process, os.path.exists(f"{folder}/22.5")


def a_pipe_is_refused(record):
    process, was_set = run(record, stdout=subprocess.PIPE)
    assert process.returncode == 125 and not was_set and process.stdout == b"", process
    assert process.stderr.count(b"\n") == 1 and b"pipe" in process.stderr, process


def nowhere_will_do():
    process, was_set = run("/dev/null")
    assert process.returncode == 0 and was_set, process


def output_to_a_file_will_do():
    with open("output", "w+b") as output:
        process, was_set = run("/dev/stdout", stdout=output)
    assert process.returncode == 0 and was_set and '"status": "ended"' in open("output").read(), process


cases = [
    (a_pipe_is_refused, "/dev/stdout"), (a_pipe_is_refused, "/dev/stderr"),
    (nowhere_will_do,), (output_to_a_file_will_do,),
]

with ThreadPoolExecutor(len(cases)) as pool:
    for result in [pool.submit(*case) for case in cases]:
        result.result()
