#!/usr/bin/env python3
"""Gives the built program, $PROGRAM, records that aren't plain files."""
import os
import socket
import subprocess
import tempfile
from concurrent.futures import ThreadPoolExecutor


def run(record, **streams):
    """Returns the ended process, and whether it set the chamber."""
    folder = tempfile.mkdtemp(dir=".")
    process = subprocess.run(
        [os.environ["PROGRAM"], "run", "--dir", "lab", "--set", "touch", "--temperature", "20..25",
         "--humidity", "40..60", "--settle", "0s", "--duration", "5s", "--record", record, "true"],
        cwd=folder, timeout=60, **{"stdin": subprocess.DEVNULL, "stderr": subprocess.PIPE, **streams})
    return process, os.path.exists(f"{folder}/22.5")


def a_pipe_is_refused(record):
    process, was_set = run(record, stdout=subprocess.PIPE)
    assert process.returncode == 125 and not was_set and process.stdout == b"", process
    assert process.stderr.count(b"\n") == 1 and b"pipe" in process.stderr, process


def nowhere_will_do():
    process, was_set = run("/dev/null")
    assert process.returncode == 0 and was_set, process


def output_to_a_file_will_do():
    with open("output", "w+b") as output:
        process, was_set = run("/dev/stdout", stdout=output)
    assert process.returncode == 0 and was_set and '"status": "ended"' in open("output").read(), process


def open_both_ends(kind):
    path = f"{tempfile.mkdtemp(dir='.')}/stream"
    if kind == "pipe":
        return os.pipe()
    if kind == "socket":
        return [end.detach() for end in socket.socketpair()]
    if kind == "terminal":
        return os.openpty()
    if kind == "named pipe":
        os.mkfifo(path)
    writer = os.open("/dev/null" if kind == "null" else path, os.O_RDWR | os.O_CREAT)
    reader = os.open(f"/proc/self/fd/{writer}", os.O_RDONLY)
    if kind == "deleted file":
        os.remove(path)
    return reader, writer


def it_works_or_is_refused_on_arrival(record, kind, must_work):
    reader, writer = open_both_ends(kind)
    process, was_set = run(record.format(writer), stdout=writer, pass_fds=[writer])
    if must_work or process.returncode == 0:
        assert process.returncode == 0 and was_set, (kind, process)
        return

    os.set_blocking(reader, False)
    written = open(reader, "rb", buffering=0).read()
    assert process.returncode == 125 and not was_set and not written, (kind, process)


usable = ["terminal", "named pipe", "file", "null"]
cases = [
    *[(it_works_or_is_refused_on_arrival, record, kind, kind in usable and record.startswith("/dev"))
      for record in ["/dev/stdout", "/dev/fd/1", "/dev/fd/{}", "/proc/self/fd/1"]
      for kind in usable + ["pipe", "socket", "deleted file"]],
    (a_pipe_is_refused, "/dev/stdout"), (a_pipe_is_refused, "/dev/stderr"),
    (nowhere_will_do,), (output_to_a_file_will_do,),
]

with ThreadPoolExecutor(len(cases)) as pool:
    for result in [pool.submit(*case) for case in cases]:
        result.result()
