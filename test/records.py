#!/usr/bin/env python3
"""Gives the built program, $PROGRAM, records that aren't plain files."""
import os
import socket

from lab import run_cases


def run(lab, record, **streams):
    """Returns the ended process, and whether it set the chamber."""
    process = lab.run("--record", record, "true", **streams)
    return process, lab.events() != []


def a_pipe_is_refused(lab, record):
    process, was_set = run(lab, record)
    assert process.returncode == 125 and not was_set and process.stdout == b"", process
    assert process.stderr.count(b"\n") == 1 and b"pipe" in process.stderr, process


def nowhere_will_do(lab):
    process, was_set = run(lab, "/dev/null")
    assert process.returncode == 0 and was_set, process


def output_to_a_file_will_do(lab):
    with open(lab.path("output"), "w+b") as output:
        process, was_set = run(lab, "/dev/stdout", stdout=output)
    assert process.returncode == 0 and was_set and '"status": "ended"' in lab.read("output"), process


def open_both_ends(kind, path):
    if kind == "pipe":
        return os.pipe()
    if kind == "socket":
        return [end.detach() for end in socket.socketpair()]
    if kind == "terminal":
        return os.openpty()
    if kind == "named pipe":
        os.mkfifo(path)
    writer = os.open("/dev/null" if kind == "null" else path, os.O_RDWR | os.O_CREAT)
    reader = os.open(f"/proc/self/fd/{writer}", os.O_RDONLY)
    if kind == "deleted file":
        os.remove(path)
    return reader, writer


def it_works_or_is_refused_on_arrival(lab, record, kind, must_work):
    reader, writer = open_both_ends(kind, lab.path("stream"))
    process, was_set = run(lab, record.format(writer), stdout=writer, pass_fds=[writer])
    if must_work or process.returncode == 0:
        assert process.returncode == 0 and was_set, (kind, process)
        return

    os.set_blocking(reader, False)
    written = open(reader, "rb", buffering=0).read()
    assert process.returncode == 125 and not was_set and not written, (kind, process)


usable = ["terminal", "named pipe", "file", "null"]
run_cases([
    *[(it_works_or_is_refused_on_arrival, record, kind, kind in usable and record.startswith("/dev"))
      for record in ["/dev/stdout", "/dev/fd/1", "/dev/fd/{}", "/proc/self/fd/1"]
      for kind in usable + ["pipe", "socket", "deleted file"]],
    (a_pipe_is_refused, "/dev/stdout"), (a_pipe_is_refused, "/dev/stderr"),
    (nowhere_will_do,), (output_to_a_file_will_do,),
])
