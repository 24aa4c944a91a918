#!/usr/bin/env python3
"""Runs the built program, $PROGRAM, on a terminal, with commands that try to use that terminal.

They're in its background, where the kernel suspends them, and mustn't keep the chamber for ever.
"""
import itertools
import os
import pty
import termios

from lab import run_cases


def run_on_terminal(lab, set_line, test_line, exit_code, *options, tostop=False):
    """Expects that exit code, and returns the record."""
    lab.write("set", f"#!/bin/sh\n{set_line}\n")
    lab.write("test", f"#!/bin/sh\n{test_line}\n")
    keyboard, terminal = pty.openpty()
    if tostop:
        modes = termios.tcgetattr(terminal)
        modes[3] |= termios.TOSTOP
        termios.tcsetattr(terminal, termios.TCSANOW, modes)
    lab.start("a", *options, "./test", through=["setsid", "--ctty"],
              stdin=terminal, stdout=terminal, stderr=terminal)
    try:
        return lab.record("a", exit_code, timeout=30)
    finally:
        os.close(keyboard)
        os.close(terminal)


def it_is_stopped(lab, command, use, on_term):
    line = f"trap '{on_term}' TERM; {use}"
    set_line, test_line = (line, "true") if command == "set command" else ("true", line)
    record = run_on_terminal(lab, set_line, test_line, 125, tostop=use.startswith("echo"))
    assert record["status"] == ("ended" if command == "test" else "not_run"), record
    assert record["problem"] == f"the {command} tried to use the terminal, and was stopped", record


def it_is_left_alone(lab, line):
    record = run_on_terminal(lab, line, line, 0)
    assert "problem" not in record, record


def a_prompt_gets_no_answer(lab):
    record = run_on_terminal(lab, "true", 'read v; echo "got [$v]" > answer', 0)
    assert "problem" not in record and lab.read("answer") == "got []\n", record


def being_stopped_hides_a_break(lab):
    line = "echo 31 50 > air; read password < /dev/tty"
    record = run_on_terminal(lab, "true", line, 125, "--probe", "./probe")
    assert record["problem"] == "the test tried to use the terminal, and was stopped", record
    assert len(record["measured"]["excursions"]) == 1, record


uses = [
    "read password < /dev/tty",
    "head -n 1 /dev/tty; true",
    "stty -echo < /dev/tty",
    "echo measuring",  # with `stty tostop`
]
answers_to_term = ["-", "", "exit 0", "stty echo < /dev/tty"]
harmless = ["echo measuring", "cat", "(sleep 1; kill -CONT $$) & kill -STOP $$"]

stopped = itertools.product(["test", "set command"], uses, answers_to_term)
run_cases([
    *[(it_is_stopped, *case) for case in stopped],
    *[(it_is_left_alone, line) for line in harmless],
    (a_prompt_gets_no_answer,),
    (being_stopped_hides_a_break,),
])
