#!/usr/bin/env python3
"""Checks that the built program, $PROGRAM, refuses on arrival just the scripts that can't start.

Trying to start each script says what's right.
"""
import itertools
import os
import subprocess


def write_script(path, contents):
    with open(path, "wb") as script:
        script.write(contents)
    os.chmod(path, 0o755)


def can_start(path):
    try:
        return subprocess.run([path], capture_output=True).returncode not in (126, 127)  # from env
    except OSError:
        return False


def submit(folder, set_command, test):
    return subprocess.run(
        [os.environ["PROGRAM"], "run", "--dir", folder, "--set", set_command, "--temperature", "23",
         "--humidity", "50", "--settle", "0s", "--duration", "1m", test],
        stdin=subprocess.DEVNULL, capture_output=True, text=True, timeout=60)


def is_refused(set_command, test):
    """One that isn't refused gets as far as this folder, which can't be made."""
    result = submit("plain/lab", set_command, test)
    assert result.returncode == 125, result
    assert ("can't run" in result.stderr) != ("plain" in result.stderr.split(": ")[1]), result
    return "can't run" in result.stderr


open("plain", "w").close()
os.symlink("/bin/true", "local")
os.symlink("/bin/true", b"latin\xf1")
os.mkdir("bin")
os.environ["PATH"] = f"{os.getcwd()}/bin:{os.environ['PATH']}"

starts = [b"#!", b"#! ", b"#!\t", b"", b" #!", b"\n#!", b"\xef\xbb\xbf#!"]
programs = [
    b"/bin/true", b"/usr/bin/python9", b"true", b"local", b"./latin\xf1", b"./plain", b"./plain/x",
    b"/bin", b"", b"/usr/bin/env true", b"/usr/bin/env\t true", b"/usr/bin/env python9",
    b"/usr/bin/env -S true", b"/usr/bin/env ./local",
]
ends = [b"\n", b"\r\n", b" \n", b" -e\n", b"", b"\n\0binary data", b"\n" + b"#" * 300]

failures = []
cases = [b"".join(parts) for parts in itertools.product(starts, programs, ends)]
for contents in cases:
    write_script("bin/script", contents)
    refusals = [is_refused("true", "script"), is_refused("bin/script", "true")]
    if refusals != [not can_start("bin/script")] * 2:
        failures.append(contents)
assert not failures, f"{len(failures)} of {len(cases)} cases failed, the first with {failures[0]!r}"

print("What can't be judged on arrival is left to its turn.")
for contents in [b"MZ\0\0", b"#!/usr/bin/env -S python9 -u\n", b"#!" + b" " * 300 + b"/bin/true\n"]:
    write_script("bin/script", contents)
    assert not is_refused("true", "script"), contents

print("Ordinary scripts run.")
write_script("set", b"#! /bin/sh -e\ntrue\n")
write_script("test", b"#!/usr/bin/env python3\nprint('measured')\n")
result = submit("lab", "./set", "./test")
assert (result.returncode, result.stdout) == (0, "measured\n"), result
