#!/usr/bin/env python3
"""Checks that the built program, $PROGRAM, refuses on arrival just the scripts that can't start.

Trying to start each script says what's right.
"""
import itertools
import os
import subprocess

from lab import run_cases

starts = [b"#!", b"#! ", b"#!\t", b"", b" #!", b"\n#!", b"\xef\xbb\xbf#!"]
programs = [
    b"/bin/true", b"/usr/bin/python9", b"true", b"local", b"./latin\xf1", b"./plain", b"./plain/x",
    b"/bin", b"", b"/usr/bin/env true", b"/usr/bin/env\t true", b"/usr/bin/env python9",
    b"/usr/bin/env -S true", b"/usr/bin/env ./local",
]
ends = [b"\n", b"\r\n", b" \n", b" -e\n", b"", b"\n\0binary data", b"\n" + b"#" * 300]


def can_start(lab, path):
    try:
        result = subprocess.run([path], cwd=lab.folder, capture_output=True)
    except OSError:
        return False
    return result.returncode not in (126, 127)  # from env


def furnish(lab):
    open(lab.path("plain"), "w").close()
    os.symlink("/bin/true", lab.path("local"))
    os.symlink("/bin/true", lab.path(os.fsdecode(b"latin\xf1")))
    os.mkdir(lab.path("bin"))


def is_refused(lab, set_command, test):
    """One that isn't refused gets as far as this folder, which can't be made."""
    env = os.environ | {"PATH": f"{lab.path('bin')}:{os.environ['PATH']}"}
    result = lab.run("--dir", "plain/lab", "--set", set_command, test, env=env)
    assert result.returncode == 125, result
    assert (b"can't run" in result.stderr) != (b"plain" in result.stderr.split(b": ")[1]), result
    return b"can't run" in result.stderr


def just_those_that_cannot_start_are_refused(lab):
    furnish(lab)
    wrong = []
    scripts = [b"".join(parts) for parts in itertools.product(starts, programs, ends)]
    for contents in scripts:
        lab.write("bin/script", contents)
        refusals = [is_refused(lab, "true", "script"), is_refused(lab, "bin/script", "true")]
        if refusals != [not can_start(lab, "bin/script")] * 2:
            wrong.append(contents)
    assert not wrong, f"{len(wrong)} of {len(scripts)} scripts were misjudged, the first being {wrong[0]!r}"


def what_cannot_be_judged_is_left_to_its_turn(lab):
    furnish(lab)
    for contents in [b"MZ\0\0", b"#!/usr/bin/env -S python9 -u\n", b"#!" + b" " * 300 + b"/bin/true\n"]:
        lab.write("bin/script", contents)
        assert not is_refused(lab, "true", "script"), contents


def ordinary_scripts_run(lab):
    lab.write("set", "#! /bin/sh -e\ntrue\n")
    lab.write("test", "#!/usr/bin/env python3\nprint('measured')\n")
    result = lab.run("./test")
    assert (result.returncode, result.stdout) == (0, b"measured\n"), result


run_cases([
    (just_those_that_cannot_start_are_refused,),
    (what_cannot_be_judged_is_left_to_its_turn,),
    (ordinary_scripts_run,),
])
