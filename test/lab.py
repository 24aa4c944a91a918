"""The harness for the Python scripts beside this file, which try the built program, $PROGRAM."""
import json
import os
import subprocess
import tempfile
import time
from concurrent.futures import ThreadPoolExecutor

program = os.environ["PROGRAM"]

# The options that seldom matter. A later use of one overrides it.
usual = ["--dir", "lab", "--set", "./set", "--temperature", "20..25", "--humidity", "40..60",
         "--settle", "0s", "--duration", "5s"]
probed = ["--probe", "./probe", "--every", "1s", "--settle", "2s"]
cold = ["--temperature", "-25..-20"]


class Lab:
    """A fresh folder, whose set command appends to `events` and whose probe prints `air`.

    At the end of a `with`, it kills the tests that are left.
    """

    def __init__(self):
        self.folder = os.path.abspath(tempfile.mkdtemp(dir="."))
        self.tests = {}
        self.write("events", "")
        self.write("air", "22.47 50.2\n")
        self.write("set", '#!/bin/sh\necho "set $1 $2" >> events\n')
        self.write("probe", "#!/bin/sh\ncat air\n")

    def __enter__(self):
        return self

    def __exit__(self, *_):
        for test in self.tests.values():
            test.kill()

    def path(self, name):
        return f"{self.folder}/{name}"

    def write(self, name, contents):
        """Replaces the file in one step with an executable one, which has that text or those bytes."""
        # Another program writes it, since a script that one of these threads' children has open
        # for writing can't be started.
        subprocess.run(["sh", "-ec", 'cat > new; chmod +x new; mv new "$0"', name],
                       input=os.fsencode(contents), cwd=self.folder, check=True)

    def read(self, name):
        with open(self.path(name)) as file:
            return file.read()

    def events(self):
        return self.read("events").splitlines()

    def wait_for(self, text, name="events"):
        for _ in range(1200):
            if os.path.exists(self.path(name)) and text in self.read(name):
                return
            time.sleep(0.05)
        raise TimeoutError(f"{name} still doesn't have {text!r}")

    def run(self, *arguments, through=(), **setup):
        """Runs `chamber run` to its end. `through` is a command to put in front of it.

        `setup` is for subprocess, and can give it other streams or variables.
        """
        setup = dict(stdin=subprocess.DEVNULL, stdout=subprocess.PIPE, stderr=subprocess.PIPE) | setup
        return subprocess.run(command_line(through, arguments), cwd=self.folder, timeout=60, **setup)

    def start(self, name, *arguments, through=(), **setup):
        """Like `run`, but doesn't wait. The test's record is NAME.json, and its log is NAME.log."""
        line = command_line(through, ["--name", name, "--record", f"{name}.json", *arguments])
        with open(self.path(f"{name}.log"), "w") as log:
            setup = dict(stdin=subprocess.DEVNULL, stderr=log) | setup
            self.tests[name] = subprocess.Popen(line, cwd=self.folder, **setup)
        return self.tests[name]

    def submit(self, name, *options, command="true"):
        """Starts a test that appends +NAME to `events`, and then runs a line of shell."""
        return self.start(name, *options, "sh", "-c", f"echo +{name} >> events; {command}")

    def expect_exit(self, name, exit_code, timeout=60):
        actual = self.tests[name].wait(timeout)
        assert actual == exit_code, f"{name} ended with {actual}, and not {exit_code}"

    def record(self, name, exit_code, timeout=60):
        """Waits for the test to end with that code, and returns its record."""
        self.expect_exit(name, exit_code, timeout)
        return json.loads(self.read(f"{name}.json"))

    def signal_between_probes(self, test, name):
        send = f"for it in lab/probes/*; do flock -n $it true || exit; done; kill -{name} {test.pid}"
        while subprocess.run(["flock", "lab", "sh", "-c", send], cwd=self.folder).returncode != 0:
            time.sleep(0.1)


def command_line(through, arguments):
    return [*through, program, "run", *usual, *arguments]


def run_case(case, *arguments):
    """Calls the function with a lab of its own, and then the arguments."""
    with Lab() as lab:
        try:
            case(lab, *arguments)
        except Exception as error:
            logs = "".join(lab.read(f"{name}.log") for name in lab.tests)
            raise AssertionError(f"{case.__name__}{arguments}: {lab.events()}\n{logs}") from error


def run_cases(cases, at_once=40):
    """Runs the cases side by side. Each is a tuple of a function and its arguments."""
    with ThreadPoolExecutor(at_once) as pool:
        results = [pool.submit(run_case, *case) for case in cases]

    failures = [result.exception() for result in results if result.exception()]
    if failures:
        raise AssertionError(f"{len(failures)} of {len(cases)} cases failed") from failures[0]
