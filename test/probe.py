#!/usr/bin/env python3
"""Runs the built program, $PROGRAM, with real probes, each case in a folder of its own."""
import json
import os
import signal
import subprocess
import tempfile
import time
from concurrent.futures import ThreadPoolExecutor

cold = ["--temperature", "-25..-20"]


class Lab:
    def __init__(self, probe="cat air"):
        self.folder = tempfile.mkdtemp(dir=".")
        self.tests = {}
        self.write("events", "")
        self.write("air", "22.47 50.2\n")
        self.write("set", '#!/bin/sh\necho "set $1 $2" >> events\n')
        self.write("probe", f"#!/bin/sh\n{probe}\n")

    def write(self, name, text):
        # Another program writes it, since a script that one of these threads' children has open
        # for writing can't be started.
        subprocess.run(["sh", "-c", 'printf %s "$1" > new; chmod +x new; mv new "$0"', name, text],
                       cwd=self.folder, check=True)

    def read(self, name):
        with open(f"{self.folder}/{name}") as file:
            return file.read()

    def submit(self, name, *options, command="true", probe="./probe"):
        probing = ["--probe", probe, "--every", "1s"] if probe else []
        self.tests[name] = subprocess.Popen(
            [os.environ["PROGRAM"], "run", "--dir", "lab", "--set", "./set", "--name", name,
             "--record", f"{name}.json", "--temperature", "20..25", "--humidity", "40..60",
             "--settle", "2s", "--duration", "2s", *probing, *options,
             "sh", "-c", f"echo +{name} >> events; {command}"],
            cwd=self.folder, stdin=subprocess.DEVNULL, stderr=open(f"{self.folder}/{name}.log", "w"))
        return self.tests[name]

    def wait_for(self, text, name="events"):
        for _ in range(1200):
            if text in self.read(name):
                return
            time.sleep(0.05)
        raise TimeoutError(text)

    def signal_between_probes(self, test, name):
        send = f"for it in lab/probes/*; do flock -n $it true || exit; done; kill -{name} {test.pid}"
        while subprocess.run(["flock", "lab", "sh", "-c", send], cwd=self.folder).returncode != 0:
            time.sleep(0.1)

    def events(self):
        return self.read("events").splitlines()

    def record(self, name, exit_code):
        assert self.tests[name].wait(timeout=60) == exit_code
        return json.loads(self.read(f"{name}.json"))


def a_steady_chamber(lab):
    lab.submit("a", command="sleep 2")
    measured = lab.record("a", 0)["measured"]
    assert measured.pop("readings") >= 3
    assert measured == {"temperature": {"low": 22.47, "high": 22.47},
                        "humidity": {"low": 50.2, "high": 50.2}, "excursions": []}


def an_open_door(lab):
    lab.submit("a", command="until [ -e go ]; do sleep 0.1; done")
    lab.wait_for("+a")
    lab.write("air", "26.3 48.0\n")
    lab.wait_for("a reading of 26.3 °C and 48 %RH was outside its ranges", "a.log")
    lab.write("air", "22.47 50.2\n")
    lab.write("go", "")
    record = lab.record("a", 125)
    assert record["status"] == "ended" and record["exit_code"] == 0 and "26.3" in record["problem"]
    assert len(record["measured"]["excursions"]) == 1


def a_break_and_leftovers(lab):
    lab.submit("a", "--settle", "0s", "--every", "1m", command="echo 31 50 > air; sleep 60 & exit 3")
    record = lab.record("a", 125)
    assert record["status"] == "ended" and record["exit_code"] == 3
    assert record["measured"]["readings"] == 2 and len(record["measured"]["excursions"]) == 1
    assert record["problem"] == (
        "there was a break in its conditions: a reading of 31 °C and 50 %RH was outside its ranges. "
        "Also, the test left processes running, which were stopped")


def a_break_and_a_killed_command(lab):
    lab.submit("a", "--settle", "0s", "--every", "1m", command="echo 31 50 > air; kill -KILL $$")
    record = lab.record("a", 125)
    assert record["killed_by_signal"] == 9 and "exit_code" not in record
    assert record["measured"]["temperature"]["high"] == 31


def a_probe_that_cannot_start(lab):
    lab.write("bare", "cat air\n")
    for probe in ["./missing", "./bare"]:
        assert lab.submit("a", probe=probe).wait(timeout=5) == 125 and probe in lab.read("a.log")
    assert lab.events() == [] and not os.path.exists(f"{lab.folder}/a.json")


def a_probe_that_is_kept_in_the_shared_folder(lab):
    for folder in ["probes/old", "tickets/done"]:
        os.makedirs(f"{lab.folder}/lab/{folder}")
    files = ["probes/pt100", "probes/offsets.csv", "probes/old/pt100", "tickets/0007", "tickets/notes.txt"]
    for name in files:
        lab.write(f"lab/{name}", lab.read("probe"))
    for name in ["a", "b"]:
        lab.submit(name, "--patience", "3s", probe="lab/probes/pt100")
        lab.record(name, 0)
    lab.submit("c", probe=None)
    lab.record("c", 0)
    subprocess.run([os.environ["PROGRAM"], "status", "--dir", "lab"], cwd=lab.folder, check=True)
    assert all(lab.read(f"lab/{name}") == lab.read("probe") for name in files)
    assert os.listdir(f"{lab.folder}/lab/tickets/done") == []


def five_tests_and_one_port(lab):
    lab.write("probe", "#!/bin/sh\necho begin >> port; sleep 0.2; cat air; echo end >> port\n")
    for number in range(5):
        lab.submit(f"t{number}", command="sleep 4")
    for number in range(5):
        lab.record(f"t{number}", 0)
    port = lab.read("port").split()
    assert port == ["begin", "end"] * (len(port) // 2)


def a_probe_that_never_answers(lab, hang):
    lab.write("probe", f"""#!/bin/sh
        if [ ! -e port ]; then trap '' TERM; exec 9> port; flock 9; {hang}; fi
        flock -n port true || echo overlap >> events
        cat air\n""")
    lab.submit("a", "--patience", "40s")
    lab.record("a", 0)
    assert lab.events() == ["set 22.5 50.0", "+a"]
    assert lab.read("a.log").count("there's no reading") == 1


def a_kill_during_a_probe(lab, victims, is_next_cold):
    lab.write("slow", """#!/bin/bash
        trap '' TERM; exec 100>&-
        echo $PPID > helper; echo probing >> events
        (sleep 5; echo probed >> events) & wait; cat air\n""")
    lab.write("probe", "#!/bin/sh\necho next >> events; cat air\n")
    first = lab.submit("a", probe="./slow")
    lab.wait_for("probing")
    time.sleep(1)
    for victim in victims:
        os.kill(first.pid if victim == "chamber" else int(lab.read("helper")), signal.SIGKILL)
    lab.submit("b", *cold, probe=None) if is_next_cold else lab.submit("b")
    lab.record("b", 0)
    assert lab.events()[1:4] == ["probing", "probed", "set -22.5 50.0" if is_next_cold else "next"]


def a_killed_companion_that_lingers(lab):
    killed = lab.submit("a", command="trap '' TERM; sleep 8")
    lab.submit("b", command="sleep 8")
    lab.wait_for("+a")
    # It's killed between probes, since a kill at the very start of one keeps the sensor for 15 s.
    lab.signal_between_probes(killed, "KILL")
    assert lab.record("b", 0)["measured"]["readings"] >= 5


def an_interrupted_test_that_is_slow_to_stop(lab):
    test = lab.submit("a", command="trap 'sleep 5; exit' TERM; echo ready >> events; sleep 60 & wait")
    lab.wait_for("ready")
    test.terminate()
    record = lab.record("a", -signal.SIGTERM)
    assert record["status"] == "interrupted" and record["measured"]["readings"] >= 3
    assert record["measured"]["excursions"] == []


def is_end_untold(record):
    return not {"ran_seconds", "overran"} & record.keys() and "end couldn't be told" in record["problem"]


def a_suspension(lab, is_past_the_end):
    test = lab.submit("a", "--duration", "5s", command="sleep 3" if is_past_the_end else "sleep 6", probe=None)
    lab.wait_for("+a")
    test.send_signal(signal.SIGSTOP)
    time.sleep(8 if is_past_the_end else 2)
    test.send_signal(signal.SIGCONT)
    record = lab.record("a", 0)
    if is_past_the_end:
        assert is_end_untold(record)
    else:
        assert 6 <= record["ran_seconds"] < 7 and record["overran"] and "problem" not in record


def an_open_door_during_a_suspension(lab):
    test = lab.submit("a", command="until [ -e go ]; do sleep 0.1; done")
    lab.submit("b", command="sleep 12")
    lab.wait_for("+a")
    lab.wait_for("+b")
    lab.signal_between_probes(test, "STOP")  # Otherwise it would keep the sensor.
    lab.write("go", "")
    time.sleep(2)
    lab.write("air", "31 50\n")
    lab.wait_for("outside its ranges", "b.log")
    lab.write("air", "22.47 50.2\n")
    test.send_signal(signal.SIGCONT)
    record = lab.record("a", 125)
    assert is_end_untold(record) and len(record["measured"]["excursions"]) == 1
    lab.record("b", 125)


def a_latecomer_during_the_last_reading(lab):
    lab.write("probe", "#!/bin/sh\ngrep -q +a events && echo last >> events; sleep 3; cat air\n")
    lab.submit("a", "--settle", "0s", "--every", "1m")
    lab.wait_for("last")
    lab.submit("b", command="sleep 1", probe=None)
    for name, other in ["ab", "ba"]:
        record = lab.record(name, 0)
        assert record["group"] == 1 and [it["name"] for it in record["companions"]] == [other]


def many_tries_leave_nothing_open(lab):
    lab.write("probe", "#!/bin/sh\n[ -e flood ] && head -c 9000 /dev/zero; cat air\n")
    test = lab.submit("a", command="sleep 60")
    lab.wait_for("+a")

    def fewest_descriptors():
        return min(time.sleep(0.03) or len(os.listdir(f"/proc/{test.pid}/fd")) for _ in range(30))

    before = fewest_descriptors()
    time.sleep(3)
    lab.write("flood", "")
    lab.wait_for("there's a break", "a.log")
    assert fewest_descriptors() == before


def check(case, *arguments):
    lab = Lab()
    try:
        case(lab, *arguments)
    except Exception as error:
        logs = "".join(lab.read(f"{name}.log") for name in lab.tests)
        raise AssertionError(f"{case.__name__}{arguments}: {lab.events()}\n{logs}") from error
    finally:
        for test in lab.tests.values():
            test.kill()


cases = [
    (a_steady_chamber,), (an_open_door,), (a_probe_that_cannot_start,), (five_tests_and_one_port,),
    (a_killed_companion_that_lingers,), (an_interrupted_test_that_is_slow_to_stop,),
    (many_tries_leave_nothing_open,), (a_probe_that_is_kept_in_the_shared_folder,),
    (a_suspension, True), (a_suspension, False), (an_open_door_during_a_suspension,),
    (a_latecomer_during_the_last_reading,), (a_break_and_leftovers,), (a_break_and_a_killed_command,),
    *[(a_probe_that_never_answers, hang)
      for hang in ["sleep 99", "setsid --fork --wait sleep 99", "sleep 99 & cat air; exit", "yes"]],
    *[(a_kill_during_a_probe, victims, is_next_cold)
      for victims in [["chamber"], ["chamber", "helper"]] for is_next_cold in [True, False]],
]

with ThreadPoolExecutor(len(cases)) as pool:
    for result in [pool.submit(check, *case) for case in cases]:
        result.result()
