#!/usr/bin/env python3
"""Runs the built program, $PROGRAM, with real probes, each case in a folder of its own."""
import os
import signal
import subprocess
import time

from lab import cold, probed, program, run_cases


def a_steady_chamber(lab):
    lab.submit("a", *probed, command="sleep 2")
    measured = lab.record("a", 0)["measured"]
    assert measured.pop("readings") >= 3
    assert measured == {"temperature": {"low": 22.47, "high": 22.47},
                        "humidity": {"low": 50.2, "high": 50.2}, "excursions": []}


def an_open_door(lab):
    lab.submit("a", *probed, command="until [ -e go ]; do sleep 0.1; done")
    lab.wait_for("+a")
    lab.write("air", "26.3 48.0\n")
    lab.wait_for("a reading of 26.3 °C and 48 %RH was outside its ranges", "a.log")
    lab.write("air", "22.47 50.2\n")
    lab.write("go", "")
    record = lab.record("a", 125)
    assert record["status"] == "ended" and record["exit_code"] == 0 and "26.3" in record["problem"]
    assert len(record["measured"]["excursions"]) == 1


def a_break_and_leftovers(lab):
    lab.submit("a", "--probe", "./probe", command="echo 31 50 > air; sleep 60 & exit 3")
    record = lab.record("a", 125)
    assert record["status"] == "ended" and record["exit_code"] == 3
    assert record["measured"]["readings"] == 2 and len(record["measured"]["excursions"]) == 1
    assert record["problem"] == (
        "there was a break in its conditions: a reading of 31 °C and 50 %RH was outside its ranges. "
        "Also, the test left processes running, which were stopped")


def a_break_and_a_killed_command(lab):
    lab.submit("a", "--probe", "./probe", command="echo 31 50 > air; kill -KILL $$")
    record = lab.record("a", 125)
    assert record["killed_by_signal"] == 9 and "exit_code" not in record
    assert record["measured"]["temperature"]["high"] == 31


def a_probe_that_cannot_start(lab):
    lab.write("bare", "cat air\n")
    for probe in ["./missing", "./bare"]:
        lab.submit("a", *probed, "--probe", probe)
        lab.expect_exit("a", 125, timeout=5)
        assert probe in lab.read("a.log")
    assert lab.events() == [] and not os.path.exists(lab.path("a.json"))


def a_probe_that_is_kept_in_the_shared_folder(lab):
    for folder in ["probes/old", "tickets/done"]:
        os.makedirs(lab.path(f"lab/{folder}"))
    files = ["probes/pt100", "probes/offsets.csv", "probes/old/pt100", "tickets/0007", "tickets/notes.txt"]
    for name in files:
        lab.write(f"lab/{name}", lab.read("probe"))
    for name in ["a", "b"]:
        lab.submit(name, *probed, "--patience", "3s", "--probe", "lab/probes/pt100")
        lab.record(name, 0)
    lab.submit("c")
    lab.record("c", 0)
    subprocess.run([program, "status", "--dir", "lab"], cwd=lab.folder, check=True)
    assert all(lab.read(f"lab/{name}") == lab.read("probe") for name in files)
    assert os.listdir(lab.path("lab/tickets/done")) == []


def five_tests_and_one_port(lab):
    lab.write("probe", "#!/bin/sh\necho begin >> port; sleep 0.2; cat air; echo end >> port\n")
    for number in range(5):
        lab.submit(f"t{number}", *probed, command="sleep 4")
    for number in range(5):
        lab.record(f"t{number}", 0)
    port = lab.read("port").split()
    assert port == ["begin", "end"] * (len(port) // 2)


def a_probe_that_never_answers(lab, hang):
    lab.write("probe", f"""#!/bin/sh
        if [ ! -e port ]; then trap '' TERM; exec 9> port; flock 9; {hang}; fi
        flock -n port true || echo overlap >> events
        cat air\n""")
    lab.submit("a", *probed, "--patience", "40s")
    lab.record("a", 0)
    assert lab.events() == ["set 22.5 50.0", "+a"]
    assert lab.read("a.log").count("there's no reading") == 1


def a_kill_during_a_probe(lab, victims, is_next_cold):
    lab.write("slow", """#!/bin/bash
        trap '' TERM; exec 100>&-
        echo $PPID > helper; echo probing >> events
        (sleep 5; echo probed >> events) & wait; cat air\n""")
    lab.write("probe", "#!/bin/sh\necho next >> events; cat air\n")
    first = lab.submit("a", *probed, "--probe", "./slow")
    lab.wait_for("probing")
    time.sleep(1)
    for victim in victims:
        os.kill(first.pid if victim == "chamber" else int(lab.read("helper")), signal.SIGKILL)
    lab.submit("b", *(cold if is_next_cold else probed))
    lab.record("b", 0)
    assert lab.events()[1:4] == ["probing", "probed", "set -22.5 50.0" if is_next_cold else "next"]


def a_killed_companion_that_lingers(lab):
    killed = lab.submit("a", *probed, command="trap '' TERM; sleep 8")
    lab.submit("b", *probed, command="sleep 8")
    lab.wait_for("+a")
    # It's killed between probes, since a kill at the very start of one keeps the sensor for 15 s.
    lab.signal_between_probes(killed, "KILL")
    assert lab.record("b", 0)["measured"]["readings"] >= 5


def an_interrupted_test_that_is_slow_to_stop(lab):
    test = lab.submit("a", *probed,
                      command="trap 'sleep 5; exit' TERM; echo ready >> events; sleep 60 & wait")
    lab.wait_for("ready")
    test.terminate()
    record = lab.record("a", -signal.SIGTERM)
    assert record["status"] == "interrupted" and record["measured"]["readings"] >= 3
    assert record["measured"]["excursions"] == []


def a_latecomer_during_the_last_reading(lab):
    lab.write("probe", "#!/bin/sh\ngrep -q +a events && echo last >> events; sleep 3; cat air\n")
    lab.submit("a", "--probe", "./probe")
    lab.wait_for("last")
    lab.submit("b", command="sleep 1")
    for name, other in ["ab", "ba"]:
        record = lab.record(name, 0)
        assert record["group"] == 1 and [it["name"] for it in record["companions"]] == [other]


def many_tries_leave_nothing_open(lab):
    lab.write("probe", "#!/bin/sh\n[ -e flood ] && head -c 9000 /dev/zero; cat air\n")
    test = lab.submit("a", *probed, command="sleep 60")
    lab.wait_for("+a")

    def fewest_descriptors():
        return min(time.sleep(0.03) or len(os.listdir(f"/proc/{test.pid}/fd")) for _ in range(30))

    before = fewest_descriptors()
    time.sleep(3)
    lab.write("flood", "")
    lab.wait_for("there's a break", "a.log")
    assert fewest_descriptors() == before


run_cases([
    (a_steady_chamber,), (an_open_door,), (a_probe_that_cannot_start,), (five_tests_and_one_port,),
    (a_killed_companion_that_lingers,), (an_interrupted_test_that_is_slow_to_stop,),
    (many_tries_leave_nothing_open,), (a_probe_that_is_kept_in_the_shared_folder,),
    (a_latecomer_during_the_last_reading,), (a_break_and_leftovers,), (a_break_and_a_killed_command,),
    *[(a_probe_that_never_answers, hang)
      for hang in ["sleep 99", "setsid --fork --wait sleep 99", "sleep 99 & cat air; exit", "yes"]],
    *[(a_kill_during_a_probe, victims, is_next_cold)
      for victims in [["chamber"], ["chamber", "helper"]] for is_next_cold in [True, False]],
])
