#!/usr/bin/env python3
"""Suspends the built program, $PROGRAM, as Ctrl-Z does, while its test's command goes on."""
import signal
import time

from lab import probed, run_cases


def is_end_untold(record):
    return not {"ran_seconds", "overran"} & record.keys() and "end couldn't be told" in record["problem"]


def a_suspension(lab, is_past_the_end):
    test = lab.submit("a", "--duration", "5s", command="sleep 3" if is_past_the_end else "sleep 6")
    lab.wait_for("+a")
    test.send_signal(signal.SIGSTOP)
    time.sleep(8 if is_past_the_end else 2)
    test.send_signal(signal.SIGCONT)
    record = lab.record("a", 0)
    if is_past_the_end:
        assert is_end_untold(record)
    else:
        assert 6 <= record["ran_seconds"] < 7 and record["overran"] and "problem" not in record


def an_open_door_during_a_suspension(lab):
    test = lab.submit("a", *probed, command="until [ -e go ]; do sleep 0.1; done")
    lab.submit("b", *probed, command="sleep 12")
    lab.wait_for("+a")
    lab.wait_for("+b")
    lab.signal_between_probes(test, "STOP")  # Otherwise it would keep the sensor.
    lab.write("go", "")
    time.sleep(2)
    lab.write("air", "31 50\n")
    lab.wait_for("outside its ranges", "b.log")
    lab.write("air", "22.47 50.2\n")
    test.send_signal(signal.SIGCONT)
    record = lab.record("a", 125)
    assert is_end_untold(record) and len(record["measured"]["excursions"]) == 1
    lab.record("b", 125)


run_cases([(a_suspension, True), (a_suspension, False), (an_open_door_during_a_suspension,)])
