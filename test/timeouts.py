#!/usr/bin/env python3
"""Lets workers of the built server die and time out, over real sockets and in real time."""
import sys
import time
from concurrent.futures import ThreadPoolExecutor

sys.dont_write_bytecode = True
from support.harness import (
    expect_refusal, health, in_empty_folder, join, server_log, server_until_stopped,
)
from worker import fit_line

OPTIONS = "--parameters 2 --staleness 2 --learning-rate 0.1 --worker-timeout 2"


def fits(parameters):
    slope, offset = parameters
    return abs(slope - 3) < 0.01 and abs(offset + 2) < 0.01


@in_empty_folder
def training_goes_on_and_the_worker_comes_back():
    names = ["a", "b", "c", "d"]
    with ThreadPoolExecutor(3) as pool, server_until_stopped(names, OPTIONS) as operator:
        others = [pool.submit(fit_line, join(name), 300) for name in ["a", "b", "c"]]
        d = join("d")
        fit_line(d, 120)
        assert all(fits(other.result(30)) for other in others)
        version, workers = health(operator)
        assert (version, workers["d"]) == (300, ("timed_out", "-", "-"))
        assert 'worker timed out worker="d" clock=120 ' in server_log()

        # The example worker joins again by itself, but not once an operator has removed it.
        assert fits(fit_line(d, 302)) and d.clock == 302
        operator.request("REMOVE d")
        with expect_refusal("not_live"):
            fit_line(d, 303)
        assert health(operator)[1]["d"] == ("removed", "-", "-")


@in_empty_folder
def many_time_out_within_the_same_second():
    names = [f"{number:x}" for number in range(1_500)]
    options = "--parameters 1 --staleness 0 --learning-rate 1 --worker-timeout 1 --min-workers 1"
    with server_until_stopped(names, options) as operator:
        worker = join("0")
        worker.push([1], loss=1)
        began = time.monotonic()
        assert worker.pull() == (1, (-1,))
        waited = time.monotonic() - began
        assert 1 <= waited < 2, waited
        _, workers = health(operator)
        assert list(workers) == sorted(names)
        assert [name for name in names if workers[name][0] != "timed_out"] == ["0"]


training_goes_on_and_the_worker_comes_back()
many_time_out_within_the_same_second()
