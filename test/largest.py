#!/usr/bin/env python3
"""Takes the largest model and the largest staleness through the built server."""
import os
import pathlib
import struct
import sys
from concurrent.futures import ThreadPoolExecutor

sys.dont_write_bytecode = True
from support.harness import (
    expect_version, in_empty_folder, join, push_bytes, server_until_stopped, startup_error,
    worker_names,
)
from support.setting import SLACK, Setting

MAX_PARAMETERS = 1 << 26
MAX_STALENESS = 10_000


def filled(value, code):
    return struct.pack(f"<{code}", value) * MAX_PARAMETERS


@in_empty_folder
def largest_model():
    options = f"--parameters {MAX_PARAMETERS} --staleness 0 --learning-rate 0.5 --initial initial"
    pathlib.Path("initial").write_bytes(filled(1, "f"))
    with ThreadPoolExecutor(1) as pool, server_until_stopped(["a", "b"], options) as operator:
        a, b = join("a"), join("b")
        push_bytes(a, 0, "f32", filled(2, "f"))
        waiting = pool.submit(expect_version, a, "PULL 1 f16", 1, filled(-1, "e"))
        push_bytes(b, 0, "f16", filled(6, "e"))
        waiting.result()
        for reader in [operator, b]:
            expect_version(reader, "PARAMETERS f32", 1, filled(-1, "f"))
            expect_version(reader, "PARAMETERS f16", 1, filled(-1, "e"))
        assert operator.request("CHECKPOINT") == [1]

    with server_until_stopped(["a", "b"], options):
        expect_version(join("a"), "PULL 1 f32", 1, filled(-1, "f"))


@in_empty_folder
def largest_model_is_saved_at_a_stop():
    options = f"--parameters {MAX_PARAMETERS} --staleness 0 --learning-rate 1"
    least_memory = Setting(workers=1, staleness=0, parameters=MAX_PARAMETERS).edge + SLACK
    with server_until_stopped(["a"], options, memory=least_memory):
        push_bytes(join("a"), 0, "f32", filled(1, "f"))
    with server_until_stopped(["a"], options, memory=least_memory):
        expect_version(join("a"), "PULL 1 f32", 1, filled(-1, "f"))


@in_empty_folder
def largest_staleness():
    options = f"--parameters 1 --staleness {MAX_STALENESS} --learning-rate 1"
    with server_until_stopped(["a", "b"], options) as operator:
        a = join("a")
        for _ in range(MAX_STALENESS + 1):
            assert a.pull() == (0, (0,))
            a.push([1], loss=1)
        operator.request("REMOVE b")
        assert a.pull() == (MAX_STALENESS + 1, (-MAX_STALENESS - 1,))


@in_empty_folder
def both_at_once_are_refused():
    options = f"--parameters {MAX_PARAMETERS} --staleness {MAX_STALENESS} --learning-rate 1"
    assert "memory" in (startup_error(worker_names(100), options) or "it started")


@in_empty_folder
def endless_initial_parameters_are_refused():
    os.mkfifo("endless")
    pipe = os.open("endless", os.O_RDWR)  # While this is open, a reader never comes to the end.
    os.write(pipe, bytes(4_096))
    options = "--parameters 2 --staleness 0 --learning-rate 1 --initial endless"
    assert "more than 8 bytes" in (startup_error(["a"], options) or "it started")


largest_model()
largest_model_is_saved_at_a_stop()
largest_staleness()
both_at_once_are_refused()
endless_initial_parameters_are_refused()
