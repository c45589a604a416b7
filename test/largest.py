#!/usr/bin/env python3
"""Takes the largest model and the largest staleness through the built server."""
import os
import pathlib
import struct
import sys
from concurrent.futures import ThreadPoolExecutor

sys.dont_write_bytecode = True
from support.harness import in_empty_folder, join, server_until_stopped, startup_error
from support.setting import SLACK, Setting

MAX_PARAMETERS = 1 << 26
MAX_STALENESS = 10_000


def filled(value, code):
    return struct.pack(f"<{code}", value) * MAX_PARAMETERS


def push(worker, clock, format, payload):
    assert worker.request(f"PUSH {clock} 1 {format} {len(payload)}", payload) == [clock + 1]


def expect_pull(worker, clock, format, version, payload):
    assert worker.request(f"PULL {clock} {format}") == [version, len(payload)]
    assert worker.stream.read(len(payload)) == payload


def expect_reading(reader, format, version, payload):
    assert reader.request(f"PARAMETERS {format}") == [version, len(payload)]
    assert reader.stream.read(len(payload)) == payload


@in_empty_folder
def largest_model():
    options = f"--parameters {MAX_PARAMETERS} --staleness 0 --learning-rate 0.5 --initial initial"
    pathlib.Path("initial").write_bytes(filled(1, "f"))
    with ThreadPoolExecutor(1) as pool, server_until_stopped(["a", "b"], options) as operator:
        a, b = join("a"), join("b")
        push(a, 0, "f32", filled(2, "f"))
        waiting = pool.submit(expect_pull, a, 1, "f16", 1, filled(-1, "e"))
        push(b, 0, "f16", filled(6, "e"))
        waiting.result()
        for reader in [operator, b]:
            expect_reading(reader, "f32", 1, filled(-1, "f"))
            expect_reading(reader, "f16", 1, filled(-1, "e"))
        assert operator.request("CHECKPOINT") == [1]

    with server_until_stopped(["a", "b"], options):
        expect_pull(join("a"), 1, "f32", 1, filled(-1, "f"))


@in_empty_folder
def largest_model_is_saved_at_a_stop():
    options = f"--parameters {MAX_PARAMETERS} --staleness 0 --learning-rate 1"
    least_memory = Setting(workers=1, staleness=0, parameters=MAX_PARAMETERS).edge + SLACK
    with server_until_stopped(["a"], options, memory=least_memory):
        push(join("a"), 0, "f32", filled(1, "f"))
    with server_until_stopped(["a"], options, memory=least_memory):
        expect_pull(join("a"), 1, "f32", 1, filled(-1, "f"))


@in_empty_folder
def largest_staleness():
    options = f"--parameters 1 --staleness {MAX_STALENESS} --learning-rate 1"
    with server_until_stopped(["a", "b"], options) as operator:
        a = join("a")
        for _ in range(MAX_STALENESS + 1):
            assert a.pull() == (0, (0,))
            a.push([1], loss=1)
        operator.request("REMOVE b")
        assert a.pull() == (MAX_STALENESS + 1, (-MAX_STALENESS - 1,))


@in_empty_folder
def both_at_once_are_refused():
    options = f"--parameters {MAX_PARAMETERS} --staleness {MAX_STALENESS} --learning-rate 1"
    names = [f"worker-{number}" for number in range(100)]
    assert "memory" in (startup_error(names, options) or "it started")


@in_empty_folder
def endless_initial_parameters_are_refused():
    os.mkfifo("endless")
    pipe = os.open("endless", os.O_RDWR)  # While this is open, a reader never comes to the end.
    os.write(pipe, bytes(4_096))
    options = "--parameters 2 --staleness 0 --learning-rate 1 --initial endless"
    assert "more than 8 bytes" in (startup_error(["a"], options) or "it started")


largest_model()
largest_model_is_saved_at_a_stop()
largest_staleness()
both_at_once_are_refused()
endless_initial_parameters_are_refused()
