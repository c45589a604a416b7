#!/usr/bin/env python3
"""Keeps workers' JOIN lines waiting at the built server for longer than --worker-timeout."""
import contextlib
import pathlib
import signal
import socket
import struct
import sys
import threading
import time
from concurrent.futures import ThreadPoolExecutor

sys.dont_write_bytecode = True
from support.harness import HOST, PORT, health, join, running, sign_in_operator, token
from worker import Connection

TIMEOUT = 2
LARGE = 1 << 24

socket.setdefaulttimeout(60)


def options(parameters):
    return f"--parameters {parameters} --staleness 0 --learning-rate 1 --worker-timeout {TIMEOUT}"


def send(connection, text):
    connection.stream.write(text.encode())
    connection.stream.flush()


def time_outs():
    return pathlib.Path("server.log").read_text().count("worker timed out")


def begin_waiting(worker):
    ones = struct.pack("<e", 1) * worker.size
    assert worker.request(f"PUSH 0 1 f16 {len(ones)}", ones) == [1]
    send(worker, "PULL 1 f16\n")


def workers_rejoin_during_a_pause(count):
    names = [f"worker-{number}" for number in range(count)]
    with running(names, options(2)) as process:
        first, *others = [join(name) for name in names]
        begin_waiting(first)
        time.sleep(0.3)
        process.send_signal(signal.SIGSTOP)
        for worker in others:
            worker.stream.close()
        others = [Connection(HOST, PORT) for _ in others]
        for name, worker in zip(names[1:], others):
            send(worker, f"JOIN {token(name)}\n")
        time.sleep(3)
        process.send_signal(signal.SIGCONT)
        assert {worker.stream.readline() for worker in others} == {b"OK 0 2\n"}
        assert time_outs() == 0

        time.sleep(TIMEOUT + 1)
        _, states = health(sign_in_operator())
        assert [state for state, _, _ in states.values()].count("timed_out") == count // 2


@contextlib.contextmanager
def scripts_read(count):
    """Each reads on one new connection after another. Gives the times that they took to sign in."""
    is_over, waits = threading.Event(), []

    def keep_reading():
        while not is_over.is_set():
            began = time.monotonic()
            operator = sign_in_operator()
            waits.append(time.monotonic() - began)
            _, size = operator.request("PARAMETERS f16")
            operator.stream.read(size)
            operator.stream.close()

    with ThreadPoolExecutor(count) as pool:
        scripts = [pool.submit(keep_reading) for _ in range(count)]
        try:
            yield waits
        finally:
            is_over.set()
    for script in scripts:
        script.result()


def a_worker_rejoins_in_a_crowd(script_count):
    with running(["a", "b"], options(LARGE)):
        a, b = join("a"), join("b")
        begin_waiting(a)
        with scripts_read(script_count) as waits:
            for _ in range(6):
                time.sleep(0.5)
                b.request("ALIVE")
            b.stream.close()
            b.join()
            assert (b.clock, b.size, time_outs()) == (0, LARGE, 0)

            # README.md's limit is a second after the callers that were waiting have been read.
            fell_silent = time.monotonic()
            with socket.create_connection((HOST, PORT)):
                while time_outs() == 0:
                    assert time.monotonic() - fell_silent < 60, "the time-out was put off"
                    time.sleep(0.05)
                late = time.monotonic() - fell_silent - TIMEOUT
                assert a.stream.readline() == f"OK 1 {2 * LARGE}\n".encode()
        assert late < max(waits) + 1, (late, max(waits))


workers_rejoin_during_a_pause(200)
a_worker_rejoins_in_a_crowd(30)
