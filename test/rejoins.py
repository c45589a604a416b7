#!/usr/bin/env python3
"""Keeps workers' JOIN lines waiting at the built server for longer than --worker-timeout."""
import contextlib
import itertools
import resource
import signal
import socket
import struct
import sys
import threading
import time
from concurrent.futures import ThreadPoolExecutor

sys.dont_write_bytecode = True
from support.harness import (
    HOST, PORT, health, in_empty_folder, join, push_bytes, send, server_log, server_until_killed,
    sign_in_operator, token, worker_names,
)
from worker import Connection

TIMEOUT = 2
LARGE = 1 << 24

socket.setdefaulttimeout(120)


def options(parameters):
    return f"--parameters {parameters} --staleness 0 --learning-rate 1 --worker-timeout {TIMEOUT}"


def time_outs():
    return server_log().count("worker timed out")


def begin_waiting(worker):
    push_bytes(worker, 0, "f16", struct.pack("<e", 1) * worker.size)
    send(worker, "PULL 1 f16\n")


# Each of these is a way for a worker to be heard from. It yields once it has done what comes before
# the server's pause, and then yields the connection that it has sent on and the reply that's due.


def rejoins(worker):
    yield
    worker.stream.close()
    again = Connection(HOST, PORT)
    send(again, f"JOIN {worker.token}\n")
    yield again, b"OK 0 2\n"


def connects_early(worker, bytes_ahead=0):
    line = f"JOIN {worker.token}\n"
    worker.stream.close()
    again = Connection(HOST, PORT)
    send(again, line[:bytes_ahead])
    yield
    send(again, line[bytes_ahead:])
    yield again, b"OK 0 2\n"


def begins_its_line_early(worker):
    return connects_early(worker, bytes_ahead=8)


def sends_the_longest_line(worker):
    yield
    worker.stream.close()
    again = Connection(HOST, PORT)
    send(again, f"JOIN {worker.token}".rjust(17_408) + "\n")
    yield again, b"OK 0 2\n"


def keeps_its_connection(worker):
    yield
    send(worker, "ALIVE\n")
    yield worker, b"OK\n"


@in_empty_folder
def workers_speak_during_a_pause(count, ways):
    names = worker_names(count)
    with server_until_killed(names, options(2)) as process:
        first, *others = [join(name) for name in names]
        speakers = [way(worker) for way, worker in zip(itertools.cycle(ways), others)]
        for speaker in speakers:
            next(speaker)
        begin_waiting(first)
        time.sleep(0.3)
        process.send_signal(signal.SIGSTOP)
        requests = [next(speaker) for speaker in speakers]
        time.sleep(3)
        process.send_signal(signal.SIGCONT)
        replies = [connection.stream.readline() for connection, _ in requests]
        assert time_outs() == 0
        assert replies == [reply for _, reply in requests]

        time.sleep(TIMEOUT + 1)
        _, states = health(sign_in_operator())
        assert [state for state, _, _ in states.values()].count("timed_out") == count // 2


@in_empty_folder
def workers_that_the_minimum_kept_rejoin_behind_the_others():
    """Each that comes back lifts the minimum, but by then the rest have sent their JOIN too."""
    names = worker_names(1_000)
    with server_until_killed(names, options(2)) as process:
        first = join(names[0])
        begin_waiting(first)
        time.sleep(TIMEOUT + 1)
        _, states = health(sign_in_operator())
        assert time_outs() == 500
        process.send_signal(signal.SIGSTOP)
        workers = []
        for name in sorted(names[1:], key=lambda name: states[name][0] != "timed_out"):
            workers.append(Connection(HOST, PORT))
            send(workers[-1], f"JOIN {token(name)}\n")
        time.sleep(0.3)
        process.send_signal(signal.SIGCONT)
        assert {worker.stream.readline() for worker in workers} == {b"OK 0 2\n"}
        assert time_outs() == 500


@in_empty_folder
def strangers_do_not_put_a_time_out_off():
    """One says nothing, others never finish a line, and more connect as fast as they can."""
    is_over = threading.Event()

    def trickle():
        with socket.create_connection((HOST, PORT)) as stranger:
            stranger.setsockopt(socket.IPPROTO_TCP, socket.TCP_NODELAY, 1)
            while not is_over.wait(0.002):
                stranger.send(b"x")

    def come_and_go():
        while not is_over.wait(0.001):
            socket.create_connection((HOST, PORT)).close()

    with server_until_killed(["a", "b"], options(2)), ThreadPoolExecutor(8) as pool:
        with socket.create_connection((HOST, PORT)):
            strangers = [pool.submit(act) for act in [trickle, come_and_go] * 4]
            try:
                a = join("a")
                begin_waiting(a)
                began = time.monotonic()
                assert a.stream.readline() == b"OK 1 4\n"
                assert time.monotonic() - began < TIMEOUT + 1
            finally:
                is_over.set()
        for stranger in strangers:
            stranger.result()


@contextlib.contextmanager
def scripts_read(count):
    """Each reads on one new connection after another. Gives the times that they took to sign in."""
    is_over, waits = threading.Event(), []

    def keep_reading():
        while not is_over.is_set():
            began = time.monotonic()
            operator = sign_in_operator()
            waits.append(time.monotonic() - began)
            _, size = operator.request("PARAMETERS f16")
            operator.stream.read(size)
            operator.stream.close()

    with ThreadPoolExecutor(count) as pool:
        scripts = [pool.submit(keep_reading) for _ in range(count)]
        try:
            yield waits
        finally:
            is_over.set()
    for script in scripts:
        script.result()


@in_empty_folder
def a_worker_rejoins_in_a_crowd(script_count):
    with server_until_killed(["a", "b"], options(LARGE)):
        a, b = join("a"), join("b")
        begin_waiting(a)
        with scripts_read(script_count) as waits:
            for _ in range(6):
                time.sleep(0.5)
                b.request("ALIVE")
            b.stream.close()
            b.join()
            assert (b.clock, b.size, time_outs()) == (0, LARGE, 0)

            # README.md's limit is a second after the callers that were waiting have been read.
            fell_silent = time.monotonic()
            with socket.create_connection((HOST, PORT)):
                while time_outs() == 0:
                    assert time.monotonic() - fell_silent < 60, "the time-out was put off"
                    time.sleep(0.05)
                late = time.monotonic() - fell_silent - TIMEOUT
                assert a.stream.readline() == f"OK 1 {2 * LARGE}\n".encode()
        assert late < max(waits) + 1, (late, max(waits))


@in_empty_folder
def a_worker_rejoins_behind_callers_that_give_up():
    """Left to itself, the listener would take that for overload, and turn away all who wait."""

    def give_up(number):
        source = (f"127.0.0.{1 + number % 8}", 0)
        with socket.create_connection((HOST, PORT), source_address=source) as caller:
            caller.sendall(f"OPERATOR {token('ann')}\nPARAMETERS f16\n".encode())
            time.sleep(0.5)

    with server_until_killed(["a", "b"], options(LARGE)), ThreadPoolExecutor(40) as pool:
        a, b = join("a"), join("b")
        begin_waiting(a)
        callers = pool.map(give_up, range(160))
        for _ in range(4):
            time.sleep(0.3)
            b.join()
        assert (b.clock, time_outs()) == (0, 0)
        list(callers)


_, most_files = resource.getrlimit(resource.RLIMIT_NOFILE)
resource.setrlimit(resource.RLIMIT_NOFILE, (most_files, most_files))

strangers_do_not_put_a_time_out_off()
workers_speak_during_a_pause(200, [rejoins])
workers_speak_during_a_pause(1_000, [connects_early, begins_its_line_early, keeps_its_connection])
workers_speak_during_a_pause(1_000, [rejoins, sends_the_longest_line, keeps_its_connection])
workers_that_the_minimum_kept_rejoin_behind_the_others()
a_worker_rejoins_in_a_crowd(30)
a_worker_rejoins_behind_callers_that_give_up()
