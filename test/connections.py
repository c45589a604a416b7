#!/usr/bin/env python3
"""Runs the built server with room for few connections. Everyone still has to get in."""
import contextlib
import itertools
import sys
import time

sys.dont_write_bytecode = True
from support.harness import (
    expect_refusal, in_empty_folder, join, send, server_until_stopped, sign_in_operator,
    startup_error, worker_names,
)
from worker import Refused

OPTIONS = "--parameters 1 --staleness 0 --learning-rate 1"


@in_empty_folder
def too_many_workers_are_refused():
    assert "connections" in (startup_error(worker_names(100), OPTIONS, files=128) or "it started")


@in_empty_folder
def the_most_workers_that_it_starts_with_can_train(at_least, **limits):
    accepted, refused = 0, 500
    while refused - accepted > 1:
        count = (accepted + refused) // 2
        if startup_error(worker_names(count), OPTIONS, **limits):
            refused = count
        else:
            accepted = count
    assert accepted >= at_least, accepted

    names = worker_names(accepted)
    with server_until_stopped(names, OPTIONS, **limits) as operator:
        workers = [join(name) for name in names]
        for worker in [join(names[0])] + workers[1:]:  # One takes over from its old connection.
            worker.push([1], loss=1)
        assert operator.request("CHECKPOINT") == [1]


def once_there_is_room(connect):
    """A connection has to have been silent for 5 seconds before it makes way for a new one."""
    deadline = time.monotonic() + 20
    while True:
        try:
            return connect()
        except Refused as reason:
            assert str(reason) == "try_later"
            assert time.monotonic() < deadline, "the server stays full"
            time.sleep(0.2)


@in_empty_folder
def replaced_connections_make_way():
    """Every one of them does, whatever it last did, and no connection that's still in use does."""
    with server_until_stopped(["a", "b"], OPTIONS, files=128) as operator:
        b, connections = join("b"), [join("a")]
        connections[0].push([1], loss=1)
        requests = itertools.cycle(["", "PULL 1 f32\n", "PULL 9 f32\n", "PUSH 1 1 f16 2\n00"])
        with contextlib.suppress(Refused):
            while True:
                connections.append(join("a"))

                # A request comes either before its connection is replaced, or after.
                speaker = connections[-1 if len(connections) % 8 < 4 else -2]
                send(speaker, next(requests))

        newcomers = [once_there_is_room(sign_in_operator) for _ in connections[:-1]]
        assert len(newcomers) >= 40
        with expect_refusal("try_later"):  # No connection that's in use makes way.
            sign_in_operator()

        b.push([1], loss=1)
        assert operator.request("CHECKPOINT") == [1]


too_many_workers_are_refused()
the_most_workers_that_it_starts_with_can_train(at_least=40, files=128)
the_most_workers_that_it_starts_with_can_train(at_least=30, memory=16 << 20)
replaced_connections_make_way()
