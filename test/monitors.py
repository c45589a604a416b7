#!/usr/bin/env python3
"""Runs the built server with room for 32 connections, while an operator leaves many open."""
import contextlib
import struct
import sys
import time

sys.dont_write_bytecode = True
from support.harness import in_empty_folder, join, send, server_until_stopped, sign_in_operator

OPTIONS = "--parameters 2 --staleness 0 --learning-rate 1"


def small_server(operators=("ann",)):
    return server_until_stopped(["a", "b"], OPTIONS, memory=16 << 20, operators=operators)


def check_status(operator):
    assert operator.request("STATUS") == [0, 2]
    assert [operator.stream.readline() for _ in range(2)] == [b"a 0 -\n", b"b 0 -\n"]


@contextlib.contextmanager
def filled_while_a_pull_waits(expected_parameters):
    """Ann's polls fill the server. What's done in the `with` has to end a's wait for clock 1."""
    with small_server() as first:
        a, _b = join("a"), join("b")
        polls = [first] + [sign_in_operator() for _ in range(29)]
        for poll in polls:
            check_status(poll)
        a.push([2, 4], loss=1)
        send(a, "PULL 1 f32\n")
        time.sleep(10)
        yield
        assert a.stream.readline() == b"OK 1 8\n"
        assert struct.unpack("<2f", a.stream.read(8)) == expected_parameters


@in_empty_folder
def a_worker_gets_in():
    with filled_while_a_pull_waits((-3, -6)):
        b = join("b")
        assert (b.clock, b.size) == (0, 2)
        b.push([4, 8], loss=1)


@in_empty_folder
def an_operator_gets_in():
    with filled_while_a_pull_waits((-2, -4)):
        assert sign_in_operator().request("REMOVE b") == []


@in_empty_folder
def everyones_latest_connection_keeps_its_place():
    with small_server(operators=("bob", "ann")) as bob:
        a, _b = join("a"), join("b")
        polls = [sign_in_operator() for _ in range(29)]
        time.sleep(10)
        polls += [sign_in_operator() for _ in range(20)]
        check_status(bob)
        a.push([2, 4], loss=1)
        assert a.clock == 1


@in_empty_folder
def none_is_closed_while_there_is_room():
    with small_server() as first:
        connections = [first, sign_in_operator(), sign_in_operator()]
        time.sleep(10)
        for connection in connections:
            check_status(connection)
        assert first.request("CHECKPOINT") == [0]


a_worker_gets_in()
an_operator_gets_in()
everyones_latest_connection_keeps_its_place()
none_is_closed_while_there_is_room()
