#!/usr/bin/env python3
"""Reads large parameters from the built server as it trains, with and without spare memory."""
import contextlib
import socket
import struct
import sys
import threading
import time
from concurrent.futures import ThreadPoolExecutor

sys.dont_write_bytecode = True
from support.harness import (
    in_empty_folder, join, push_bytes, send, server_until_stopped, sign_in_operator,
)
from support.setting import Setting

PIECE = 1 << 19

socket.setdefaulttimeout(90)


def expect_bytes(reader, version, size):
    """Each parameter is -v in version v."""
    assert reader.stream.read(size) == struct.pack("<f", -version) * (size // 4)


def read_any_version(reader):
    expect_bytes(reader, *reader.request("PARAMETERS f32"))


@in_empty_folder
def a_paused_reading_keeps_its_version():
    options = "--parameters 8000000 --staleness 1 --learning-rate 1"
    with server_until_stopped(["a", "b"], options) as operator:
        workers = [join("a"), join("b")]
        assert operator.request("PARAMETERS f32") == [0, 32_000_000]
        ones = struct.pack("<f", 1) * 8_000_000
        for clock in range(3):
            for worker in workers:
                push_bytes(worker, clock, "f32", ones)
        expect_bytes(operator, 0, 32_000_000)
        assert operator.request("PARAMETERS f32") == [3, 32_000_000]
        expect_bytes(operator, 3, 32_000_000)


@in_empty_folder
def readings_do_not_take_turns_while_there_is_memory(setting):
    with server_until_stopped(setting.names, setting.options, memory=3 * setting.edge):
        readers = [sign_in_operator() for _ in range(8)]
        replies = [reader.request("PARAMETERS f32") for reader in readers]
        time.sleep(6)
        for reader, reply in zip(readers, replies):
            expect_bytes(reader, *reply)


@in_empty_folder
def everyone_reads_at_once_while_training(setting):
    def keep_reading(operator):
        for _ in range(4):
            read_any_version(operator)

    with ThreadPoolExecutor(8) as pool:
        with server_until_stopped(**setting.in_least_memory):
            readers = [pool.submit(keep_reading, sign_in_operator()) for _ in range(8)]
            worker = join(setting.names[0])
            for _ in range(4):
                setting.train(worker, 1)
                read_any_version(worker)
            for reader in readers:
                reader.result(60)


@in_empty_folder
def slow_readings_leave_training_its_memory(setting, reader_count):
    """Each reads just fast enough not to be ended, and together they ask for all of the memory."""
    is_over = threading.Event()

    def read_slowly(operator):
        with contextlib.suppress(ConnectionError):  # The server stops before most have had a turn.
            send(operator, "PARAMETERS f32\n")
            while operator.stream.read(PIECE) and not is_over.wait(1):
                pass
        operator.stream.close()

    with ThreadPoolExecutor(reader_count) as pool:
        with server_until_stopped(**setting.in_least_memory) as operator:
            for _ in range(reader_count):
                pool.submit(read_slowly, sign_in_operator())
            time.sleep(1)
            slow, *fast = [join(name) for name in setting.names]
            for worker in fast:
                setting.train(worker, setting.staleness + 1)
            setting.train(slow, 1)
            assert operator.request("CHECKPOINT") == [1]
            is_over.set()


@in_empty_folder
def making_way_loses_none_of_a_reading():
    """There is room for 32 connections. The system takes this whole reply, so it counts as sent."""
    options = "--parameters 65536 --staleness 0 --learning-rate 1"
    with server_until_stopped(["a"], options, memory=16 << 20) as reader:
        assert reader.request("PARAMETERS f32") == [0, 4 * 65_536]
        polls = [sign_in_operator() for _ in range(31)]
        time.sleep(12)
        polls += [sign_in_operator() for _ in range(31)]
        assert reader.stream.read() == bytes(4 * 65_536)  # This reads until it's closed.


tightest = Setting(workers=1, staleness=0, parameters=1 << 22)
a_paused_reading_keeps_its_version()
making_way_loses_none_of_a_reading()
readings_do_not_take_turns_while_there_is_memory(tightest)
everyone_reads_at_once_while_training(tightest)
slow_readings_leave_training_its_memory(tightest, 12)
slow_readings_leave_training_its_memory(Setting(workers=2, staleness=8, parameters=1 << 22), 45)
