#!/usr/bin/env python3
"""A worker to start from. It fits y = 3x - 2 to a made-up shard of data.

usage: TOKEN=... worker.py HOST PORT CLOCKS
"""
import os
import random
import socket
import struct
import sys

STRUCT_CODES = {"f32": "f", "f16": "e"}


class Refused(Exception):
    """The server answered ERR, and this holds the reason."""


class Connection:
    def __init__(self, host, port):
        self.stream = socket.create_connection((host, port)).makefile("rwb")

    def request(self, line, payload=b""):
        """Sends a request, and returns the numbers that follow OK."""
        self.stream.write(line.encode() + b"\n")
        self.stream.write(payload)
        self.stream.flush()
        reply = self.stream.readline().decode().split()
        if not reply:
            raise ConnectionError("the server closed the connection")
        if reply[0] != "OK":
            raise Refused(reply[1])
        return [int(word) for word in reply[1:]]


class Worker(Connection):
    def __init__(self, host, port, token):
        self.host, self.port, self.token = host, port, token
        self.join()

    def join(self):
        """JOIN has to be a connection's first request, so this opens a new one."""
        super().__init__(self.host, self.port)
        self.clock, self.size = self.request(f"JOIN {self.token}")

    def pull(self, format="f32"):
        """Waits until this worker is within the bound. Returns a version and its parameters."""
        version, byte_count = self.request(f"PULL {self.clock} {format}")
        payload = self.stream.read(byte_count)
        return version, struct.unpack(f"<{self.size}{STRUCT_CODES[format]}", payload)

    def push(self, gradient, loss, format="f32"):
        payload = struct.pack(f"<{self.size}{STRUCT_CODES[format]}", *gradient)
        [self.clock] = self.request(f"PUSH {self.clock} {loss} {format} {len(payload)}", payload)


def fit_line(worker, clocks, format="f16"):
    shard = [(x, 3 * x - 2) for x in (random.uniform(-1, 1) for _ in range(100))]
    while True:
        try:
            return train(worker, shard, clocks, format)
        except Refused as reason:
            # After not_live or replaced, someone has chosen to go on without this process.
            if str(reason) != "timed_out":
                raise
        worker.stream.close()
        worker.join()


def train(worker, shard, clocks, format):
    while worker.clock < clocks:
        _, (slope, offset) = worker.pull(format)
        errors = [(x, slope * x + offset - y) for x, y in shard]
        gradient = [
            sum(2 * error * x for x, error in errors) / len(shard),
            sum(2 * error for _, error in errors) / len(shard),
        ]
        loss = sum(error**2 for _, error in errors) / len(shard)
        worker.push(gradient, loss, format)
    return worker.pull(format)[1]


if __name__ == "__main__":
    host, port, clocks = sys.argv[1:]
    slope, offset = fit_line(Worker(host, int(port), os.environ["TOKEN"]), int(clocks))
    print(f"y = {slope:.1f}x {offset:+.1f}")
