#!/usr/bin/env python3
"""Trains with the example worker against the built server, over real sockets."""
import pathlib
import struct
import sys
import zlib
from concurrent.futures import ThreadPoolExecutor

sys.dont_write_bytecode = True
from support.harness import join, server_until_stopped, worker_names
from worker import fit_line

names = worker_names(16)
options = "--parameters 2 --staleness 2 --learning-rate 0.1"

# One worker dies at clock 20, and the others finish once it's removed.
with ThreadPoolExecutor(len(names)) as pool, server_until_stopped(names, options) as operator:
    others = [
        pool.submit(fit_line, join(name), 300, ["f16", "f32"][index % 2])
        for index, name in enumerate(names[1:])
    ]
    fit_line(join(names[0]), 20)
    assert not any(other.done() for other in others)
    operator.request(f"REMOVE {names[0]}")
    for other in others:
        other.result(60)
    assert operator.request("CHECKPOINT") == [300]

saved = pathlib.Path("saved/version-300.checkpoint").read_bytes()
magic, checksum, version, slope, offset = struct.unpack("<4sIQff", saved)
assert (magic, checksum, version) == (b"SSP1", zlib.crc32(saved[8:]), 300)
assert abs(slope - 3) < 0.01 and abs(offset + 2) < 0.01, (slope, offset)

with server_until_stopped(names, options):
    assert join(names[0]).pull() == (300, (slope, offset))
