#!/usr/bin/env python3
"""Takes checkpoints on a slow disk, with the least memory allowed. No worker may notice."""
import shutil
import struct
import sys
import time
from concurrent.futures import ThreadPoolExecutor

sys.dont_write_bytecode = True
from support.harness import join, server, sign_in_operator, slow_disk
from support.setting import SLACK, Setting
from worker import Refused


def expect_refusal(connection, line, expected):
    try:
        connection.request(line)
        raise AssertionError(f"{line} wasn't refused")
    except Refused as reason:
        assert str(reason) == expected, reason


def two_checkpoints_overlap(sync_seconds):
    setting = Setting(workers=2, staleness=0, parameters=1 << 22)
    ones = struct.pack("<f", 1) * setting.parameters
    disk = slow_disk(sync_seconds)
    with ThreadPoolExecutor(2) as pool:
        with server(setting.names, setting.options, setting.edge + SLACK, wrapper=disk):
            a, b = [join(name) for name in setting.names]
            assert a.request(f"PUSH 0 1 f32 {len(ones)}", ones) == [1]
            checkpoints = [pool.submit(sign_in_operator().request, "CHECKPOINT") for _ in range(2)]
            time.sleep(1)
            expect_refusal(a, "PARAMETERS f32", "too_far_ahead")
            setting.train(b, 1)
            assert not any(checkpoint.done() for checkpoint in checkpoints), "a worker waited"
            assert sorted(checkpoint.result() for checkpoint in checkpoints) == [[0], [1]]
    shutil.rmtree("saved")


if __name__ == "__main__":
    two_checkpoints_overlap(sync_seconds=3)
