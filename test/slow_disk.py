#!/usr/bin/env python3
"""Takes checkpoints on a slow disk, with the least memory allowed. No worker may notice."""
import socket
import struct
import sys
import time
from concurrent.futures import ThreadPoolExecutor

sys.dont_write_bytecode = True
from support.harness import (
    expect_refusal, in_empty_folder, join, push_bytes, send, server_until_killed, sign_in_operator,
    slow_disk,
)
from support.setting import Setting


@in_empty_folder
def two_checkpoints_overlap(sync_seconds):
    setting = Setting(workers=2, staleness=0, parameters=1 << 22)
    ones = struct.pack("<f", 1) * setting.parameters
    with ThreadPoolExecutor(2) as pool:
        at_edge = server_until_killed(**setting.in_least_memory)
        with at_edge as process, slow_disk(process, sync_seconds):
            a, b = [join(name) for name in setting.names]
            push_bytes(a, 0, "f32", ones)
            checkpoints = [pool.submit(sign_in_operator().request, "CHECKPOINT") for _ in range(2)]
            time.sleep(1)
            with expect_refusal("too_far_ahead"):
                a.request("PARAMETERS f32")
            setting.train(b, 1)
            assert not any(checkpoint.done() for checkpoint in checkpoints), "a worker waited"
            assert sorted(checkpoint.result() for checkpoint in checkpoints) == [[0], [1]]


@in_empty_folder
def training_never_waits_for_the_disk(setting, checkpoint_count, calls):
    """The disk hangs in those calls. Training uses all of its memory, and so do the readings."""
    with ThreadPoolExecutor(len(setting.names)) as pool:
        at_edge = server_until_killed(**setting.in_least_memory)
        with at_edge as process, slow_disk(process, 600, calls):
            slow, *fast = [join(name) for name in setting.names]
            operators = []
            for request in ["CHECKPOINT\n"] * checkpoint_count + ["PARAMETERS f32\n"] * 2:
                operators.append(sign_in_operator())
                send(operators[-1], request)
            for worker in fast:
                setting.train(worker, setting.staleness + 1)
            for training in [pool.submit(setting.train, worker, 4) for worker in [slow, *fast]]:
                training.result()


if __name__ == "__main__":
    socket.setdefaulttimeout(25)  # This is less than the listener lets a request wait for memory.
    for workers, staleness, parameters, checkpoint_count, calls in [
        (1, 0, 1 << 22, 40, "fsync,fdatasync"),
        (2, 0, (1 << 22) + 1, 1, "fsync,fdatasync"),
        (3, 2, 1 << 21, 8, "fsync,fdatasync"),
        (12, 1, 1 << 18, 40, "fsync,fdatasync"),
        (2, 0, 1 << 22, 2, "pwrite64"),
    ]:
        setting = Setting(workers, staleness, parameters)
        training_never_waits_for_the_disk(setting, checkpoint_count, calls)
    two_checkpoints_overlap(sync_seconds=3)
