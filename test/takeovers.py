#!/usr/bin/env python3
"""Runs the built server with the least memory allowed, while a worker keeps hanging."""
import sys

sys.dont_write_bytecode = True
from support.harness import in_empty_folder, join, send, server_until_stopped
from support.setting import Setting


@in_empty_folder
def trains_after_transfers_that_hang(setting, begin_transfer):
    """A worker hangs partway through a transfer at each clock, and a new process takes over."""
    with server_until_stopped(**setting.in_least_memory):
        hung, others = [], [join(name) for name in setting.names[1:]]
        for _ in range(16):
            worker = join(setting.names[0])
            begin_transfer(worker)
            hung.append(worker)
            for worker in [join(setting.names[0]), *others]:
                setting.train(worker, 1)


def begin_push(worker, share):
    size = 4 * worker.size
    send(worker, f"PUSH {worker.clock} 1 f32 {size}\n", bytes(int(size * share)))


for begin_transfer in [
    lambda worker: worker.request(f"PULL {worker.clock} f32"),
    lambda worker: worker.request(f"PULL {worker.clock} f16"),
    lambda worker: worker.request("PARAMETERS f32"),
    lambda worker: begin_push(worker, 0.01),
    lambda worker: begin_push(worker, 0.9),
]:
    trains_after_transfers_that_hang(
        Setting(workers=2, staleness=0, parameters=1 << 22), begin_transfer
    )
