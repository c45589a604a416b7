#!/usr/bin/env python3
"""Runs the built server at the edge of its memory rule. If it starts, it has to keep going."""
import contextlib
import socket
import sys
from concurrent.futures import ThreadPoolExecutor

sys.dont_write_bytecode = True
from support.harness import (
    HOST, PORT, in_empty_folder, join, server_until_stopped, sign_in_operator,
)
from support.setting import SLACK, Setting

CROWD_SIZE = 950


def crowd(stack, greeting):
    """Opens more connections than the server has room for, which never sign in."""
    for _ in range(CROWD_SIZE):
        stranger = stack.enter_context(socket.create_connection((HOST, PORT)))
        with contextlib.suppress(ConnectionError):
            stranger.sendall(greeting)


@in_empty_folder
def holds_all_the_open_gradients(setting, strangers_send=None):
    assert not setting.starts(setting.edge - SLACK)
    with ThreadPoolExecutor(len(setting.names)) as pool:
        at_edge = server_until_stopped(**setting.in_least_memory)
        with at_edge as operator, contextlib.ExitStack() as stack:
            slow, *fast = [join(name) for name in setting.names]
            if strangers_send is not None:
                crowd(stack, strangers_send)
            for worker in fast:
                setting.train(worker, setting.staleness + 1)

            # The slow worker's pushes still fit, while the others pull and push all at once.
            others = [pool.submit(setting.train, worker, 3) for worker in fast]
            setting.train(slow, 3)
            for other in others:
                other.result(60)
            assert operator.request("CHECKPOINT") == [3]


@in_empty_folder
def takes_checkpoints_at_once_while_training(setting):
    def take_checkpoints(operator):
        for _ in range(3):
            operator.request("CHECKPOINT")

    with ThreadPoolExecutor(8) as pool:
        with server_until_stopped(**setting.in_least_memory):
            operators = [pool.submit(take_checkpoints, sign_in_operator()) for _ in range(8)]
            setting.train(join(setting.names[0]), 6)
            for operator in operators:
                operator.result(60)


takes_checkpoints_at_once_while_training(Setting(workers=1, staleness=0, parameters=1 << 22))
holds_all_the_open_gradients(Setting(workers=3, staleness=1, parameters=1 << 22))

# Just over a power of two, an allocation is rounded up the most.
holds_all_the_open_gradients(Setting(workers=40, staleness=30, parameters=(1 << 14) + 1))
holds_all_the_open_gradients(Setting(workers=40, staleness=300, parameters=513))

# Here a gradient's bookkeeping is larger than its values.
holds_all_the_open_gradients(Setting(workers=12, staleness=8_192, parameters=17))

# Connections that never sign in don't take the memory that the gradients need.
# They may be silent, stop inside a line, or send far more than a line may hold.
for size in [0, 1_000, 16_000, 100_000]:
    holds_all_the_open_gradients(Setting(workers=30, staleness=300, parameters=513), b"x" * size)
    holds_all_the_open_gradients(Setting(workers=30, staleness=45, parameters=4_097), b"x" * size)
