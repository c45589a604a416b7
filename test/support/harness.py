"""Runs the built server for the scripts in the folder above."""
import contextlib
import os
import pathlib
import subprocess
import sys

sys.path.insert(0, str(pathlib.Path(__file__).resolve().parents[2] / "examples"))
from worker import Connection, Worker

HOST, PORT = "127.0.0.1", int(os.environ["PORT"])


def token(name):
    return f"{name}-0123456789abcdef"


def start(workers, options, memory=None):
    """Starts the server, which logs to server.log. `memory` is its limit in bytes."""
    environment = dict(
        os.environ,
        WORKER_TOKENS=",".join(f"{name}:{token(name)}" for name in workers),
        OPERATOR_TOKENS=f"ann:{token('ann')}",
    )
    if memory is not None:
        environment["STET_MEMORY"] = str(memory)
    arguments = f"--listen {HOST}:{PORT} --checkpoints saved {options}".split()
    with open("server.log", "w") as log:
        return subprocess.Popen(
            [os.environ["PROGRAM"], *arguments], env=environment, stdout=subprocess.PIPE, stderr=log
        )


@contextlib.contextmanager
def server(workers, options, memory=None):
    """Runs the server for the length of a `with`, and gives it an operator's connection."""
    process = start(workers, options, memory)
    try:
        assert process.stdout.readline().startswith(b"listening"), "the server didn't start"
        yield sign_in_operator()
        process.terminate()
        assert process.wait(30) == 0, "the server didn't stop cleanly"
    except BaseException:
        sys.stderr.write(pathlib.Path("server.log").read_text()[-2000:])
        raise
    finally:
        process.kill()


def join(name):
    return Worker(HOST, PORT, token(name))


def sign_in_operator():
    operator = Connection(HOST, PORT)
    operator.request(f"OPERATOR {token('ann')}")
    return operator
