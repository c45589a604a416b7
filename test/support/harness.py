"""Runs the built server for the scripts in the folder above."""
import contextlib
import os
import pathlib
import resource
import shutil
import subprocess
import sys

sys.path.insert(0, str(pathlib.Path(__file__).resolve().parents[2] / "examples"))
from worker import Connection, Refused, Worker

HOST, PORT = "127.0.0.1", int(os.environ["PORT"])


def token(name):
    return f"{name}-0123456789abcdef"


def token_list(names):
    return ",".join(f"{name}:{token(name)}" for name in names)


def start(workers, options, memory=None, files=None, operators=("ann",)):
    """Starts the server, which logs to server.log, with limits on its bytes and its open files."""

    def limit_files():
        resource.setrlimit(resource.RLIMIT_NOFILE, (files, files))

    environment = dict(
        os.environ, WORKER_TOKENS=token_list(workers), OPERATOR_TOKENS=token_list(operators)
    )
    if memory is not None:
        environment["STET_MEMORY"] = str(memory)
    arguments = f"--listen {HOST}:{PORT} --checkpoints saved {options}".split()
    with open("server.log", "w") as log:
        return subprocess.Popen(
            [os.environ["PROGRAM"], *arguments],
            env=environment,
            stdout=subprocess.PIPE,
            stderr=log,
            preexec_fn=limit_files if files else None,
        )


def refusal(workers, options, **limits):
    """Returns the log of a server that won't start with these settings, or None if it does."""
    process = start(workers, options, **limits)
    try:
        if process.stdout.readline().startswith(b"listening"):
            return None
        assert process.wait(30) == 2
        return pathlib.Path("server.log").read_text()
    finally:
        process.kill()
        process.wait()


@contextlib.contextmanager
def running(workers, options, memory=None, files=None, operators=("ann",)):
    """Runs the server for the length of a `with`, and gives it the process, which it then kills."""
    process = start(workers, options, memory, files, operators)
    try:
        assert process.stdout.readline().startswith(b"listening"), "the server didn't start"
        yield process
    except BaseException:
        sys.stderr.write(pathlib.Path("server.log").read_text()[-2000:])
        raise
    finally:
        process.kill()
        process.wait()


@contextlib.contextmanager
def server(workers, options, memory=None, files=None, operators=("ann",)):
    """Runs the server for the length of a `with`, and gives it the first operator's connection."""
    with running(workers, options, memory, files, operators) as process:
        yield sign_in_operator(operators[0])
        process.terminate()
        assert process.wait(30) == 0, "the server didn't stop cleanly"


@contextlib.contextmanager
def slow_disk(process, seconds, calls="fsync,fdatasync"):
    """For the length of a `with`, each of those system calls takes the server that long."""
    if not shutil.which("strace"):
        skip("it takes strace to slow the disk down")
    delay = f"inject={calls}:delay_enter={int(seconds * 1e6)}"
    command = f"strace -f -p {process.pid} -o /dev/null -e trace={calls} -e {delay}"
    tracer = subprocess.Popen(command.split(), stderr=subprocess.PIPE)
    try:
        if b"attached" not in tracer.stderr.readline():
            skip("strace can't attach to the server")
        yield
    finally:
        tracer.kill()
        tracer.wait()


def skip(reason):
    pathlib.Path(os.environ["SKIP_FILE"]).write_text(reason)
    sys.exit(0)


def expect_refusal(connection, line, expected):
    try:
        connection.request(line)
        raise AssertionError(f"{line} wasn't refused")
    except Refused as reason:
        assert str(reason) == expected, reason


def health(operator):
    """Returns the version, and each worker's state, clock and silence by its name."""
    version, count = operator.request("HEALTH")
    lines = [operator.stream.readline().decode().split() for _ in range(count)]
    return version, {name: tuple(rest) for name, *rest in lines}


def join(name):
    return Worker(HOST, PORT, token(name))


def sign_in_operator(name="ann"):
    operator = Connection(HOST, PORT)
    operator.request(f"OPERATOR {token(name)}")
    return operator
