"""Runs the built server for the scripts in the folder above."""
import contextlib
import functools
import os
import pathlib
import resource
import select
import shutil
import subprocess
import sys
import tempfile

sys.path.insert(0, str(pathlib.Path(__file__).resolve().parents[2] / "examples"))
from worker import Connection, Refused, Worker

HOST, PORT = "127.0.0.1", int(os.environ["PORT"])
PROGRAM = os.path.abspath(os.environ["PROGRAM"])


def token(name):
    return f"{name}-0123456789abcdef"


def token_list(names):
    return ",".join(f"{name}:{token(name)}" for name in names)


def in_empty_folder(test):
    """Runs each call of a test in a folder of its own, so that it finds no earlier checkpoints."""

    @functools.wraps(test)
    def run(*arguments, **keywords):
        outer = os.getcwd()
        with tempfile.TemporaryDirectory(dir=outer) as folder:
            os.chdir(folder)
            try:
                test(*arguments, **keywords)
            finally:
                os.chdir(outer)

    return run


@contextlib.contextmanager
def _launched(workers, options, memory=None, files=None, operators=("ann",)):
    """Gives the server's process, which may not be listening yet, and kills it afterward.

    `memory` and `files` limit its bytes and its open files.
    """

    def limit_files():
        resource.setrlimit(resource.RLIMIT_NOFILE, (files, files))

    environment = dict(
        os.environ, WORKER_TOKENS=token_list(workers), OPERATOR_TOKENS=token_list(operators)
    )
    if memory is not None:
        environment["STET_MEMORY"] = str(memory)
    arguments = f"--listen {HOST}:{PORT} --checkpoints saved {options}".split()
    with open("server.log", "w") as log:
        process = subprocess.Popen(
            [PROGRAM, *arguments],
            env=environment,
            stdout=subprocess.PIPE,
            stderr=log,
            preexec_fn=limit_files if files else None,
        )
    try:
        yield process
    except BaseException:
        sys.stderr.write(server_log()[-2000:])
        raise
    finally:
        process.kill()
        process.wait()


def server_log():
    """Returns what the latest server has logged."""
    return pathlib.Path("server.log").read_text()


def startup_error(workers, options, **settings):
    """Returns the log of a server that won't start with these settings, or None if it does."""
    with _launched(workers, options, **settings) as process:
        assert select.select([process.stdout], [], [], 20)[0], "it neither started nor exited"
        if process.stdout.readline().startswith(b"listening"):
            return None
        assert process.wait(30) == 2
        return server_log()


@contextlib.contextmanager
def server_until_killed(workers, options, **settings):
    """Gives the process of a server that's listening, and kills it if it outlasts the `with`."""
    with _launched(workers, options, **settings) as process:
        assert process.stdout.readline().startswith(b"listening"), "the server didn't start"
        yield process


@contextlib.contextmanager
def server_until_stopped(workers, options, operators=("ann",), **settings):
    """Gives the first operator's connection. After the `with`, the server has to stop cleanly."""
    with server_until_killed(workers, options, operators=operators, **settings) as process:
        yield sign_in_operator(operators[0])
        process.terminate()
        assert process.wait(30) == 0, "the server didn't stop cleanly"


@contextlib.contextmanager
def slow_disk(process, seconds, calls="fsync,fdatasync"):
    """For the length of a `with`, each of those system calls takes the server that long."""
    if not shutil.which("strace"):
        skip("it takes strace to slow the disk down")
    delay = f"inject={calls}:delay_enter={int(seconds * 1e6)}"
    command = f"strace -f -p {process.pid} -o /dev/null -e trace={calls} -e {delay}"
    tracer = subprocess.Popen(command.split(), stderr=subprocess.PIPE)
    try:
        if b"attached" not in tracer.stderr.readline():
            skip("strace can't attach to the server")
        yield
    finally:
        tracer.kill()
        tracer.wait()


def skip(reason):
    pathlib.Path(os.environ["SKIP_FILE"]).write_text(reason)
    sys.exit(0)


def send(connection, text, payload=b""):
    """Sends some text and then some bytes, and doesn't wait for a reply."""
    connection.stream.write(text.encode())
    connection.stream.write(payload)
    connection.stream.flush()


@contextlib.contextmanager
def expect_refusal(expected):
    """A request in the `with` has to get ERR, for this reason."""
    try:
        yield
    except Refused as reason:
        assert str(reason) == expected, reason
    else:
        raise AssertionError(f"nothing was refused with {expected}")


def expect_version(connection, line, version, payload):
    """Makes a PULL or a PARAMETERS, which has to get this version and these bytes."""
    assert connection.request(line) == [version, len(payload)]
    assert connection.stream.read(len(payload)) == payload


def push_bytes(worker, clock, format, payload):
    """Pushes a gradient that's already encoded, which has to be taken."""
    assert worker.request(f"PUSH {clock} 1 {format} {len(payload)}", payload) == [clock + 1]


def worker_names(count):
    return [f"worker-{number}" for number in range(count)]


def health(operator):
    """Returns the version, and each worker's state, clock and silence by its name."""
    version, count = operator.request("HEALTH")
    lines = [operator.stream.readline().decode().split() for _ in range(count)]
    return version, {name: tuple(rest) for name, *rest in lines}


def join(name):
    return Worker(HOST, PORT, token(name))


def sign_in_operator(name="ann"):
    operator = Connection(HOST, PORT)
    operator.request(f"OPERATOR {token(name)}")
    return operator
