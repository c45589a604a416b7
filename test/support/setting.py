"""A size of training run, and the least memory that the server should start it with."""
import struct

from support.harness import startup_error, worker_names

# This is more than the server holds before it makes its check, and less than a large vector.
SLACK = 512 << 10


class Setting:
    def __init__(self, workers, staleness, parameters):
        self.names = worker_names(workers)
        self.staleness, self.parameters = staleness, parameters
        self.options = f"--parameters {parameters} --staleness {staleness} --learning-rate 1"

        # The least memory limit that NOTES.md allows.
        copies = workers * (staleness + 4) + 2
        self.edge = int(copies * (parameters * 4.5 + 128) / 0.7)

        # The arguments that start a server just above that limit.
        self.in_least_memory = dict(
            workers=self.names, options=self.options, memory=self.edge + SLACK
        )

    def starts(self, memory):
        log = startup_error(self.names, self.options, memory=memory)
        assert log is None or "there isn't memory" in log
        return log is None

    def train(self, worker, clocks):
        """Pushes 1 for each parameter, so that each one is -v in version v."""
        gradient = struct.pack("<f", 1) * self.parameters
        for _ in range(clocks):
            version, size = worker.request(f"PULL {worker.clock} f32")
            assert worker.stream.read(size) == struct.pack("<f", -version) * self.parameters
            [worker.clock] = worker.request(f"PUSH {worker.clock} 1 f32 {size}", gradient)
