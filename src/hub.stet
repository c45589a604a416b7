// The state that all connections share. Each method runs with no other task in between.
must only panic explicitly

import ./training { Name, Training }

pub shared port Hub = State { status }

pub type State { training: Training }

pub fn State.new(take training: Training) -> State { State { training } }

pub data Status { version: Int, workers: List<WorkerStatus> }
pub data WorkerStatus { name: Name, clock: Int }

fn State.status(self) -> Status {
  Status {
    version: @training.version,
    workers: @training.workers.map(worker => WorkerStatus {
      name: worker.name,
      clock: worker.clock,
    }),
  }
}
