// The state that all connections share. Each method runs with no other task in between.
must only panic explicitly

import ./descent { Gradient }
import ./refusal { Refusal }
import ./training { AppliedClock, Name, Training, Version }

pub shared port Hub = State { join, pull, push, status }

pub type State {
  training: Training,
  latest_sessions: Map<Name, Int> = Map(),
  session_count: Int = 0,
}

pub fn State.new(take training: Training) -> State { State { training } }

// ## Workers

// One connection's right to act for a worker. It ends when the worker joins again, so that a
// process that was given up for dead can't push in the place of the one that replaced it.
pub type Session { pub readonly name: Name, number: Int }

pub data Welcome { session: Session, clock: Int, size: Size }

fn State.join(edit self, name: Name) -> Welcome {
  @session_count += 1
  @latest_sessions[name] = @session_count
  Welcome {
    session: Session { name, number: @session_count },
    clock: @training.join(name),
    size: @training.version.parameters.size,
  }
}

fn State.check_session(self, session: Session) {
  if @latest_sessions.get(session.name) != session.number { fail Refusal.replaced }
}

fn State.pull(self, session: Session, clock: Int) -> Version fails Refusal {
  @check_session(session)
  @training.pull(session.name, clock)
}

fn State.push(edit self, session: Session, take gradient: Gradient) -> List<AppliedClock>
    fails Refusal {
  @check_session(session)
  @training.push(session.name, gradient)
}

// ## Operators

pub data Status { version: Int, workers: List<WorkerStatus> }
pub data WorkerStatus { name: Name, clock: Int, loss: F64? }

fn State.status(self) -> Status {
  Status {
    version: @training.version.number,
    workers: @training.workers.map(worker => WorkerStatus {
      name: worker.name,
      clock: worker.clock,
      loss: worker.loss,
    }),
  }
}
