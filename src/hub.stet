// The state that all connections share. Each method runs with no other task in between.
must only panic explicitly

import server/waiters { Waiters }
import ./descent { Gradient }
import ./refusal { Refusal }
import ./training { AppliedClock, Name, Removal, Training, Version }

pub shared port Hub = State { join, answer_waiter, pull, push, status, remove, version }

pub type State {
  training: Training,
  latest_sessions: Map<Name, Session> = Map(),
  session_count: Int = 0,
  waiters: Waiters = Waiters.new(),
}

pub fn State.new(take training: Training) -> State { State { training } }

// ## Workers

// One connection's right to act for a worker. It ends when the worker joins again, so that a
// process that was given up for dead can't push in the place of the one that replaced it.
pub type Session { pub readonly name: Name, number: Int }

// Each session waits in a queue of its own, since each waits for something different.
pub fn Session.queue(self) -> Text { "{@number}" }

pub data Welcome { session: Session, clock: Int, size: Size }

fn State.join(edit self, name: Name) -> Welcome {
  @session_count += 1
  session = Session { name, number: @session_count }
  @wake(name)  // The session that this one replaces may be waiting.
  @latest_sessions[name] = session
  Welcome { session, clock: @training.join(name), size: @training.version.parameters.size }
}

fn State.check_session(self, session: Session) {
  if @latest_sessions.get(session.name) != session { fail Refusal.replaced }
}

// A pull waits for as long as it would be refused for being too far ahead, and for nothing else.
fn State.must_wait(self, session: Session, clock: Int) -> Bool {
  _ = @pull(session, clock) catch reason { return reason is :too_far_ahead }
  false
}

fn State.answer_waiter(
  edit self,
  session: Session,
  clock: Int,
  query: waiters.Query,
) -> waiters.Reply {
  available: Size = if @must_wait(session, clock) { 0 } else { 1 }
  @waiters.answer(query, _ => available)
}

fn State.wake(edit self, name: Str) {
  if @latest_sessions.get(name) is some(session) { @waiters.wake(session.queue(), 1) }
}

fn State.wake_workers_within_bound(edit self) {
  within_bound = @training.workers.filter(worker => not @training.is_too_far_ahead(worker.clock))
  for worker in within_bound { @wake(worker.name) }
}

fn State.pull(self, session: Session, clock: Int) -> Version fails Refusal {
  @check_session(session)
  @training.pull(session.name, clock)
}

fn State.push(edit self, session: Session, gradient: Gradient) -> List<AppliedClock> fails Refusal {
  @check_session(session)
  applied = @training.push(session.name, gradient)
  if not applied.is_empty() { @wake_workers_within_bound() }
  applied
}

// ## Operators

pub data Status { version: Int, workers: List<WorkerStatus> }
pub data WorkerStatus { name: Name, clock: Int, loss: F64? }

fn State.status(self) -> Status {
  Status {
    version: @training.version.number,
    workers: @training.workers.map(worker => WorkerStatus {
      name: worker.name,
      clock: worker.clock,
      loss: worker.loss,
    }),
  }
}

fn State.remove(edit self, name: Name) -> Removal fails Refusal {
  removal = @training.remove(name)
  @wake(name)
  @wake_workers_within_bound()
  removal
}

fn State.version(self) -> Version { @training.version }
