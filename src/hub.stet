// The state that all connections share. Each method runs with no other task in between.
must only panic explicitly

import tasks
import server/waiters { Waiters }
import ./descent { Gradient }
import ./presence { Event, Presence }
import ./refusal { Refusal }
import ./timeouts { Overdue, Policy }
import ./training { AppliedClock, Name, Removal, Training, Version }

pub shared port Hub = State {
  join,
  is_latest,
  note,
  check_live,
  answer_waiter,
  pull,
  newest_for,
  push,
  begin_visit,
  is_latest_visit,
  status,
  health,
  remove,
  version,
  last_saved,
  note_saved,
  live_count,
  time_out_next,
}

pub type State {
  training: Training,
  presences: Map<Name, Presence>,  // one for each configured worker, live or not
  saved_number: Int,  // of the version that was saved last, or else that the server started from
  latest_sessions: Map<Name, Session> = Map(),
  session_count: Int = 0,
  visit_counts: Map<Text, Int> = Map(),  // how many times each operator has signed in
  waiters: Waiters = Waiters.new(),
}
  // Each session is listed under its own worker, and the next one gets a number that none has had.
  claim every name, session in @latest_sessions {
    session.name == name and session.number <= @session_count
  }

  // A time-out can be judged for every live worker.
  claim every worker in @training.workers { @presences.has(worker.name) }

  // Only a worker's own connections change what has been heard from it.
  claim every method except [join, note] { identical(@presences, old @presences) }

  // A session that has been replaced never acts for its worker again.
  claim every method {
    every session: Session {
      if old @is_replaced(session) { @is_replaced(session) }
    }
  }

  // Whatever ends the reason for a pull's wait also wakes it.
  claim every method {
    every session: Session {
      every clock: Int {
        if old @is_held_back(session, clock) and not @is_held_back(session, clock) {
          was_woken(session)
        }
      }
    }
  }

  // The slowest clock never goes down, and the bound stays as the operator gave it.
  claim every method {
    @training.version.number >= old @training.version.number
      and @training.staleness == old @training.staleness
  }

// Every configured worker is live in `training`, and is silent from now until it joins.
pub fn State.new(take training: Training, now: MonotonicTime) -> State {
  claim identical(result.training, training)

  unheard = Presence { activity: :silent(now), is_connected: false }
  presences = Map.of(training.workers, worker => (worker.name, unheard))
  State { saved_number: training.version.number, training, presences }
}

// ## Terms for the claims

spec fn State.is_replaced(self, session: Session) -> Bool {
  @latest_sessions.get(session.name) is some(latest) and latest.number > session.number
}

// The session is the latest of a live worker, and this is that worker's clock.
spec fn State.is_at(self, session: Session, clock: Int) -> Bool {
  @latest_sessions.get(session.name) == some(session)
    and @training.has_worker_at(session.name, clock)
}

spec fn State.may_go_on(self, session: Session, clock: Int) -> Bool {
  @is_at(session, clock) and @training.is_within_bound(clock)
}

spec fn State.is_held_back(self, session: Session, clock: Int) -> Bool {
  @is_at(session, clock) and not @training.is_within_bound(clock)
}

spec fn was_woken(session: Session) -> Bool {
  any Waiters.wake(_, queue, available) returned _ {
    queue == session.queue().bytes and available > 0
  }
}

// ## Workers

// One connection's right to act for a worker. It ends when the worker joins again, so that a
// process that was given up for dead can't push in the place of the one that replaced it.
pub type Session { pub readonly name: Name, number: Int }

// Each session waits in a queue of its own, since each waits for something different.
pub fn Session.queue(self) -> Text { "{@number}" }

const joins = tasks.Notify.new()

// This is woken when the session is replaced.
pub fn Session.replacement(self) -> tasks.Notify { joins.derive_from_text(@name) }

pub data Welcome { session: Session, clock: Int, size: Size }

fn State.join(edit self, name: Name) -> Welcome {
  claim result.session.name == name and @is_at(result.session, result.clock)
  claim result.size == @training.version.parameters.size
  claim @training.follows_join(old @training, name)
  claim timeouts.silent_since(@presences, name) is none
  claim every other: Name {
    other == name or @presences.get(other) == (old @presences).get(other)
  }

  // It replaces the worker's earlier session, and nobody else's.
  claim if (old @latest_sessions).get(name) is some(earlier) { @is_replaced(earlier) }
  claim every other: Name {
    other == name or @latest_sessions.get(other) == (old @latest_sessions).get(other)
  }

  @session_count += 1
  session = Session { name, number: @session_count }
  @wake(name)  // The session that this one replaces may be waiting.
  session.replacement().wake_all()
  @latest_sessions[name] = session
  @presences[name] = Presence { activity: :requesting, is_connected: true }
  Welcome { session, clock: @training.join(name), size: @training.version.parameters.size }
}

fn State.is_latest(self, session: Session) -> Bool { @latest_sessions.get(session.name) == session }

// What happens on a connection that has been replaced doesn't count.
fn State.note(edit self, session: Session, event: Event, now: MonotonicTime) {
  claim identical(self, State { ..old self, presences: @presences })
  claim if @is_replaced(session) { identical(self, old self) }
  claim if @is_latest(session) and event is :request_began | :pull_began(_) {
    timeouts.silent_since(@presences, session.name) is none
  }

  claim every other: Name {
    other == session.name or @presences.get(other) == (old @presences).get(other)
  }

  if @is_latest(session) and edit @presences.get(session.name) is some(presence) {
    presence.note(event, now)
  }
}

fn State.check_session(self, session: Session) {
  if not @is_latest(session) { fail Refusal.replaced }
}

fn State.check_live(self, session: Session) fails Refusal {
  claim succeeds
    == (@latest_sessions.get(session.name) == some(session)
      and any worker in @training.workers { worker.name == session.name })

  @check_session(session)
  _ = @training.locate(session.name)
}

// A pull waits for as long as it would be refused for being too far ahead, and for nothing else.
fn State.must_wait(self, session: Session, clock: Int) -> Bool {
  claim result == @is_held_back(session, clock)

  _ = @pull(session, clock) catch reason { return reason is :too_far_ahead }
  false
}

fn State.answer_waiter(
  edit self,
  session: Session,
  clock: Int,
  query: waiters.Query,
) -> waiters.Reply {
  claim identical(self, State { ..old self, waiters: @waiters })

  available: Size = if @must_wait(session, clock) { 0 } else { 1 }
  @waiters.answer(query, _ => available)
}

fn State.wake(edit self, name: Str) {
  claim identical(self, State { ..old self, waiters: @waiters })
  claim if @latest_sessions.get(name) is some(session) { was_woken(session) }

  if @latest_sessions.get(name) is some(session) { @waiters.wake(session.queue(), 1) }
}

fn State.wake_workers_within_bound(edit self) {
  claim identical(self, State { ..old self, waiters: @waiters })
  claim every worker in @training.workers {
    if @training.is_within_bound(worker.clock)
        and @latest_sessions.get(worker.name) is some(session) {
      was_woken(session)
    }
  }

  // This goes by position, since a copy of a worker would include all of its open gradients.
  for index in 0..@training.workers.size {
    if not @training.is_too_far_ahead(@training.workers[index].clock) {
      @wake(@training.workers[index].name)
    }
  }
}

fn State.pull(self, session: Session, clock: Int) -> Version fails Refusal {
  claim succeeds == @may_go_on(session, clock)
  claim (fails :too_far_ahead) == @is_held_back(session, clock)
  claim if @is_replaced(session) { fails :replaced }
  claim if succeeds { identical(result, @training.version) }

  @check_session(session)
  @training.pull(session.name, clock)
}

// A worker that names no clock is still held to the bound, at the clock that it has.
fn State.newest_for(self, session: Session) -> Version fails Refusal {
  claim succeeds == any worker in @training.workers { @may_go_on(session, worker.clock) }
  claim if succeeds { identical(result, @training.version) }

  // Whatever refuses an ALIVE refuses this too, for the same reason.
  claim if @check_live(session) fails reason { fails refusal and refusal == reason }

  // Naming no clock doesn't get a worker past the bound.
  claim every reader in @training.workers {
    every other in @training.workers {
      if reader.name == session.name and reader.clock > other.clock + @training.staleness { fails }
    }
  }

  @check_session(session)
  index = @training.locate(session.name)
  @training.pull(session.name, @training.workers[index].clock)
}

fn State.push(edit self, session: Session, gradient: Gradient) -> List<AppliedClock> fails Refusal {
  claim succeeds
    == (old @may_go_on(session, gradient.clock)
      and gradient.values.size == old @training.version.parameters.size)
  claim if old @is_replaced(session) { fails :replaced }
  claim if fails { identical(self, old self) }
  claim if succeeds {
    @training.follows_push(old @training, session.name, gradient)
  }

  claim identical(@latest_sessions, old @latest_sessions)

  @check_session(session)
  applied = @training.push(session.name, gradient)
  if not applied.is_empty() { @wake_workers_within_bound() }
  applied
}

// ## Operators

// One connection on which an operator has signed in. Unlike a session, it goes on working when
// there's a later one.
pub type Visit { operator: Text, number: Int }

const visits = tasks.Notify.new()

// This is woken when the operator signs in again.
pub fn Visit.next_sign_in(self) -> tasks.Notify { visits.derive_from_text(@operator) }

fn State.begin_visit(edit self, operator: Str) -> Visit {
  @visit_counts.increment(operator)
  visit = Visit { operator, number: @visit_counts[operator] }
  visit.next_sign_in().wake_all()
  visit
}

fn State.is_latest_visit(self, visit: Visit) -> Bool {
  @visit_counts.get(visit.operator) == visit.number
}

pub data Status { version: Int, workers: List<WorkerStatus> }
pub data WorkerStatus { name: Name, clock: Int, loss: F64? }

fn State.status(self) -> Status {
  Status {
    version: @training.version.number,
    workers: @training.workers.map(worker => WorkerStatus {
      name: worker.name,
      clock: worker.clock,
      loss: worker.loss,
    }),
  }
}

pub data Health { version: Int, workers: List<(Name, WorkerHealth)> }
pub type WorkerHealth = live(link: Link, clock: Int, silence: Duration) | timed_out | removed
pub type Link = waiting | connected | disconnected

fn State.health(self, now: MonotonicTime) -> Health {
  clocks = Map.of(@training.workers, worker => (worker.name, worker.clock))
  var workers = List<(Name, WorkerHealth)>()
  for name, presence in @presences {
    health: WorkerHealth = match clocks.get(name) {
      some(clock) => :live(@link(presence, clock), clock, presence.silence(now))
      none => if @training.timed_out.has(name) { :timed_out } else { :removed }
    }

    workers.push((name, health))
  }

  workers.sort_by(((name, _)) => name[..])
  Health { version: @training.version.number, workers }
}

fn State.link(self, presence: Presence, clock: Int) -> Link {
  is_pulling = presence.pulling_since(clock) is not none
  if is_pulling and @training.is_too_far_ahead(clock) { return :waiting }
  if presence.is_connected { :connected } else { :disconnected }
}

fn State.remove(edit self, name: Name) -> Removal fails Refusal {
  claim succeeds == any worker in old @training.workers { worker.name == name }
  claim if fails { identical(self, old self) }
  claim if succeeds { @training.follows_removal(old @training, name) }
  claim identical(@latest_sessions, old @latest_sessions)

  removal = @training.remove(name)
  @wake(name)
  @wake_workers_within_bound()
  removal
}

fn State.version(self) -> Version {
  claim identical(result, @training.version)

  @training.version
}

fn State.last_saved(self) -> Int { @saved_number }

fn State.note_saved(edit self, number: Int) {
  claim identical(self, State { ..old self, saved_number: number })

  @saved_number = number
}

// ## Time-outs

pub type Verdict =
  | nobody_overdue
  | kept(Overdue)  // Only the minimum prevents its time-out.
  | timed_out(Overdue, applied: List<AppliedClock>)

fn State.live_count(self) -> Size { @training.workers.size }

// Times out at most one worker, since that may change who else is due.
fn State.time_out_next(edit self, policy: Policy, now: MonotonicTime) -> Verdict {
  // A worker that's overdue is always found, and is only kept for the minimum.
  claim (result is not :nobody_overdue) == any worker in old @training.workers {
    timeouts.is_overdue(worker, old @training, old @presences, policy.timeout, now)
  }

  claim match result {
    :nobody_overdue => identical(self, old self)
    :kept(_) => identical(self, old self) and @training.workers.size <= policy.min_workers
    :timed_out(gone, _) => timeouts.first_overdue(old @training, old @presences, policy, now)
        == gone
      and @training.follows_removal(old @training, gone.name)
      and @training.timed_out.has(gone.name)
  }

  // It never takes a worker that was heard from in time or holds nobody back, drops no gradient,
  // and leaves the minimum.
  claim if result is :timed_out(gone, _) {
    timeouts.silent_since(old @presences, gone.name) is some(since)
      and now - since >= policy.timeout
  }

  claim if result is :timed_out(gone, _) {
    (old @training).has_worker_at(gone.name, gone.clock) and any other in old @training.workers {
      other.clock > gone.clock + @training.staleness
        and (old @presences).get(other.name) is some(presence)
        and presence.activity is :pulling(_, _)
    }
  }

  claim if result is :timed_out(gone, _) { not (old @training).has_open_gradient(gone.name) }
  claim @training.workers.size >= min(old @training.workers.size, policy.min_workers)
  claim identical(@latest_sessions, old @latest_sessions)

  overdue = timeouts.first_overdue(@training, @presences, policy, now) else return :nobody_overdue
  if @training.workers.size <= policy.min_workers { return :kept(overdue) }
  removal = @training.time_out(overdue.name) catch _ { never }
  if not removal.applied.is_empty() { @wake_workers_within_bound() }
  :timed_out(overdue, removal.applied)
}
