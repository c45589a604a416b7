// Compares the whole server with a model, over drawn steps that are taken one at a time.
import server/scenarios { close, power_loss, send_sigterm, wait, write_bytes }
import ./clients { health }
import ./server_model { Client, Request, ServerModel, perform, receive }
import ./servers { Setup, restart, with_server }
import ./slow_model { Who }
import ./timeout_model { Limits, TimeoutModel }

type SmallStaleness = Int where 0 <= it <= 2
type Drift = Int where -1 <= it <= 1
type Pause = Int where 0 <= it <= 6  // in seconds
type Minimum = Int where 1 <= it <= 3

type Step =
  | train(Who, i8)      // It pushes, and pulls for its next clock, which may have to wait.
  | run_ahead(Who, i8)  // It trains until a pull waits, or for four clocks.
  | everyone_trains(i8)
  | stray(Who, Drift)  // It pulls and pushes for a clock that may be off by one.
  | join_again(Who)    // Its old connection stays open.
  | reconnect(Who)     // Its old connection is closed first.
  | old_connection_acts(Who)
  | alive(Who)
  | slow_alive(Who, Pause)  // It pauses partway through the line.
  | score(Who, i8)          // It reads the parameters before and after a push.
  | operator_scores
  | hang_up(Who)
  | remove(Who)
  | checkpoint
  | power_loss
  | stop

type Steps = List<Step> where it.size <= 24
type TimedSteps = List<(Step, Pause)> where it.size <= 24

type Comparison {
  model: ServerModel,
  timing: TimeoutModel,
  saved_version_count: Int = 1,  // how many of the model's versions a restart keeps
  waiting: Map<Client, Request> = Map(),
  replaced: Map<Who, Client> = Map(),  // an older connection that's still open
  closed: Set<Client> = Set(),
}

fn Comparison.new(staleness: Int, limits: Limits?) -> Comparison {
  timing = TimeoutModel { limits, changed_at: Clock.monotonic() }
  var comparison = Comparison { model: ServerModel.new(staleness), timing }
  for who in Who.all { comparison.ask(:alive(Client { who })) }
  comparison
}

fn Comparison.can_speak(self, client: Client) -> Bool {
  not @waiting.has(client) and not @closed.has(client)
}

// Makes a request of both, unless its connection is waiting or closed.
fn Comparison.ask(edit self, request: Request) {
  if request.client() is some(client) and not @can_speak(client) { return }
  now = Clock.monotonic()
  expected = @model.answer(request)
  expect perform(request, 50ms) == expected
  if request.client() is some(client) and client == @client(client.who) {
    @timing.begin_request(client.who)
    if expected == "" {
      @timing.waiting_since[client.who] = now
    } else {
      @timing.end_request(client.who, now)
    }
  }

  if expected == "" and request is :pull(client, _) { @waiting[client] = request }
  @timing.follow(@model.training, now)
  @pause(0s)
}

// A time-out may come up to a second after it's due, so no request is made around that time.
fn Comparison.wait_out_time_outs(edit self, until: MonotonicTime) {
  while @timing.next_time_out(@model.training) is some((who, due))
      and due <= max(until, Clock.monotonic()) + 500ms {
    wait(max(due + 1s - Clock.monotonic(), 0s))
    @model.time_out(who)
    @timing.follow(@model.training, due)
  }
}

// After the pause, each pull that's waiting has to have been answered if the model says that its
// wait is over, and not otherwise.
fn Comparison.pause(edit self, time: Duration) {
  until = Clock.monotonic() + time
  @wait_out_time_outs(until)
  if until > Clock.monotonic() { wait(until - Clock.monotonic()) }
  for client, pull in copy @waiting {
    reply = @model.answer(pull)
    expect receive(pull) == reply
    if reply != "" { @waiting.swap_remove(client) }
  }
}

fn Comparison.check_health(edit self) {
  asked_at = Clock.monotonic()
  lines = health().lines().map(line => Text(line))
  expect lines.size == 4 and lines[0] == "OK {@model.training.slowest()} 3"
  for index, who in Who.all {
    allowed = match @model.training.clocks.get(who) {
      some(clock) => @timing.health(who, clock, asked_at, Clock.monotonic())
      none if @model.timed_out.has(who) => ["{who.name} timed_out - -"]
      none => ["{who.name} removed - -"]
    }

    expect allowed.has(lines[1 + index])
  }

  @pause(0s)
}

fn Comparison.hang_up(edit self, who: Who) {
  if not @closed.add(@client(who)) { return }
  close(@client(who).connection())
  @waiting.swap_remove(@client(who))
  @timing.hang_up(who, Clock.monotonic())
}

fn Comparison.client(self, who: Who) -> Client { Client { who, number: @model.latest[who] } }

fn Comparison.clock(self, who: Who) -> Int {
  @model.training.clocks.get(who) else @model.training.slowest()
}

fn Comparison.train(edit self, who: Who, value: Int) {
  client = @client(who)
  @ask(:push(client, @clock(who), value))
  @ask(:pull(client, @clock(who)))
}

fn Comparison.join_again(edit self, who: Who) {
  @ask(:join(Client { who, number: @model.latest[who] + 1 }))
}

// The server has just been started again, so the models go back to what was saved.
fn Comparison.follow_restart(edit self) {
  @waiting.clear()
  @timing.waiting_since.clear()
  @replaced.clear()
  @model.restart(@saved_version_count)
  @ask(:status)
  for who in Who.all { @join_again(who) }
}

fn Comparison.take_step(edit self, step: Step) {
  match step {
    :train(who, value) => @train(who, value)
    :run_ahead(who, value) => for round in 0..4 { @train(who, Int(value) + round) }
    :everyone_trains(value) => for who in Who.all { @train(who, Int(value) + 7 * Int(who)) }
    :stray(who, drift) => {
      (client, clock) = (@client(who), max(@clock(who) + drift, 0))
      @ask(:push(client, clock, 100))
      @ask(:pull(client, clock))
    }
    :join_again(who) => {
      @replaced[who] = @client(who)
      @join_again(who)
    }
    :reconnect(who) => {
      @hang_up(who)
      @join_again(who)
    }
    :old_connection_acts(who) => {
      if not @replaced.has(who) { @take_step(:join_again(who)) }
      @ask(:push(@replaced[who], @clock(who), 100))
      @ask(:pull(@replaced[who], @clock(who)))
      @ask(:alive(@replaced[who]))
      @ask(:parameters(@replaced[who]))
    }
    :alive(who) => @ask(:alive(@client(who)))
    :slow_alive(who, seconds) => if @can_speak(@client(who)) {
      // A request may have spaces before it, so this is the first byte of the one below.
      expect write_bytes(@client(who).connection(), " ", 10ms).bytes().is_empty()
      @timing.begin_request(who)
      @pause(1s * seconds)
      @ask(:alive(@client(who)))
    }
    :score(who, value) => {
      @ask(:parameters(@client(who)))
      @ask(:push(@client(who), @clock(who), value))
      @ask(:parameters(@client(who)))
    }
    :operator_scores => @ask(:parameters(none))
    :hang_up(who) => @hang_up(who)
    :remove(who) => @ask(:remove(who))
    :checkpoint => {
      @ask(:checkpoint)
      @saved_version_count = @model.training.versions.size
    }
    :power_loss => {
      power_loss()
      restart()
      @follow_restart()
    }
    :stop => {
      send_sigterm()
      @saved_version_count = @model.training.versions.size
      restart()
      @follow_restart()
    }
  }
}

test "the server agrees with the model" (staleness: SmallStaleness, steps: Steps) with scenarios {
  with_server(Setup { staleness }, () => {
    var comparison = Comparison.new(staleness, none)
    for step in steps {
      comparison.take_step(step)
      comparison.ask(:status)
      comparison.check_health()
    }
  })
}

test "the server agrees with the model when workers can time out" (
  staleness: SmallStaleness,
  minimum: Minimum,
  steps: TimedSteps,
) with scenarios {
  with_server(Setup { staleness, options: "--worker-timeout 3 --min-workers {minimum}" }, () => {
    var comparison = Comparison.new(staleness, Limits { timeout: 3s, min_workers: minimum })
    for (step, seconds) in steps {
      comparison.take_step(step)
      comparison.pause(1s * seconds)
      comparison.ask(:status)
      comparison.check_health()
    }
  })
}
