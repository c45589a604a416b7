// Compares the whole server with a model, over drawn steps that are taken one at a time.
import server/scenarios { close, power_loss, start }
import ./clients { send, token, with_server }
import ./server_model { Client, Request, ServerModel, perform, receive }
import ./slow_model { Who }

type SmallStaleness = Int where 0 <= it <= 2
type Drift = Int where -1 <= it <= 1

type Step =
  | train(Who, i8)      // It pushes, and pulls for its next clock, which may have to wait.
  | run_ahead(Who, i8)  // It trains until a pull waits, or for four clocks.
  | everyone_trains(i8)
  | stray(Who, Drift)  // It pulls and pushes for a clock that may be off by one.
  | join_again(Who)    // Its old connection stays open.
  | reconnect(Who)     // Its old connection is closed first.
  | old_connection_acts(Who)
  | alive(Who)
  | remove(Who)
  | checkpoint
  | power_loss

type Steps = List<Step> where it.size <= 24

type Comparison {
  model: ServerModel,
  saved_version_count: Int = 1,  // how many of the model's versions a restart keeps
  waiting: Map<Client, Request> = Map(),
  replaced: Map<Who, Client> = Map(),  // an older connection that's still open
}

// Makes a request of both. Then each pull that's waiting has to have been answered at once if the
// model says that its wait is over, and not otherwise.
fn Comparison.ask(edit self, request: Request) {
  expected = @model.answer(request)
  expect perform(request, 50ms) == expected
  for client, pull in copy @waiting {
    reply = @model.answer(pull)
    expect receive(pull) == reply
    if reply != "" { @waiting.swap_remove(client) }
  }

  if expected == "" and request is :pull(client, _) { @waiting[client] = request }
}

fn Comparison.client(self, who: Who) -> Client { Client { who, number: @model.latest[who] } }

fn Comparison.clock(self, who: Who) -> Int {
  @model.training.clocks.get(who) else @model.training.slowest()
}

fn Comparison.train(edit self, who: Who, value: Int) {
  client = @client(who)
  if @waiting.has(client) { return }
  @ask(:push(client, @clock(who), value))
  @ask(:pull(client, @clock(who)))
}

fn Comparison.join_again(edit self, who: Who) {
  @ask(:join(Client { who, number: @model.latest[who] + 1 }))
}

fn Comparison.restart(edit self) {
  power_loss()
  start([])
  close("ann")
  expect send("ann", "OPERATOR {token("ann")}\n") == "OK\n"
  @waiting.clear()
  @replaced.clear()
  @model.restart(@saved_version_count)
  @ask(:status)
  for who in Who.all { @join_again(who) }
}

fn Comparison.take_step(edit self, step: Step) {
  match step {
    :train(who, value) => @train(who, value)
    :run_ahead(who, value) => for round in 0..4 { @train(who, Int(value) + round) }
    :everyone_trains(value) => for who in Who.all { @train(who, Int(value) + 7 * Int(who)) }
    :stray(who, drift) => {
      (client, clock) = (@client(who), max(@clock(who) + drift, 0))
      if not @waiting.has(client) { @ask(:push(client, clock, 100)) }
      if not @waiting.has(client) { @ask(:pull(client, clock)) }
    }
    :join_again(who) => {
      @replaced[who] = @client(who)
      @join_again(who)
    }
    :reconnect(who) => {
      close(@client(who).connection())
      @waiting.swap_remove(@client(who))
      @join_again(who)
    }
    :old_connection_acts(who) => {
      if not @replaced.has(who) { @take_step(:join_again(who)) }
      @ask(:push(@replaced[who], @clock(who), 100))
      @ask(:pull(@replaced[who], @clock(who)))
      @ask(:alive(@replaced[who]))
    }
    :alive(who) => if not @waiting.has(@client(who)) { @ask(:alive(@client(who))) }
    :remove(who) => @ask(:remove(who))
    :checkpoint => {
      @ask(:checkpoint)
      @saved_version_count = @model.training.versions.size
    }
    :power_loss => @restart()
  }
}

test "the server agrees with the model" (staleness: SmallStaleness, steps: Steps) with scenarios {
  with_server(staleness: staleness, () => {
    var comparison = Comparison { model: ServerModel.new(staleness) }
    for step in steps {
      comparison.take_step(step)
      comparison.ask(:status)
    }
  })
}
