// Simulates runs in which workers lose their connections, are removed and come back, while an
// operator takes checkpoints and reads the parameters. Every reply has to be the model's, for some
// order of the requests.
import concurrency_check { Call, Timing }
import tasks
import server/scenarios { checkpoint, close, set_disk_fault }
import ./server_model { Client, Request, ServerModel, perform }
import ./servers { Setup, with_server }
import ./slow_model { Who }

const clocks_per_run = 3

type SmallStaleness = Int where 0 <= it <= 2
type Ticks = Int where 0 <= it <= 9

// A request takes a tick, so pauses in whole ticks often make requests arrive together.
const tick = 100ms

data WorkerPlot {
  pause: Ticks = 0,              // how long each gradient takes
  reconnects_at: Ticks? = none,  // a clock at which its connection breaks between pull and push
  scores: Bool = false,          // whether it reads the parameters after each step
}

type Order = remove(Who) | checkpoint | parameters
type Orders = List<(Ticks, Order)> where it.size <= 4  // each with the pause before it

data Plot { staleness: SmallStaleness, workers: [WorkerPlot; 3], orders: Orders }

type Calls = List<Call<Request, Text>>

fn ask(edit calls: Calls, request: Request) -> Text {
  call = concurrency_check.call(request, Timing {}, asked => perform(asked, 1m))
  calls.push(call)
  reply = call.result else panic("no call is given up on")
  expect reply != ""  // Every worker goes on to the end, so no pull waits for good.
  reply
}

fn number_in(reply: Str) -> Int { reply.words().get(1)?.to_int() else panic("it was refused") }

// Trains to the last clock, and joins again whenever it's removed or its connection breaks.
fn work(who: Who, plot: WorkerPlot) -> Calls {
  var calls = Calls(), client = Client { who }, clock = 0, has_reconnected = false
  while clock < clocks_per_run {
    var reply = ask(edit calls, :pull(client, clock))
    _ = tasks.sleep(tick * plot.pause)
    breaks = plot.reconnects_at == clock and not has_reconnected
    if reply.starts_with("OK") and not breaks {
      // No two gradients are the same, so one that's lost, repeated or misplaced changes a mean.
      reply = ask(edit calls, :push(client, clock, (1 + Int(who)) * 100 + calls.size))
    }

    if breaks or reply == "ERR not_live\n" {
      has_reconnected = has_reconnected or breaks
      close(client.connection())
      client.number += 1
      reply = ask(edit calls, :join(client))
    }

    clock = number_in(reply)
    if plot.scores { _ = ask(edit calls, :parameters(client)) }
  }

  calls
}

fn operate(orders: Orders) -> Calls {
  var calls = Calls()
  for (pause, order) in orders {
    _ = tasks.sleep(tick * pause)
    _ = ask(edit calls, match order {
      :remove(who) => :remove(who)
      :checkpoint => :checkpoint
      :parameters => :parameters(none)
    })
  }

  calls
}

// Returns the calls of workers a, b and c, and then the operator's.
fn play(plot: Plot) -> List<Calls> {
  set_disk_fault(:slow(tick * 3))  // This lets clocks be applied while a checkpoint is being saved.
  tasks.map_index(4, index => match Who.all.get(index) {
    some(who) => work(who, plot.workers[index])
    none => operate(plot.orders)
  })
}

fn expect_the_model_explains(staleness: Int, calls: List<Calls>) {
  var afterward = Calls()
  _ = ask(edit afterward, :status)
  _ = ask(edit afterward, :checkpoint)  // This shows the final parameters.
  violation = concurrency_check.find_violation(
    ServerModel.new(staleness),
    concurrency_check.merge(calls + [afterward]),
    (model, call) => call.result == model.answer(call.request),
  )
  expect violation is none
}

test "the model explains a run with any plot" (plot: Plot) with scenarios {
  with_server(Setup { staleness: plot.staleness }, () => {
    expect_the_model_explains(plot.staleness, play(plot))
  })
}

// Each of these plots is tried in many orders of the tasks, and checks that it has what it's for.

fn simulate_plot(plot: Plot, check: fn(List<Calls>)) {
  with_server(Setup { staleness: plot.staleness }, () => {
    calls = simulate(only: [], () => play(plot))
    check(calls)
    expect_the_model_explains(plot.staleness, calls)
  })
}

test "a worker is removed with open gradients, and comes back" with scenarios {
  workers = [WorkerPlot {}, WorkerPlot { pause: 2 }, WorkerPlot { pause: 9 }]
  since = checkpoint()
  simulate_plot(Plot { staleness: 1, workers, orders: [(7, :remove(:a))] }, calls => {
    expect since.was_logged(`worker removed worker="a" clock=2 dropped_gradients=2`)
    expect calls[0].any(call => call.request is :join(_) and call.result == "OK 0 2\n")
  })
}

test "workers reconnect while the slowest one is removed" with scenarios {
  workers = [
    WorkerPlot { reconnects_at: 1 },
    WorkerPlot { reconnects_at: 0 },
    WorkerPlot { pause: 4 },
  ]
  simulate_plot(Plot { staleness: 0, workers, orders: [(5, :remove(:c))] }, calls => {
    for who in Who.all { expect calls[Int(who)].any(call => call.request is :join(_)) }
  })
}

test "everyone reads the parameters while clocks are applied" with scenarios {
  workers = [
    WorkerPlot { scores: true },
    WorkerPlot { scores: true },
    WorkerPlot { scores: true, pause: 2 },
  ]
  orders: Orders = List.filled(4, (2, Order.parameters))
  simulate_plot(Plot { staleness: 0, workers, orders }, calls => {
    expect calls[0].any(call => call.result == "ERR too_far_ahead\n")
    expect calls[2].any(
      call => call.request is :parameters(_) and call.result != "ERR too_far_ahead\n"
    )
    expect calls[3][0].result != calls[3][3].result
  })
}

test "clocks are applied while a checkpoint is being saved" with scenarios {
  plot = Plot { staleness: 2, workers: [WorkerPlot {}; 3], orders: [(1, :checkpoint)] }
  simulate_plot(plot, calls => {
    saving = calls[3][0]
    expect number_in(saving.result else "") < clocks_per_run
    for who in Who.all {
      expect calls[Int(who)].all(call => call.start_ms < saving.end_ms)
    }
  })
}
