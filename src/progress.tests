// What the log says of a training run.
import server/scenarios { checkpoint }
import ./clients { join, parameters, push, remove, take_checkpoint, train_alone }
import ./disk { write_initial }
import ./servers { Setup, lone_worker, start_server, stop, with_machine, with_server }

test "the log has each worker's loss, each removal and each clock's averages" with scenarios {
  with_server(() => {
    since = checkpoint()
    expect push("a", 0, [2.0, 8.0], loss: 0.5) == "OK 1\n"
    expect push("c", 0, [9.0, 9.0], loss: 9.0) == "OK 1\n"
    expect remove("c") == "OK\n"
    expect push("c", 1, [9.0, 9.0]) == "ERR not_live\n"
    expect push("b", 0, [4.0, 0.0], loss: 2.5) == "OK 1\n"
    expect push("b", 1, [0.0, 1.0], loss: 2.0) == "OK 2\n"
    expect remove("a") == "OK\n"
    expect since.log_lines() == [
      `info: gradient pushed worker="a" clock=0 loss=0.5`,
      `info: gradient pushed worker="c" clock=0 loss=9`,
      `warn: worker removed worker="c" clock=1 dropped_gradients=1 operator="ann"`,
      `warn: request refused worker="c" reason="not_live"`,
      `info: gradient pushed worker="b" clock=0 loss=2.5`,
      `info: clock applied clock=0 gradients=2 mean_loss=1.5 mean_gradient_norm=5`,
      `info: gradient pushed worker="b" clock=1 loss=2`,
      `warn: worker removed worker="a" clock=1 dropped_gradients=0 operator="ann"`,
      `info: clock applied clock=1 gradients=1 mean_loss=2 mean_gradient_norm=1`,
    ]
  })
}

test "a worker's refused PARAMETERS is logged, and an operator's isn't" with scenarios {
  with_machine(() => {
    write_initial([70_000.0, 1.0])
    start_server(Setup { ..lone_worker, options: "--initial initial" })
    expect join("a", "a") == "OK 0 2\n"
    since = checkpoint()
    expect parameters("ann", :f16) == "ERR overflow\n"
    expect since.log_lines() == []
    expect parameters("a", :f16) == "ERR overflow\n"
    expect since.log_lines() == [`warn: request refused worker="a" reason="overflow"`]
  })
}

test "the log has each checkpoint, with the operator who asked for it" with scenarios {
  with_server(lone_worker, () => {
    train_alone(0)
    since = checkpoint()
    expect take_checkpoint() == "OK 1\n"
    train_alone(1)
    expect stop() == 0
    expect since.log_lines().filter(line => line.contains("checkpoint"))
      == [`info: checkpoint saved version=1 operator="ann"`, `info: checkpoint saved version=2`]
  })
}
