// What a stop does with its clients, and what it saves.
import tasks
import server/scenarios { checkpoint, power_loss, send_sigterm, set_disk_fault }
import ./clients {
  join, pull, push, push_request, push_until_pull_waits, receive_version, rejoin, rejoin_and_pull,
  send, sign_in_operator, take_checkpoint, train_alone,
}
import ./disk { disk_changes, names_in }
import ./servers { Setup, lone_worker, restart, stop, tokens_of, with_server }

// ## Clients

test "a stop doesn't wait for an idle client" with scenarios {
  with_server(() => {
    expect sign_in_operator("ann again") == "OK\n"
    since = checkpoint()
    send_sigterm()
    expect since.exit_codes() == [0]
    expect checkpoint().at - since.at < 1000
  })
}

test "a stop ends a waiting pull without giving it parameters" with scenarios {
  with_server(() => {
    push_until_pull_waits("a")
    since = checkpoint()
    send_sigterm()
    expect since.exit_codes() == [0]
    expect receive_version("a") == "ERR stopping\n"
  })
}

// ## Saving

fn expect_stop_writes_nothing() {
  before = disk_changes()
  expect stop() == 0
  expect disk_changes() == before
}

test "a stop saves the newest version" with scenarios {
  with_server(lone_worker, () => {
    for clock in 0..5 { train_alone(clock) }
    since = checkpoint()
    expect stop() == 0
    expect since.was_logged("checkpoint saved version=5")
    expect names_in("saved") == ["version-5.checkpoint"]
    restart()
    expect rejoin_and_pull("a") == "OK 5 8 [-5, -10]"
  })
}

test "a stop saves no open gradient, and no version that it started from" with scenarios {
  with_server(lone_worker, () => {
    expect_stop_writes_nothing()
    restart(Setup { ..lone_worker, worker_tokens: tokens_of("a b") })
    expect rejoin("a") == "OK 0 2\n"
    expect join("b", "b") == "OK 0 2\n"
    expect push("a", 0, [2.0, 4.0]) == "OK 1\n"
    expect push("b", 0, [4.0, 8.0]) == "OK 1\n"
    expect push("a", 1, [1.0, 1.0]) == "OK 2\n"
    expect pull("a", 2) == ""
    expect stop() == 0
    expect receive_version("a") == "ERR stopping\n"

    restart()
    for name in ["a", "b"] { expect rejoin(name) == "OK 1 2\n" }
    expect pull("a", 1) == "OK 1 8 [-3, -6]"
    expect_stop_writes_nothing()
  })
}

test "a stop fails if the parameters have overflowed, and keeps the way back" with scenarios {
  with_server(lone_worker, () => {
    train_alone(0)
    expect take_checkpoint() == "OK 1\n"
    for clock in 1..3 { expect push("a", clock, [3e38, 1.0]) == "OK {clock + 1}\n" }
    since = checkpoint()
    expect stop() == 1
    expect since.was_logged("the parameters overflowed")
    expect names_in("saved") == ["version-1.checkpoint"]
    restart()
    expect rejoin_and_pull("a") == "OK 1 8 [-1, -2]"
  })
}

test "a stop cuts off a slow checkpoint with not_saved, and saves the version itself"
    with scenarios {
  with_server(lone_worker, () => {
    train_alone(0)
    set_disk_fault(:slow(6s))
    expect take_checkpoint() == ""  // This waits for a second.
    expect stop() == 0
    expect send("ann", "") == "ERR not_saved\n"
    set_disk_fault(:ok)
    restart()
    expect rejoin_and_pull("a") == "OK 1 8 [-1, -2]"
    expect names_in("saved") == ["version-1.checkpoint"]
  })
}

test "whatever fails, a stop that exits with 0 keeps each clock that raced it" with scenarios {
  with_server(lone_worker, () => {
    train_alone(0)
    since = checkpoint()
    (replies, _) = simulate(
      () => tasks.all(
        () => send("a", concat([push_request(1, [1.0, 2.0]), push_request(2, [1.0, 2.0])])),
        () => send_sigterm(),
      )
    )

    was_clean = since.exit_codes() == [0]
    applied = 1 + since.log_lines().count(line => line.contains("clock applied"))
    power_loss()
    restart()
    resumed = rejoin_and_pull("a")
    if was_clean {
      expect applied >= 1 + replies.count("OK")
      expect resumed == "OK {applied} 8 [{-applied}, {-2 * applied}]"
    } else {
      expect resumed is "OK 0 8 [0, 0]" | "OK 1 8 [-1, -2]" | "OK 2 8 [-2, -4]" | "OK 3 8 [-3, -6]"
    }
  })
}
