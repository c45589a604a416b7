// What REMOVE does to training. The workers are a, b and c, s is 1 and the rate is 0.5.
import tasks
import server/scenarios
import ./clients { join, pull, push, push_until_pull_waits, receive_version, remove, status }
import ./servers { with_server }

test "removing the slowest worker applies the clocks that waited for it" with scenarios {
  with_server(() => {
    push_until_pull_waits("a")
    push_until_pull_waits("b")
    expect remove("c") == "OK\n"
    expect receive_version("a") == "OK 2 8 [-3, -3]"
    expect receive_version("b") == "OK 2 8 [-3, -3]"
    expect status() == "OK 2 2\na 2 1\nb 2 1\n"
    expect remove(each("c", "nobody")) == "ERR not_live\n"
  })
}

test "a removed worker's waiting pull ends, and its open gradients don't count" with scenarios {
  with_server(() => {
    push_until_pull_waits("a")
    expect remove("a") == "OK\n"
    expect receive_version("a") == "ERR not_live\n"
    expect push("a", 2, [1.0, 1.0]) == "ERR not_live\n"
    expect push("b", 0, [0.0, 1.0]) == "OK 1\n"
    expect push("c", 0, [0.0, 3.0]) == "OK 1\n"
    expect pull("b", 1) == "OK 1 8 [0, -1]"
  })
}

test "a removed worker comes back at the slowest clock, even if nobody was left" with scenarios {
  with_server(() => {
    for name in ["a", "b"] { expect remove(name) == "OK\n" }
    expect push("c", 0, [2.0, 2.0]) == "OK 1\n"
    expect remove("c") == "OK\n"
    expect status() == "OK 1 0\n"
    expect join("a again", "a") == "OK 1 2\n"
    expect push("a", 1, [2.0, 2.0]) == "ERR replaced\n"
    expect pull("a again", 1) == "OK 1 8 [-1, -1]"
  })
}

test "a push that races its worker's removal counts in full or not at all" with scenarios {
  with_server(() => {
    for name in ["a", "b"] { expect push(name, 0, [2.0, 2.0]) == "OK 1\n" }
    (pushed, removed) =
      simulate(only: [], () => tasks.all(() => push("c", 0, [8.0, 8.0]), () => remove("c")))
    expect removed == "OK\n"
    expect (pushed, pull("a", 1)) is ("OK 1\n", "OK 1 8 [-2, -2]")
      | ("ERR not_live\n", "OK 1 8 [-1, -1]")
  })
}
