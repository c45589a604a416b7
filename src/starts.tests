// What the server starts from, and what stops it from starting. Bad tokens are in tokens.tests.
import server/scenarios { kill, read_file_bytes, write_file }
import ./clients { finish_clock, join, parameters, pull, rejoin_and_pull, take_checkpoint }
import ./disk { delete, names_in, write_initial }
import ./servers {
  Setup, expect_exit, lone_worker, restart, start_server, stop, with_machine, with_server,
}

test "training starts from the initial parameters, unless there's a checkpoint" with scenarios {
  with_machine(() => {
    write_initial([3.0, -4.0])
    start_server(Setup { options: "--initial initial" })
    for name in ["a", "b", "c"] { expect join(name, name) == "OK 0 2\n" }
    expect pull("a", 0) == "OK 0 8 [3, -4]"
    finish_clock(0, [2.0, 2.0])
    expect take_checkpoint() == "OK 1\n"
    restart()
    expect rejoin_and_pull("a") == "OK 1 8 [2, -5]"
  })
}

test "the initial parameters are read at each start, until there's a checkpoint" with scenarios {
  with_machine(() => {
    write_initial([3.0, -4.0])
    start_server(Setup { ..lone_worker, options: "--initial initial" })
    expect stop() == 0
    expect names_in("saved") == []

    write_initial([5.0, 6.0])
    restart()
    expect parameters("ann") == "OK 0 8 [5, 6]"
    expect take_checkpoint() == "OK 0\n"
    expect stop() == 0

    delete("initial")
    restart()
    expect parameters("ann") == "OK 0 8 [5, 6]"
  })
}

test "bad options stop the server from starting" with scenarios {
  with_machine(() => {
    write_file("short", [0, 0, 0, 0])
    write_file("nan", [0, 0, 0, 0, 0, 0, 0xc0, 0x7f])
    (option, message) = each(
      ("--initial missing", "no such file"),
      ("--initial short", "has 4 bytes, and needs 8"),
      ("--initial nan", "an infinity or a NaN"),
      ("--learning-rate 0", "has to be above 0"),
      ("--parameters 0", "--parameters"),
      ("--staleness=-1", "--staleness"),
      ("--worker-timeout 0", "--worker-timeout"),
      ("--worker-timeout 86401", "--worker-timeout"),
      ("--worker-timeout 1.5", "--worker-timeout"),
      ("--worker-timeout 2 --min-workers 0", "from 1 to 3"),
      ("--worker-timeout 2 --min-workers 4", "from 1 to 3"),
      ("--min-workers 2", "needs --worker-timeout"),
    )
    expect_exit(Setup { options: option }, 2, message)
  })
}

test "the server won't start on a folder in use, or on a checkpoint that's wrong" with scenarios {
  with_server(() => {
    expect take_checkpoint() == "OK 0\n"
    expect_exit(Setup {}, 1, "another server")
    kill()
    expect_exit(Setup { parameters: 3 }, 2, "has 2")

    file = read_file_bytes("saved/version-0.checkpoint") else panic("it was saved")
    write_file("saved/version-1.checkpoint", file)
    expect_exit(Setup {}, 1, "holds version 0")
    write_file("saved/version-1.checkpoint", file[..file.size - 4])
    expect_exit(Setup {}, 1, "is damaged")
  })
}

test "the server won't start on a port that's in use" with scenarios {
  with_server(() => expect_exit(Setup { options: "--checkpoints other" }, 1, "8090"))
}
