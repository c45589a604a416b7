// How CHECKPOINT is answered when the disk is slow or full, or the folder has moved. What a restart
// then finds is in restarts.tests.
import server/scenarios { checkpoint, kill, set_disk_fault, wait, write_bytes }
import ./clients {
  expect_last_reply, finish_clock, pull, rejoin_and_pull, send, take_checkpoint, token, train_alone,
}
import ./disk { delete, make_folder, names_in, rename }
import ./servers { lone_worker, restart, with_server }

test "a slow checkpoint doesn't hold back the replies before it" with scenarios {
  with_server(() => {
    set_disk_fault(:slow(10s))
    expect send("ann", "REMOVE c\nCHECKPOINT\nCHECKPOINT\n") == "OK\n"
    for _ in 0..2 { expect write_bytes("ann", "", 1m).bytes() == "OK 0\n" }
  })
}

test "checkpoints take turns, and one that gets none in a minute ends with try_later"
    with scenarios {
  with_server(() => {
    set_disk_fault(:slow(20s))
    for name in ["first", "second", "third"] {
      expect send(name, "OPERATOR {token("ann")}\nCHECKPOINT\n") == "OK\n"
    }

    finish_clock(0, [2.0, 2.0])
    wait(58s)
    expect send("first", "") == "OK 0\n"
    expect write_bytes("third", "", 10ms).bytes().is_empty()
    wait(2s)
    expect_last_reply("third", "", "ERR try_later\n")
    expect write_bytes("second", "", 20s).bytes() == "OK 1\n"
  })
}

test "a full disk fails the checkpoint, and training goes on" with scenarios {
  with_server(() => {
    set_disk_fault(:full)
    expect take_checkpoint() == "ERR not_saved\n"
    finish_clock(0, [2.0, 2.0])
    set_disk_fault(:ok)
    expect take_checkpoint() == "OK 1\n"
  })
}

test "parameters that have diverged are neither sent nor saved" with scenarios {
  with_server(() => {
    for clock in 0..3 { finish_clock(clock, [F32.max_value(), 0.0]) }
    expect pull("a", 3) == "ERR overflow\n"
    for reader in ["a", "ann"] { expect clients.parameters(reader) == "ERR overflow\n" }
    expect take_checkpoint() == "ERR overflow\n"
  })
}

test "a checkpoint is refused while the folder isn't in its place" with scenarios {
  with_server(lone_worker, () => {
    train_alone(0)
    expect take_checkpoint() == "OK 1\n"
    rename("saved", "archive")
    make_folder("saved")
    train_alone(1)
    since = checkpoint()
    expect take_checkpoint() == "ERR not_saved\n"
    expect since.was_logged("--checkpoints no longer leads to the folder")
    expect names_in("saved") == [] and names_in("archive") == ["version-1.checkpoint"]
    delete("saved")
    expect take_checkpoint() == "ERR not_saved\n"

    rename("archive", "saved")
    expect take_checkpoint() == "OK 2\n"
    kill()
    restart()
    expect rejoin_and_pull("a") == "OK 2 8 [-2, -4]"
  })
}
