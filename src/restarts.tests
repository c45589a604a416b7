// What a restart finds, whatever has happened to the server and its folder.
import file_details
import tasks
import server/scenarios {
  count_files_containing, kill, main_host, power_loss, set_disk_fault, write_bytes,
}
import ./clients {
  finish_clock, join, parameters, pull, push, rejoin, rejoin_and_pull, remove, send, status,
  take_checkpoint, token, train_alone,
}
import ./disk { delete, disk_changes, make_folder, names_in, rename }
import ./servers { Setup, lone_worker, restart, stop, tokens_of, with_server }

// ## Crashes and power cuts

test "a restart resumes from the newest checkpoint, with every worker at its clock" with scenarios {
  with_server(() => {
    for clock in 0..10 {
      expect take_checkpoint() == "OK {clock}\n"
      finish_clock(clock, [1.0, -2.0])
    }

    expect push("a", 10, [7.0, 7.0]) == "OK 11\n"
    expect take_checkpoint() == "OK 10\n"
    expect remove("c") == "OK\n"
    expect push("b", 10, [7.0, 7.0]) == "OK 11\n"
    power_loss()
    restart()
    expect rejoin_and_pull("a") == "OK 10 8 [-5, 10]"
    expect status() == "OK 10 3\na 10 -\nb 10 -\nc 10 -\n"
  })
}

test "whatever fails, a confirmed checkpoint isn't lost" with scenarios {
  with_server(() => {
    finish_clock(0, [2.0, 2.0])
    expect take_checkpoint() == "OK 1\n"
    finish_clock(1, [2.0, 2.0])
    replies = simulate(() => tasks.map_index(2, i => {
      send("operator {i}", "OPERATOR {token("ann")}\nCHECKPOINT\n")
    }))

    power_loss()
    restart()
    resumed = rejoin_and_pull("a")
    expect resumed == "OK 2 8 [-2, -2]"
      or (resumed == "OK 1 8 [-1, -1]" and not replies.has("OK\nOK 2\n"))
  })
}

test "whatever fails, a checkpoint that races a clock holds one whole version" with scenarios {
  with_server(() => {
    finish_clock(0, [2.0, 2.0])
    for name in ["a", "b"] { expect push(name, 1, [2.0, 2.0]) == "OK 2\n" }
    (confirmed, _) =
      simulate(() => tasks.all(() => take_checkpoint(), () => push("c", 1, [2.0, 2.0])))

    power_loss()
    restart()
    resumed = rejoin_and_pull("a")
    match confirmed {
      "OK 1\n" => expect resumed == "OK 1 8 [-1, -1]"
      "OK 2\n" => expect resumed == "OK 2 8 [-2, -2]"
      else => expect resumed is "OK 0 8 [0, 0]" | "OK 1 8 [-1, -1]" | "OK 2 8 [-2, -2]"
    }
  })
}

test "a restart clears away a checkpoint that a crash interrupted" with scenarios {
  with_server(() => {
    expect take_checkpoint() == "OK 0\n"
    finish_clock(0, [2.0, 2.0])
    set_disk_fault(:slow(10s))
    expect take_checkpoint() == ""
    kill()
    set_disk_fault(:ok)
    expect count_files_containing("SSP1") == 2
    restart()
    expect rejoin_and_pull("a") == "OK 0 8 [0, 0]"
    expect count_files_containing("SSP1") == 1
  })
}

// ## Changes between a stop and a restart

test "a restart may have other workers, another s and another rate" with scenarios {
  with_server(Setup { worker_tokens: tokens_of("a b"), staleness: 0, rate: 1.0 }, () => {
    expect push("a", 0, [2.0, 4.0]) == "OK 1\n"
    expect push("b", 0, [4.0, 8.0]) == "OK 1\n"
    expect stop() == 0
    restart(Setup { worker_tokens: tokens_of("a c"), staleness: 1, rate: 0.5 })
    expect rejoin("b") == "ERR denied\n"
    expect rejoin("a") == "OK 1 2\n"
    expect join("c", "c") == "OK 1 2\n"
    expect push("a", 1, [2.0, 4.0]) == "OK 2\n"
    expect pull("a", 2) == "OK 1 8 [-3, -6]"
    expect push("c", 1, [6.0, 12.0]) == "OK 2\n"
    expect pull("c", 2) == "OK 2 8 [-5, -10]"
  })
}

test "a checkpoint that's renamed in its folder is passed over, and left alone" with scenarios {
  with_server(lone_worker, () => {
    train_alone(0)
    expect take_checkpoint() == "OK 1\n"
    for clock in 1..3 { train_alone(clock) }
    expect stop() == 0
    rename("saved/version-3.checkpoint", "saved/version-3.checkpoint.old")
    restart()
    expect rejoin("a") == "OK 1 2\n"
    expect push("a", 1, [10.0, 20.0]) == "OK 2\n"
    expect stop() == 0
    restart()
    expect parameters("ann") == "OK 2 8 [-11, -22]"
    expect names_in("saved").has("version-3.checkpoint.old")
  })
}

// ## Drawn steps

// Where the server's folder is. Unless it's at home, it has been renamed.
table Place | is_found: Bool {
  home      | true
  linked    | true  // A link to it has its old name.
  gone      | false
  replaced  | false  // So has an empty folder.
  blocked   | false  // So has a file.
}

type Step =
  | train
  | checkpoint
  | move(Place)
  | move_while_saving(Place)
  | crash
  | stop
  | stop_while_saving
  | stop_on_full_disk
  | delete_checkpoints

type Steps = List<Step> where it.size <= 12

type Run {
  place: Place = :home,
  version: Int = 0,
  saved: Int = 0,      // the newest version in the server's folder
  confirmed: Int = 0,  // the one that the server last confirmed or started from
}

fn Run.move(edit self, to: Place) {
  if @place is :linked | :replaced | :blocked { delete("saved") }
  if @place is not :home { rename("archive", "saved") }
  if to is not :home { rename("saved", "archive") }
  match to {
    :home | :gone => {}
    :linked => main_host().run_function(() => file_details.make_symlink("archive", "saved"))
    :replaced => make_folder("saved")
    :blocked => main_host().write_file("saved", "")
  }

  @place = to
}

// A checkpoint is confirmed exactly when it's in the place where a restart would look.
fn Run.expect_reply(edit self, reply: Str, began_in_place: Bool) {
  if began_in_place and @place.is_found {
    expect reply == "OK {@version}\n"
    expect names_in("saved").has("version-{@version}.checkpoint")
    @confirmed = @version
  } else {
    expect reply == "ERR not_saved\n"
  }
}

fn Run.expect_resumed(edit self, version: Int) {
  @move(:home)
  restart()
  expect rejoin_and_pull("a") == "OK {version} 8 [{-version}, {-2 * version}]"
  @version = version
  @saved = version
  @confirmed = version
}

// It exits with 0 exactly when a restart has every clock.
fn Run.stop(edit self, can_write: Bool) {
  is_safe = @version == 0 or (@place.is_found and @saved == @version and @confirmed == @version)
  before = disk_changes()
  exit_code = stop()
  expect exit_code == if is_safe or (@place.is_found and can_write) { 0 } else { 1 }
  if is_safe { expect disk_changes() == before }
  set_disk_fault(:ok)
  @expect_resumed(if exit_code == 0 { @version } else { @saved })
}

fn Run.take_step(edit self, step: Step) {
  began_in_place = @place.is_found
  match step {
    :train => {
      train_alone(@version)
      @version += 1
    }
    :checkpoint => {
      @expect_reply(take_checkpoint(), began_in_place)
      if began_in_place { @saved = @version }
    }
    :move(place) => @move(place)
    :move_while_saving(place) => {
      set_disk_fault(:slow(5s), optional: true)
      early_reply = take_checkpoint()
      @move(place)
      @expect_reply(early_reply + write_bytes("ann", "", 20s).bytes().utf8_lossy(), began_in_place)
      set_disk_fault(:ok)
      if began_in_place { @saved = @version }
    }
    :crash => {
      kill()
      @expect_resumed(@saved)
    }
    :stop => @stop(can_write: true)
    :stop_while_saving => {
      @move(:home)
      set_disk_fault(:slow(3s))
      expect take_checkpoint() == ""
      expect stop() == 0
      set_disk_fault(:ok)
      @expect_resumed(@version)
    }
    :stop_on_full_disk => {
      set_disk_fault(:full, optional: true)
      @stop(can_write: false)
    }
    :delete_checkpoints => {
      @move(:home)
      for name in names_in("saved") { delete("saved/{name}") }
      @saved = 0
    }
  }
}

test "a restart has what was confirmed, and all that a clean stop had" (steps: Steps)
    with scenarios {
  with_server(lone_worker, () => {
    var run = Run {}
    for step in steps { run.take_step(step) }
    run.take_step(each(Step.crash, :stop))
  })
}
