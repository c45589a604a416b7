// What a restart finds, whatever has happened to the server and its folder. There's one worker, s
// is 0 and the rate is 1.
import file_details
import tasks
import server/scenarios {
  checkpoint, kill, main_host, power_loss, send_sigterm, set_disk_fault, write_bytes,
}
import ./clients {
  join, pull, push, push_request, receive_version, rejoin, rejoin_and_pull, send, take_checkpoint,
  train_alone,
}
import ./disk { delete, disk_changes, make_folder, names_in, rename }
import ./servers { Setup, lone_worker, restart, stop, tokens_of, with_server }

fn expect_stop_writes_nothing() {
  before = disk_changes()
  expect stop() == 0
  expect disk_changes() == before
}

// ## Stopping

test "a stop saves the newest version" with scenarios {
  with_server(lone_worker, () => {
    for clock in 0..5 { train_alone(clock) }
    since = checkpoint()
    expect stop() == 0
    expect since.was_logged("checkpoint saved version=5")
    expect names_in("saved") == ["version-5.checkpoint"]
    restart()
    expect rejoin_and_pull("a") == "OK 5 8 [-5, -10]"
  })
}

test "a stop saves no open gradient, and no version that it started from" with scenarios {
  with_server(lone_worker, () => {
    expect_stop_writes_nothing()
    restart(Setup { ..lone_worker, worker_tokens: tokens_of("a b") })
    expect rejoin("a") == "OK 0 2\n"
    expect join("b", "b") == "OK 0 2\n"
    expect push("a", 0, [2.0, 4.0]) == "OK 1\n"
    expect push("b", 0, [4.0, 8.0]) == "OK 1\n"
    expect push("a", 1, [1.0, 1.0]) == "OK 2\n"
    expect pull("a", 2) == ""
    expect stop() == 0
    expect receive_version("a") == "ERR stopping\n"

    restart()
    for name in ["a", "b"] { expect rejoin(name) == "OK 1 2\n" }
    expect pull("a", 1) == "OK 1 8 [-3, -6]"
    expect_stop_writes_nothing()
  })
}

test "a stop fails if the parameters have overflowed, and keeps the way back" with scenarios {
  with_server(lone_worker, () => {
    train_alone(0)
    expect take_checkpoint() == "OK 1\n"
    for clock in 1..3 { expect push("a", clock, [3e38, 1.0]) == "OK {clock + 1}\n" }
    since = checkpoint()
    expect stop() == 1
    expect since.was_logged("the parameters overflowed")
    expect names_in("saved") == ["version-1.checkpoint"]
    restart()
    expect rejoin_and_pull("a") == "OK 1 8 [-1, -2]"
  })
}

test "whatever fails, a stop that exits with 0 keeps each clock that raced it" with scenarios {
  with_server(lone_worker, () => {
    train_alone(0)
    since = checkpoint()
    (replies, _) = simulate(
      () => tasks.all(
        () => send("a", concat([push_request(1, [1.0, 2.0]), push_request(2, [1.0, 2.0])])),
        () => send_sigterm(),
      )
    )

    was_clean = since.exit_codes() == [0]
    applied = 1 + since.log_lines().count(line => line.contains("clock applied"))
    power_loss()
    restart()
    resumed = rejoin_and_pull("a")
    if was_clean {
      expect applied >= 1 + replies.count("OK")
      expect resumed == "OK {applied} 8 [{-applied}, {-2 * applied}]"
    } else {
      expect resumed is "OK 0 8 [0, 0]" | "OK 1 8 [-1, -2]" | "OK 2 8 [-2, -4]" | "OK 3 8 [-3, -6]"
    }
  })
}

// ## A folder that's moved

test "a checkpoint is refused while the folder isn't in its place" with scenarios {
  with_server(lone_worker, () => {
    train_alone(0)
    expect take_checkpoint() == "OK 1\n"
    rename("saved", "archive")
    make_folder("saved")
    train_alone(1)
    since = checkpoint()
    expect take_checkpoint() == "ERR not_saved\n"
    expect since.was_logged("--checkpoints no longer leads to the folder")
    expect names_in("saved") == [] and names_in("archive") == ["version-1.checkpoint"]
    delete("saved")
    expect take_checkpoint() == "ERR not_saved\n"

    rename("archive", "saved")
    expect take_checkpoint() == "OK 2\n"
    kill()
    restart()
    expect rejoin_and_pull("a") == "OK 2 8 [-2, -4]"
  })
}

// ## Drawn steps

// Where the server's folder is. Unless it's at home, it has been renamed.
table Place | is_found: Bool {
  home      | true
  linked    | true  // A link to it has its old name.
  gone      | false
  replaced  | false  // So has an empty folder.
  blocked   | false  // So has a file.
}

type Step =
  | train
  | checkpoint
  | move(Place)
  | move_while_saving(Place)
  | crash
  | stop
  | stop_while_saving
  | stop_on_full_disk
  | delete_checkpoints

type Steps = List<Step> where it.size <= 12

type Run {
  place: Place = :home,
  version: Int = 0,
  saved: Int = 0,      // the newest version in the server's folder
  confirmed: Int = 0,  // the one that the server last confirmed or started from
}

fn Run.move(edit self, to: Place) {
  if @place is :linked | :replaced | :blocked { delete("saved") }
  if @place is not :home { rename("archive", "saved") }
  if to is not :home { rename("saved", "archive") }
  match to {
    :home | :gone => {}
    :linked => main_host().run_function(() => file_details.make_symlink("archive", "saved"))
    :replaced => make_folder("saved")
    :blocked => main_host().write_file("saved", "")
  }

  @place = to
}

// A checkpoint is confirmed exactly when it's in the place where a restart would look.
fn Run.expect_reply(edit self, reply: Str, began_in_place: Bool) {
  if began_in_place and @place.is_found {
    expect reply == "OK {@version}\n"
    expect names_in("saved").has("version-{@version}.checkpoint")
    @confirmed = @version
  } else {
    expect reply == "ERR not_saved\n"
  }
}

fn Run.expect_resumed(edit self, version: Int) {
  @move(:home)
  restart()
  expect rejoin_and_pull("a") == "OK {version} 8 [{-version}, {-2 * version}]"
  @version = version
  @saved = version
  @confirmed = version
}

// It exits with 0 exactly when a restart has every clock.
fn Run.stop(edit self, can_write: Bool) {
  is_safe = @version == 0 or (@place.is_found and @saved == @version and @confirmed == @version)
  before = disk_changes()
  exit_code = stop()
  expect exit_code == if is_safe or (@place.is_found and can_write) { 0 } else { 1 }
  if is_safe { expect disk_changes() == before }
  set_disk_fault(:ok)
  @expect_resumed(if exit_code == 0 { @version } else { @saved })
}

fn Run.take_step(edit self, step: Step) {
  began_in_place = @place.is_found
  match step {
    :train => {
      train_alone(@version)
      @version += 1
    }
    :checkpoint => {
      @expect_reply(take_checkpoint(), began_in_place)
      if began_in_place { @saved = @version }
    }
    :move(place) => @move(place)
    :move_while_saving(place) => {
      set_disk_fault(:slow(5s), optional: true)
      early_reply = take_checkpoint()
      @move(place)
      @expect_reply(early_reply + write_bytes("ann", "", 20s).bytes().utf8_lossy(), began_in_place)
      set_disk_fault(:ok)
      if began_in_place { @saved = @version }
    }
    :crash => {
      kill()
      @expect_resumed(@saved)
    }
    :stop => @stop(can_write: true)
    :stop_while_saving => {
      @move(:home)
      set_disk_fault(:slow(3s))
      expect take_checkpoint() == ""
      expect stop() == 0
      set_disk_fault(:ok)
      @expect_resumed(@version)
    }
    :stop_on_full_disk => {
      set_disk_fault(:full, optional: true)
      @stop(can_write: false)
    }
    :delete_checkpoints => {
      @move(:home)
      for name in names_in("saved") { delete("saved/{name}") }
      @saved = 0
    }
  }
}

test "a restart has what was confirmed, and all that a clean stop had" (steps: Steps)
    with scenarios {
  with_server(lone_worker, () => {
    var run = Run {}
    for step in steps { run.take_step(step) }
    run.take_step(each(Step.crash, :stop))
  })
}
