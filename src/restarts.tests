// What a restart finds, whatever has happened to the server and its folder. There's one worker, s
// is 0 and the rate is 1.
import io
import server/scenarios { checkpoint, close, kill, main_host, set_disk_fault, start, write_bytes }
import ./clients { arguments, join, operator_tokens, pull, push, send, token }
import ./main

fn with_lone_worker(scenario: fn()) {
  command = "WORKER_TOKENS=a:{token("a")} {operator_tokens} {arguments}"
  settings: List<Str> = command.words().list() + ["--staleness=0", "--learning-rate=1"]
  scenarios.run(main.main, settings: settings, () => {
    expect sign_in() == 0
    scenario()
  })
}

// Signs in the operator and the worker, and returns the worker's clock.
fn sign_in() -> Int {
  expect send("ann", "OPERATOR {token("ann")}\n") == "OK\n"
  join("a", "a").words().get(1)?.to_int() else panic("the worker can't join")
}

// Starts the server again, and returns what the worker pulls from it.
fn resume() -> Text {
  start([])
  for connection in ["ann", "a"] { close(connection) }
  pull("a", sign_in())
}

fn train(clock: Int) { expect push("a", clock, [1.0, 2.0]) == "OK {clock + 1}\n" }

fn take_checkpoint() -> Text { send("ann", "CHECKPOINT\n") }

fn rename(from: Path, to: Path) { main_host().run_function(() => io.rename(from, to, false)) }
fn make_folder(path: Path) { main_host().run_function(() => io.make_folders(path, false)) }
fn remove(path: Path) { main_host().run_function(() => io.remove_tree(path, false)) }
fn names_in(path: Path) -> List<Text> { main_host().run_function(() => io.list_names(path)) }

// ## A folder that's moved

test "a checkpoint is refused while the folder isn't in its place" with scenarios {
  with_lone_worker(() => {
    train(0)
    expect take_checkpoint() == "OK 1\n"
    rename("saved", "archive")
    make_folder("saved")
    train(1)
    since = checkpoint()
    expect take_checkpoint() == "ERR not_saved\n"
    expect since.was_logged("--checkpoints no longer leads to the folder")
    expect names_in("saved") == [] and names_in("archive") == ["version-1.checkpoint"]
    remove("saved")
    expect take_checkpoint() == "ERR not_saved\n"

    rename("archive", "saved")
    expect take_checkpoint() == "OK 2\n"
    kill()
    expect resume() == "OK 2 8 [-2, -4]"
  })
}
