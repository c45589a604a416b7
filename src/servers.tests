// Starts, stops and restarts the real main on a simulated network, disk and clock, so that a wait
// takes no time and a race can be repeated.
import shlex
import server/scenarios { checkpoint, close, run_command, send_sigterm, start }
import ./clients { join, sign_in_operator, token }
import ./main

// ## The command line

// What a server is started with.
pub data Setup {
  worker_tokens: Text? = tokens_of("a b c"),  // With none, the variable isn't set.
  operator_tokens: Text = tokens_of("ann"),
  parameters: Int = 2,
  staleness: Int = 1,
  rate: F64 = 0.5,
  options: Text = "",  // These come last, so they override the others.
}

// With `train_alone`, version v is (-v, -2v).
pub const lone_worker: Setup = Setup { worker_tokens: tokens_of("a"), staleness: 0, rate: 1.0 }

// Lists the usual token of each of these names, which have spaces between them.
pub fn tokens_of(names: Str) -> Text { names.words().map(name => "{name}:{token(name)}").join(",") }

// The usual setup, but with this value for WORKER_TOKENS or OPERATOR_TOKENS.
pub fn setup_with(setting: Str, tokens: Str) -> Setup {
  if setting == "WORKER_TOKENS" {
    Setup { worker_tokens: tokens }
  } else {
    Setup { operator_tokens: tokens }
  }
}

fn Setup.variables(self) -> List<(Text, Text)> {
  var variables: List<(Text, Text)> = [("OPERATOR_TOKENS", @operator_tokens)]
  if @worker_tokens is some(list) { variables.push(("WORKER_TOKENS", list)) }
  variables
}

fn Setup.arguments(self) -> Text {
  "--listen 127.0.0.1:8090 --checkpoints saved --parameters {@parameters} "
    + "--staleness {@staleness} --learning-rate {@rate} {@options}"
}

// The form that `run_command` and `start_command` take.
pub fn Setup.command(self) -> Text {
  @variables().map(((name, value)) => "{name}={shlex.quote(value)} ").join("") + @arguments()
}

// The form that `start` takes.
pub fn Setup.settings(self) -> List<Text> {
  @variables().map(((name, value)) => "{name}={value}")
    + @arguments().words().map(word => Text(word))
}

// ## Starting

// The scenario has to start the server itself.
pub fn with_machine(scenario: fn()) { scenarios.run(main.main, autostart: false, scenario) }

// Starts a server, and signs in the operator and every worker on connections of their names.
pub fn with_server(setup: Setup = Setup {}, scenario: fn()) {
  with_machine(() => {
    start_server(setup)
    for pair in (setup.worker_tokens else "").split(',') {
      (name, _) = pair.cut(':')
      expect join(name, name) == "OK 0 {setup.parameters}\n"
    }

    scenario()
  })
}

// Starts the server, and only signs in the operator.
pub fn start_server(setup: Setup) {
  start(setup.settings())
  expect sign_in_operator("ann") == "OK\n"
}

// Stops the server if it's still running, starts it again, and only signs in the operator. It keeps
// its setup unless it's given another.
pub fn restart(setup: Setup? = none) {
  start(setup?.settings() else [])
  close("ann")
  expect sign_in_operator("ann") == "OK\n"
}

// Expects a server with this setup not to start, and to say why.
pub fn expect_exit(setup: Setup, code: Int, message: Str) {
  outcome = run_command(setup.command())
  expect outcome.exit_code == code
  expect outcome.stderr.contains(message)
}

// ## Stopping

// Sends SIGTERM, and returns the exit code.
pub fn stop() -> Int {
  since = checkpoint()
  send_sigterm()
  [exit_code] = since.exit_codes() else panic("it didn't exit")
  exit_code
}
