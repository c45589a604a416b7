// Which tokens the server starts with, in each form that their settings may take.
import json
import server/scenarios { run_command, start, start_command }
import ./clients { send, token }
import ./servers { Setup, setup_with, start_server, with_machine }

// ## Tokens that work

// Starts a server with these tokens for worker a and operator ann, and signs in with both.
fn expect_tokens_work(of_worker: Str, of_operator: Str) {
  with_machine(() => {
    start(Setup { worker_tokens: "a:{of_worker}", operator_tokens: "ann:{of_operator}" }.settings())
    expect send("a", "JOIN {of_worker}\n") == "OK 0 2\n"
    expect send("ann", "OPERATOR {of_operator}\n") == "OK\n"
  })
}

test "a token may be a phrase, or have colons" with scenarios {
  text = each("correct horse battery staple", "two words and; more of them", "change:me:aaaaaaaa")
  expect_tokens_work(text, token("ann"))
}

test "a token in the JSON form may have a colon after a space" with scenarios {
  with_machine(() => {
    start_server(Setup { worker_tokens: `{"change me:aaaaaaaa":"a"}` })
    expect send("a", "JOIN change me:aaaaaaaa\n") == "OK 0 2\n"
  })
}

// The settings take a token of 16 to 16,384 bytes, and a comma or a quote needs their JSON form.
// So does a colon after a space or a semicolon.
test "a token of any allowed size and any characters signs in" with scenarios {
  printable = List.filled_by(95, i => "{Char(u8(32 + i))}").join("")
  text = each(
    "x".repeat(14),
    "x".repeat(16_382),
    "two  spaces here",
    "é€😀\u{a0}€",
    ":" + printable.replace(",", "").replace("\"", "").replace(":", ""),
  )
  expect_tokens_work("w{text}w", "o{text}o")
}

test "a token of 16 bytes signs in" with scenarios {
  expect_tokens_work("0123456789abcdef", "fedcba9876543210")
}

// ## Tokens that are refused

test "bad tokens stop the server from starting" with scenarios {
  with_machine(() => {
    worker_tokens = each<Text?>(
      none,
      "a:{token("ann")}",
      "a:{token("a")},b:{token("a")}",
      "a/b:{token("a")}",
      "{token("a")}==:a",  // The name and the token are the wrong way around.
      "{"a".repeat(65)}:{token("a")}",
    )
    outcome = run_command(Setup { worker_tokens }.command())
    expect outcome.exit_code == 2
    expect not outcome.stderr.contains(token(""))
  })
}

test "a token of under 16 bytes stops the server from starting" with scenarios {
  with_machine(() => {
    setting = each("WORKER_TOKENS", "OPERATOR_TOKENS")
    tokens = each(
      "ann:4821",
      "ann:",
      "a:0123456789abcde",
      "a:0123456789abcdef,b:0123456789abcde",
      "0123456789abcdef0123:a",  // The name and the token are the wrong way around.
    )
    outcome = run_command(setup_with(setting, tokens).command())
    expect outcome.exit_code == 2
    expect outcome.stdout == ""
    expect outcome.stderr.contains(setting) and outcome.stderr.contains("16 bytes")
    for half in ["ann", "4821", "0123456789abcde"] { expect not outcome.stderr.contains(half) }
  })
}

test "pairs with no comma between them stop the server from starting" with scenarios {
  with_machine(() => {
    setting = each("WORKER_TOKENS", "OPERATOR_TOKENS")
    pairs = "a:change-me-aaaaaaaa{each(" ", ";", "; ")}b:change-me-bbbbbbbb"
    outcome = run_command(setup_with(setting, pairs).command())
    expect outcome.exit_code == 2
    expect outcome.stdout == ""
    expect outcome.stderr.contains(setting) and outcome.stderr.contains("commas between them")
    expect not outcome.stderr.contains("change-me")
  })
}

test "a refusal to start never prints a token, wherever it was put" with scenarios {
  with_machine(() => {
    secret = token("a") + each("==", "/", "é", "x".repeat(64))
    form = each("S", "S:N", "b:Nb,S:N", "a:S,S:N", "a:S,b:S", "a:S,", "a:b:S,:")
    value = form.replace("S", secret).replace("N", each("a", "long-enough-to-be-a-token"))
    outcome = run_command(Setup { worker_tokens: value }.command())
    expect outcome.exit_code == 2
    expect not (outcome.stdout + outcome.stderr).contains(token(""))
  })
}

// ## Drawn tokens

// Some of these mean something in a setting, and some take several bytes.
table Filler | text: Str {
  letter     | "x"
  colon      | ":"
  space      | " "
  comma      | ","
  quote      | "\""
  backslash  | "\\"
  accent     | "é"
  emoji      | "😀"
}

type Shortfall = Int where -3 <= it <= 14

data DrawnToken { filler: Filler, shortfall: Shortfall }

// It has 16 bytes less the shortfall, and begins with `mark` so that no two are the same.
fn DrawnToken.text(self, mark: Char) -> Text {
  inner_size = 14 - @shortfall
  filling = @filler.text.repeat(inner_size / @filler.text.size)
  "{mark}{filling}{"y".repeat(inner_size - filling.size)}~"
}

type Form = pairs | json | spaced_json | escaped_json
type DrawnTokens = List<DrawnToken> where it.size <= 3

data Role { form: Form, tokens: DrawnTokens }

fn Role.texts(self, marks: Str) -> List<Text> {
  List.filled_by(@tokens.size, i => @tokens[i].text(Char(marks[i])))
}

// Every token belongs to this name, which is long enough to be a token in the wrong place.
const name = "may-be-the-real-secret"

fn setting_value(form: Form, tokens: [Text]) -> Text {
  needs_json = tokens.is_empty() or tokens.any(token => token.has(',') or token.has('"'))
  members = tokens.map(token => "{json.quote(token)}:\"{name}\"")
  match form {
    :pairs if not needs_json => tokens.map(token => "{name}:{token}").join(",")
    :pairs | :json => "\{{members.join(",")}}"
    :spaced_json => " \{ {members.join(" , ")} } "
    :escaped_json => "\{{members.join(",").replace("~", `\u007e`)}}"
  }
}

test "the server starts exactly when every token has 16 bytes" (workers: Role, operators: Role)
    with scenarios {
  with_machine(() => {
    (of_workers, of_operators) = (workers.texts("ABC"), operators.texts("DEF"))
    setup = Setup {
      worker_tokens: setting_value(workers.form, of_workers),
      operator_tokens: setting_value(operators.form, of_operators),
    }

    server = start_command(setup.command())
    exit_code = server.wait_for_exit(1s)
    if (of_workers + of_operators).all(token => token.size >= 16) {
      expect exit_code is none
      for token in of_workers { expect send(token, "JOIN {token}\n") == "OK 0 2\n" }
      for token in of_operators { expect send(token, "OPERATOR {token}\n") == "OK\n" }
    } else {
      expect exit_code == 2
      expect server.stdout() == ""
      at_fault = if of_workers.any(token => token.size < 16) { "WORKER" } else { "OPERATOR" }
      expect server.stderr().contains("{at_fault}_TOKENS") and server.stderr().contains("16 bytes")
      for secret in of_workers + of_operators + [name] {
        expect not server.stderr().contains(secret)
      }
    }
  })
}

// ## Pairs that run together

table Piece | text: Str {
  word      | "word"
  colon     | ":"
  space     | " "
  semicolon | ";"
}

type Pieces = List<Piece> where it.size <= 4

table Joint | text: Str {
  comma     | ","
  space     | " "
  spaces    | "  "
  semicolon | ";"
  both      | "; "
  tab       | "\t"
  new_line  | "\n"
}

// Each pair has what's typed before it, unless it's the first, and the middle of its token.
type TypedPairs = List<(Joint, Pieces)> where 1 <= it.size <= 3

fn reads_as_two_pairs(pieces: [Piece]) -> Bool {
  first_gap = pieces.find_where(piece => piece is :space | :semicolon) else return false
  pieces[first_gap..].has(:colon)
}

test "a list of pairs is refused, or lets in everyone on it" (pairs: TypedPairs, of_workers: Bool)
    with scenarios {
  with_machine(() => {
    var list = "", tokens = List<Text>()
    for index, (joint, pieces) in pairs {
      token = "change-me-{pieces.map(piece => piece.text).join("")}-number-{index}"
      list.add("{if index == 0 { "" } else { joint.text }}name-{index}:{token}")
      tokens.push(token)
    }

    setting = if of_workers { "WORKER_TOKENS" } else { "OPERATOR_TOKENS" }
    server = start_command(setup_with(setting, list).command())
    if server.wait_for_exit(1s) is some(exit_code) {
      expect exit_code == 2
      expect server.stderr().contains(setting) and server.stderr().contains("commas")
      expect not server.stderr().contains("change-me")
    } else {
      greeting = if of_workers { "JOIN" } else { "OPERATOR" }
      for token in tokens { expect send(token, "{greeting} {token}\n").starts_with("OK") }
    }

    is_clear = pairs[1..].all(((joint, _)) => joint is :comma)
      and not pairs.any(((_, pieces)) => reads_as_two_pairs(pieces))
    expect (server.exit_code() is none) == is_clear
  })
}
