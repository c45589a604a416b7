// Starts the real main with drawn tokens, in each form that their settings may take.
import json
import server/scenarios { start_command }
import ./clients { send }
import ./servers { Setup, with_machine }

// Some of these mean something in a setting, and some take several bytes.
table Filler | text: Str {
  letter     | "x"
  colon      | ":"
  space      | " "
  comma      | ","
  quote      | "\""
  backslash  | "\\"
  accent     | "é"
  emoji      | "😀"
}

type Shortfall = Int where -3 <= it <= 14

data DrawnToken { filler: Filler, shortfall: Shortfall }

// It has 16 bytes less the shortfall, and begins with `mark` so that no two are the same.
fn DrawnToken.text(self, mark: Char) -> Text {
  inner_size = 14 - @shortfall
  filling = @filler.text.repeat(inner_size / @filler.text.size)
  "{mark}{filling}{"y".repeat(inner_size - filling.size)}~"
}

type Form = pairs | json | spaced_json | escaped_json
type DrawnTokens = List<DrawnToken> where it.size <= 3

data Role { form: Form, tokens: DrawnTokens }

fn Role.texts(self, marks: Str) -> List<Text> {
  List.filled_by(@tokens.size, i => @tokens[i].text(Char(marks[i])))
}

// Every token belongs to this name, which is long enough to be a token in the wrong place.
const name = "may-be-the-real-secret"

fn setting_value(form: Form, tokens: [Text]) -> Text {
  needs_json = tokens.is_empty() or tokens.any(token => token.has(',') or token.has('"'))
  members = tokens.map(token => "{json.quote(token)}:\"{name}\"")
  match form {
    :pairs if not needs_json => tokens.map(token => "{name}:{token}").join(",")
    :pairs | :json => "\{{members.join(",")}}"
    :spaced_json => " \{ {members.join(" , ")} } "
    :escaped_json => "\{{members.join(",").replace("~", `\u007e`)}}"
  }
}

test "the server starts exactly when every token has 16 bytes" (workers: Role, operators: Role)
    with scenarios {
  with_machine(() => {
    (of_workers, of_operators) = (workers.texts("ABC"), operators.texts("DEF"))
    setup = Setup {
      worker_tokens: setting_value(workers.form, of_workers),
      operator_tokens: setting_value(operators.form, of_operators),
    }

    server = start_command(setup.command())
    exit_code = server.wait_for_exit(1s)
    if (of_workers + of_operators).all(token => token.size >= 16) {
      expect exit_code is none
      for token in of_workers { expect send(token, "JOIN {token}\n") == "OK 0 2\n" }
      for token in of_operators { expect send(token, "OPERATOR {token}\n") == "OK\n" }
    } else {
      expect exit_code == 2
      expect server.stdout() == ""
      at_fault = if of_workers.any(token => token.size < 16) { "WORKER" } else { "OPERATOR" }
      expect server.stderr().contains("{at_fault}_TOKENS") and server.stderr().contains("16 bytes")
      for secret in of_workers + of_operators + [name] {
        expect not server.stderr().contains(secret)
      }
    }
  })
}

// ## Pairs that run together

table Piece | text: Str {
  word      | "word"
  colon     | ":"
  space     | " "
  semicolon | ";"
}

type Pieces = List<Piece> where it.size <= 4

table Joint | text: Str {
  comma     | ","
  space     | " "
  spaces    | "  "
  semicolon | ";"
  both      | "; "
  tab       | "\t"
  new_line  | "\n"
}

// Each pair has what's typed before it, unless it's the first, and the middle of its token.
type TypedPairs = List<(Joint, Pieces)> where 1 <= it.size <= 3

fn reads_as_two_pairs(pieces: [Piece]) -> Bool {
  first_gap = pieces.find_where(piece => piece is :space | :semicolon) else return false
  pieces[first_gap..].has(:colon)
}

test "a list of pairs is refused, or lets in everyone on it" (pairs: TypedPairs, of_workers: Bool)
    with scenarios {
  with_machine(() => {
    var list = "", tokens = List<Text>()
    for index, (joint, pieces) in pairs {
      token = "change-me-{pieces.map(piece => piece.text).join("")}-number-{index}"
      list.add("{if index == 0 { "" } else { joint.text }}name-{index}:{token}")
      tokens.push(token)
    }

    setting = if of_workers { "WORKER_TOKENS" } else { "OPERATOR_TOKENS" }
    server = start_command(servers.setup_with(setting, list).command())
    if server.wait_for_exit(1s) is some(exit_code) {
      expect exit_code == 2
      expect server.stderr().contains(setting) and server.stderr().contains("commas")
      expect not server.stderr().contains("change-me")
    } else {
      greeting = if of_workers { "JOIN" } else { "OPERATOR" }
      for token in tokens { expect send(token, "{greeting} {token}\n").starts_with("OK") }
    }

    is_clear = pairs[1..].all(((joint, _)) => joint is :comma)
      and not pairs.any(((_, pieces)) => reads_as_two_pairs(pieces))
    expect (server.exit_code() is none) == is_clear
  })
}
