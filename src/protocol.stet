// Parses the line that begins each request. README.md lists the commands.
must not panic

pub const max_line_size = 1_024

// A connection's first request.
pub type Greeting = operator(token: Text)

pub type OperatorRequest = status

pub fn parse_greeting(line: [u8]) -> Greeting? {
  match (try line.utf8()).words().list() {
    ["OPERATOR", token] => :operator(token)
    else => none
  }
}

pub fn parse_operator_request(line: [u8]) -> OperatorRequest? {
  match (try line.utf8()).words().list() {
    ["STATUS"] => :status
    else => none
  }
}
