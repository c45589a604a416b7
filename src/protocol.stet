// Parses the line that begins each request. README.md lists the commands.
must only panic explicitly

import ./training { Name }
import ./vectors { Format }

pub const max_line_size = 1_024

// The settings take a token of up to 16,384 bytes.
pub const max_greeting_size = max_line_size + 16_384

// A connection's first request.
pub type Greeting = worker(token: Text) | operator(token: Text)

pub type WorkerRequest = pull(clock: Int, format: Format) | push(Push) | alive | parameters(Format)

// The line is followed by `byte_count` bytes, which are the gradient.
pub data Push { clock: Int, loss: F64, format: Format, byte_count: Int }
pub type OperatorRequest = status | health | remove(worker: Name) | checkpoint | parameters(Format)

// A token may have spaces in it, so it's the rest of the line.
pub fn parse_greeting(line: [u8]) -> Greeting? {
  text = (try line.utf8()).trim()
  match text.words().list() {
    ["JOIN", _, ..] => :worker(text.trim_prefix("JOIN").trim())
    ["OPERATOR", _, ..] => :operator(text.trim_prefix("OPERATOR").trim())
    else => none
  }
}

pub fn parse_worker_request(line: [u8]) -> WorkerRequest? {
  match (try line.utf8()).words().list() {
    ["PULL", clock, format] => :pull(try clock.parse_digits(10), try Format.from_name(format))
    ["PUSH", clock, loss, format, byte_count] => :push(Push {
      clock: try clock.parse_digits(10),
      loss: try loss.to_float(),
      format: try Format.from_name(format),
      byte_count: try byte_count.parse_digits(10),
    })
    ["ALIVE"] => :alive
    ["PARAMETERS", format] => :parameters(try Format.from_name(format))
    else => none
  }
}

pub fn parse_operator_request(line: [u8]) -> OperatorRequest? {
  match (try line.utf8()).words().list() {
    ["STATUS"] => :status
    ["HEALTH"] => :health
    ["REMOVE", worker] => :remove(try Name.of(worker))
    ["CHECKPOINT"] => :checkpoint
    ["PARAMETERS", format] => :parameters(try Format.from_name(format))
    else => none
  }
}
