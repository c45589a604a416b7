// The reply that carries a version, to a pull or to PARAMETERS. It has two parts, which are the
// line "OK version N" and then N bytes of parameters.
import server/listener
import ./refusal { Refusal }
import ./training { Version }
import ./vectors { Format }

// ## Terms for the claims

spec fn is_line(bytes: [u8], version: Version, format: Format) -> Bool {
  bytes == "OK {version.number} {version.parameters.size * format.width}\n".bytes
}

// The bytes are either part of the reply for this version.
pub spec fn is_part(bytes: [u8], version: Version, format: Format) -> Bool {
  is_line(bytes, version, format) or vectors.holds_rounded(bytes, format, version.parameters.value)
}

// The bytes are the line if nothing has been sent yet, and otherwise the parameters.
pub spec fn is_next_part(bytes: [u8], version: Version, format: Format) -> Bool {
  if listener.Connection.send.calls.size == 0 {
    is_line(bytes, version, format)
  } else {
    vectors.holds_rounded(bytes, format, version.parameters.value)
  }
}

// ## Sending

pub type Reply { number: Int, bytes: List<u8> }

pub fn encode(version: Version, format: Format) -> Reply {
  bytes = vectors.encode(version.parameters.value, format) else fail Refusal.overflow
  Reply { number: version.number, bytes }
}

pub fn Reply.send(self, edit connection: listener.Connection) {
  connection.send("OK {@number} {@bytes.size}\n")
  connection.send(@bytes)
}
