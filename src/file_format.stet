// A design as the text of a file, which is JSON.
import json
import ./design { Contents, Design, Flaw }

pub data Unreadable { reason: LogLine }

pub fn encode(drawn: Design) -> Text { "{json.pretty(json.encode(drawn.contents()))}\n" }

// An unknown field is refused, because the next save would drop it.
pub fn decode(bytes: [u8]) -> Design {
  Design.of(json.decode_saved<Contents>(bytes)) catch e {
    reason: LogLine = match e {
      json.Error(problem) => "{problem}"
      Flaw(flaw) => flaw.message
    }

    fail Unreadable { reason }
  }
}
