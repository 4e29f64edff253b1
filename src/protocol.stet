// The messages on a connection. Each is one line of JSON, whose "type" names its case.
import json { Json }
import ./streets { Street }

pub const max_line_size = 64 << 10

pub type Request = map(Empty)

pub data Empty {}

pub Request is Json { tag = :member("type") }

pub type Reply = map(Town) | goodbye(Goodbye)

pub Reply is Json { tag = :member("type") }

pub data Town { streets: List<Street> }

// The last message before the server closes a connection.
pub data Goodbye { reason: Text }

pub fn Reply.line(self) -> Text { json.encode(self) + "\n" }
