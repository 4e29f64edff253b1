// Handles one connection: it reads each line, parses it, and sends the reply.
import json
import net
import tasks
import server/listener
import ./calls { Calls }
import ./protocol { Goodbye, Reply, Request, max_line_size }
import ./streets { StreetMap }

// A journey usually takes a few kilobytes. But one that lingers at a large junction, where rivals
// tie, can take a third of a megabyte, and a connection can have 100 like that (test/memory.stet).
const memory_per_connection = 64 << 20

pub const options: listener.Options = listener.Options {
  shutdown_timeout: 4s,
  files_per_connection: 0,
  memory_per_connection,
  limits: tasks.Limits { cpu: :per_slice(10s), memory: memory_per_connection },
}

// The listener lets in as many connections as fit, so none may use the memory of another.
claim options.limits.memory <= options.memory_per_connection

pub fn handle_connection(edit connection: listener.Connection, map: Frozen<StreetMap>) {
  // A connection has one set of journeys, and each line that it reads is answered once, as written.
  claim Calls.new.calls.size <= 1
  claim before Calls.answer(_, asked) {
    Calls.answer.calls.size + 1 == listener.Connection.read_line.calls.size
      and last listener.Connection.read_line returned text
      and last json.decode_strict<Request>(source) returned decoded
      and source == text
      and decoded == asked
  }

  // That answer is sent before the next line is read. Nothing else is, until a line is bad.
  claim before listener.Connection.read_line(_, _) {
    listener.Connection.send.calls.size == listener.Connection.read_line.calls.size
  }

  claim before listener.Connection.send(_, bytes) {
    json.decode_strict<Request> failed _
      or (Calls.answer.calls.size == listener.Connection.send.calls.size + 1
        and last Calls.answer returned reply
        and bytes == reply.line().bytes)
  }

  // It never hangs up on a good request. It only ends after a bad line, or a failure to read or
  // send, and not before it has tried to reply to each line that it read.
  claim if succeeds {
    json.decode_strict<Request> failed _
  } else {
    listener.Connection.read_line failed _ or listener.Connection.send failed _
  }

  claim after listener.Connection.read_line(_, _) returned _ { listener.Connection.send called }

  var open_calls = Calls(map)
  loop {
    invariant Calls.answer.calls.size == listener.Connection.read_line.calls.size
    invariant listener.Connection.send.calls.size == Calls.answer.calls.size

    connection.mark_idle()  // A shutdown doesn't wait for a connection that is between requests.
    line = connection.read_line(max_line_size)

    // A bad line closes the connection, since the client may be speaking some other protocol.
    request = json.decode_strict<Request>(line) catch e {
      return connection.send(goodbye_line("bad request: {e}"))
    }

    connection.send(open_calls.answer(request).line())
  }
}

// The listener calls this whenever a connection ends, unless handle_connection returned normally.
pub fn send_goodbye(socket: net.Conn, reason: listener.EndReason) {
  explanation = match reason {
    :full => "the server is full"
    :draining => "the server is shutting down"
    :idle => "the connection was silent for too long"
    :too_long => "a line is too long"
    :stopped(_) | :closed | :aborted => return
  }

  _ = Net.write(socket, goodbye_line(explanation))
}

fn goodbye_line(reason: Str) -> Text { Reply.goodbye(Goodbye { reason }).line() }
