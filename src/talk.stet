// Handles one connection: it reads each line, parses it, and sends the reply.
import json
import net
import tasks
import server/listener
import ./calls { Calls }
import ./protocol { Goodbye, Refused, Reply, Request, journey_named_in, max_line_size }
import ./streets { StreetMap }

// A journey usually takes a few kilobytes. But one that lingers at a large junction, where rivals
// tie, can take a third of a megabyte, and a connection can have 100 like that (test/memory.stet).
const memory_per_connection = 64 << 20

pub const options: listener.Options = listener.Options {
  shutdown_timeout: 4s,
  files_per_connection: 0,
  memory_per_connection,
  limits: tasks.Limits { cpu: :per_slice(10s), memory: memory_per_connection },
}

// The listener lets in as many connections as fit, so none may use the memory of another.
claim options.limits.memory <= options.memory_per_connection

pub fn handle_connection(edit connection: listener.Connection, map: Frozen<StreetMap>) {
  // A connection has one set of journeys, and each line that it reads is answered once, as written.
  claim Calls.new.calls.size <= 1
  claim never uses Calls.answer except [reply_to]
  claim before reply_to(_, asked) {
    reply_to.calls.size + 1 == listener.Connection.read_line.calls.size
      and last listener.Connection.read_line returned text
      and asked == text
  }

  // That answer is sent before the next line is read, and nothing else is.
  claim before listener.Connection.read_line(_, _) {
    listener.Connection.send.calls.size == listener.Connection.read_line.calls.size
  }

  claim before listener.Connection.send(_, bytes) {
    reply_to.calls.size == listener.Connection.send.calls.size + 1
      and last reply_to returned reply
      and bytes == reply.line().bytes
  }

  // It only ends after a goodbye, or a failure to read or send, and not before it has tried to
  // reply to each line that it read.
  claim if succeeds {
    last reply_to returned :goodbye(_)
  } else {
    listener.Connection.read_line failed _ or listener.Connection.send failed _
  }

  claim after listener.Connection.read_line(_, _) returned _ { listener.Connection.send called }

  var open_calls = Calls(map)
  loop {
    invariant reply_to.calls.size == listener.Connection.read_line.calls.size
    invariant listener.Connection.send.calls.size == reply_to.calls.size

    connection.mark_idle()  // A shutdown doesn't wait for a connection that is between requests.
    reply = reply_to(edit open_calls, connection.read_line(max_line_size))
    connection.send(reply.line())
    if reply is :goodbye(_) { return }
  }
}

fn reply_to(edit open_calls: Calls, line: [u8]) -> Reply {
  // A good request gets the journeys' answer. A bad line changes no journey, and is refused if it
  // names one.
  claim before json.decode_strict<Request>(source, _, _) { source == line }
  claim before Calls.answer(_, asked) {
    Calls.answer never called
      and last json.decode_strict<Request> returned decoded
      and decoded == asked
  }

  claim if json.decode_strict<Request> failed _ {
    identical(open_calls, old open_calls)
      and if journey_named_in(line) is some(name) {
        result is :refused(Refused { journey, reason: :bad_request, detail: some(_) })
          and journey == name
      } else {
        result is :goodbye(_)
      }
  } else {
    last Calls.answer returned answer and result == answer and result is not :goodbye(_)
  }

  request = json.decode_strict<Request>(line) catch e {
    // A client that names no journey may be speaking some other protocol.
    journey = journey_named_in(line) else return :goodbye(Goodbye { reason: "bad request: {e}" })
    return :refused(Refused { journey, reason: :bad_request, detail: e.public_message() })
  }

  open_calls.answer(request)
}

// The listener calls this whenever a connection ends, unless handle_connection returned normally.
pub fn send_goodbye(socket: net.Conn, reason: listener.EndReason) {
  explanation = match reason {
    :full => "the server is full"
    :draining => "the server is shutting down"
    :idle => "the connection was silent for too long"
    :too_long => "a line is too long"
    :stopped(_) | :closed | :aborted => return
  }

  _ = Net.write(socket, Reply.goodbye(Goodbye { reason: explanation }).line())
}
