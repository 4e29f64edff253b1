// Handles one connection: it reads each line, parses it, and sends the reply.
import json
import net
import tasks
import server/listener
import ./protocol { Goodbye, Reply, Request, Town, max_line_size }
import ./town

pub const options: listener.Options = listener.Options {
  shutdown_timeout: 4s,
  files_per_connection: 0,
  limits: tasks.Limits { cpu: :per_slice(10s), memory: (1 << 20) + 16 * max_line_size },
}

pub fn handle_connection(edit connection: listener.Connection) {
  loop {
    connection.mark_idle()  // A shutdown doesn't wait for a connection that is between requests.
    line = connection.read_line(max_line_size)

    // A bad line closes the connection, since the client may be speaking some other protocol.
    request = json.decode_strict<Request>(line) catch e {
      return connection.send(goodbye_line("bad request: {e}"))
    }

    connection.send(answer(request).line())
  }
}

fn answer(request: Request) -> Reply {
  match request {
    :map(_) => :map(Town { streets: town.all_streets })
  }
}

// The listener calls this whenever a connection ends, unless handle_connection returned normally.
pub fn send_goodbye(socket: net.Conn, reason: listener.EndReason) {
  explanation = match reason {
    :full => "the server is full"
    :draining => "the server is shutting down"
    :idle => "the connection was silent for too long"
    :too_long => "a line is too long"
    :stopped(_) | :closed | :aborted => return
  }

  _ = Net.write(socket, goodbye_line(explanation))
}

fn goodbye_line(reason: Str) -> Text { Reply.goodbye(Goodbye { reason }).line() }
