// These tests run the real demo on a simulated network, and play its server.
import json
import server/scenarios { CommandResult, listen_at, start_command, write_bytes }
import ./calls { Calls }
import ./protocol { Goodbye, Reply, Request }
import ./town

// Runs the demo while `serve` talks to it on the connection "demo".
fn run_demo(serve: fn()) -> CommandResult {
  listen_at("demo", 7070)
  demo = start_command("--server 127.0.0.1:7070 --journeys 1")
  serve()
  exit_code = demo.wait_for_exit(1s) else panic("the demo is still running")
  CommandResult { exit_code, stdout: demo.stdout(), stderr: demo.stderr() }
}

// Sends the demo some text, and returns its next request.
fn tell(text: Str) -> Text { write_bytes("demo", text, 1s).bytes().utf8_lossy() }

test "the demo says plainly that the server is full" with scenarios {
  scenarios.run(main, autostart: false, () => {
    ended = run_demo(() => {
      _ = tell(`{"type":"goodbye","reason":"the server is full"}` + "\n")
    })

    expect ended
      == CommandResult { exit_code: 1, stderr: "error: the server hung up: the server is full\n" }
  })
}

// Answers up to `count` of the demo's requests, but never the finish, which is its last.
fn serve_some(count: Int) {
  var calls = Calls(Frozen.of(StreetMap(town.all_streets))), line = tell("")
  for _ in 0..count {
    request = json.decode<Request>(line)
    if request is :finish(_) { return }
    line = tell(calls.answer(request).line())
  }
}

test "any goodbye, in place of any reply, is one plain line" with scenarios {
  replies = each(0, 1, 2, 5, 1_000)
  (reason, shown) = each(
    ("the server is shutting down", "the server is shutting down"),
    (`bad request: "journey": is needed`, `bad request: "journey": is needed`),
    ("fermé\nce soir", "fermé\u{fffd}ce soir"),
  )
  scenarios.run(main, autostart: false, () => {
    ended = run_demo(() => {
      serve_some(replies)
      _ = tell(Reply.goodbye(Goodbye { reason }).line())
    })

    expect ended.exit_code == 1 and ended.stderr == "error: the server hung up: {shown}\n"
  })
}
