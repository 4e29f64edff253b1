// These tests run the real demo on a simulated network, and play its server.
import server/scenarios { CommandResult, listen_at, start_command, write_bytes }

// Runs the demo while `serve` talks to it on the connection "demo".
fn run_demo(serve: fn()) -> CommandResult {
  listen_at("demo", 7070)
  demo = start_command("--server 127.0.0.1:7070 --journeys 1")
  serve()
  exit_code = demo.wait_for_exit(1s) else panic("the demo is still running")
  CommandResult { exit_code, stdout: demo.stdout(), stderr: demo.stderr() }
}

// Sends the demo some text, and returns its next request.
fn tell(text: Str) -> Text { write_bytes("demo", text, 1s).bytes().utf8_lossy() }

test "the demo says plainly that the server is full" with scenarios {
  scenarios.run(main, autostart: false, () => {
    ended = run_demo(() => {
      _ = tell(`{"type":"goodbye","reason":"the server is full"}` + "\n")
    })

    expect ended
      == CommandResult { exit_code: 1, stderr: "error: the server hung up: the server is full\n" }
  })
}
