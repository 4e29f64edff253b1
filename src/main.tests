// These tests run the real main on a simulated network and clock, so a wait takes no time and a
// race can be repeated. This file has those about a connection itself, and scenes/ has the others,
// in a file for each subject.
import json
import server/scenarios { checkpoint, send_sigterm, wait, write_bytes }
import ./protocol { Reply, Town }
import ./scenes/request_helpers { map_request, open_journey, send, update_for }
import ./scenes/track_helpers { harbor, outline, reading }
import ./town

pub fn with_server(scenario: fn()) {
  scenarios.run(main, settings: ["--listen", "127.0.0.1:8090"], scenario)
}

fn receive(connection: Str) -> Text { send(connection, "") }

fn goodbye(reason: Str) -> Text { `{"type":"goodbye","reason":"` + reason + "\"}\n" }

test "a client can ask for the map, even a few bytes at a time" with scenarios {
  with_server(() => {
    expect send("a", map_request[..5]) == ""
    reply = send("a", map_request[5..])
    expect reply.starts_with(
      `{"type":"map","streets":[{"name":"Harbor Road","is_one_way":false,"corners":[{"x":0,"y":0},`
    )
    expect json.decode<Reply>(reply) == :map(Town { streets: town.all_streets })
  })
}

test "a line may have 64 KiB, and no more" with scenarios {
  with_server(() => {
    expect send("a", map_request.pad_start(65_537)).starts_with(`{"type":"map"`)
    expect send("a", map_request.pad_start(65_538)) == goodbye("a line is too long")
  })
}

test "a silent client is told why it's dropped" with scenarios {
  with_server(() => {
    expect send("a", map_request) != ""
    wait(61s)
    expect receive("a") == goodbye("the connection was silent for too long")
  })
}

test "a message with no points keeps a connection alive, and silence ends its journeys"
    with scenarios {
  points = reading(0, 25, 0)
  with_server(() => {
    open_journey("a", "a")
    update = update_for("a", points, "a")
    expect update.confirmed.is_empty() and outline(points, update.provisional) == "{harbor}; 0"
    for _ in 0..2 {
      wait(40s)
      expect update_for("a", [], "a") == update
    }

    wait(61s)
    rest = write_bytes("a", "", 1s)
    expect rest.bytes().utf8_lossy() == goodbye("the connection was silent for too long")
    expect rest.is_closed()
  })
}

test "a shutdown doesn't wait for an idle client" with scenarios {
  with_server(() => {
    expect send("a", map_request) != ""
    since = checkpoint()
    send_sigterm()
    expect receive("a") == goodbye("the server is shutting down")
    expect since.exit_codes() == [0]
    elapsed_ms = checkpoint().at - since.at
    expect elapsed_ms < 3000
  })
}
