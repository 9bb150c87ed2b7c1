// These tests run the real main on a simulated network, disk and clock.
import server/scenarios { write_bytes }

with scenarios

fn with_server(scenario: fn()) {
  scenarios.run(main, settings: ["--listen", "127.0.0.1:8090"], scenario)
}

// Sends a request on the named connection, which stays open. Returns the reply, which is empty if
// there wasn't one.
fn send(connection: Str, request: Str) -> Text {
  write_bytes(connection, "{request}\n", 10s).bytes().utf8_lossy().trim_end()
}

test "a new meter has no intervals, and bad arguments leave the connection open" {
  with_server(() => {
    expect send("reader", "INTERVALS 0 1") == "ERR bad_arguments"
    expect send("reader", "INTERVALS 1 10") == "OK 0"
  })
}

test "a line that isn't a request closes the connection, and the lines after it aren't run" {
  with_server(() => {
    reply = write_bytes("stranger", "HELLO\nINTERVALS 1 1\n", 1s)
    expect reply.bytes() == "ERR unknown_command\n"
    expect reply.is_closed()
    expect send("rambler", "x".repeat(2_000)) == "ERR too_long"
  })
}
