// What a connection may send, with a login and without, and when it's closed.
import server/scenarios { checkpoint, count_writes_containing, wait, write_bytes }
import ./helpers {
  command, every_command, every_query, log_in, send, start, token, with_meter, with_no_meter,
}

with scenarios

test "a new meter has no intervals, and bad arguments leave the connection open" {
  with_meter("06:40:00", () => {
    expect send("reader", "INTERVALS 0 1") == "ERR bad_arguments"
    expect send("reader", "INTERVALS 1 10") == "OK 0"
  })
}

test "a line that isn't a request closes the connection, and the lines after it aren't run" {
  lines = each("HELLO\nINTERVALS 1 1\n", "\nSTATUS\n")
  with_meter("06:40:00", () => {
    reply = write_bytes("stranger", lines, 1s)
    expect reply.bytes() == "ERR unknown_command\n"
    expect reply.is_closed()
    expect send("rambler", "x".repeat(2_000)) == "ERR too_long"
  })
}

test "a line may end in CR LF and have 1,024 bytes, and a longer one closes the connection" {
  with_meter("06:45:00", () => {
    expect send("reader", "EVENTS 1 1\r") == "OK 0"
    expect send("reader", "EVENTS 1 1".pad_end(1_024)) == "OK 0"

    reply = write_bytes("reader", "{"EVENTS 1 1".pad_end(1_025)}\nSTATUS\n", 1s)
    expect reply.bytes() == "ERR too_long\n"
    expect reply.is_closed()
  })
}

test "a connection outlasts a quiet interval, and is closed after 20 idle minutes" {
  with_meter("06:40:00", () => {
    wait(19m)
    command(["RUN 1"])
    wait(21m)
    expect write_bytes("operator", "", 1s).is_closed()
  })
}

// ## Logins

test "a command needs a login on its own connection, and a wrong token closes that" {
  with_meter("06:40:00", () => {
    totals = send("reader", "TOTALS")
    expect send("reader", "RUN 900") == "ERR login_required"

    reply = write_bytes("guesser", "LOGIN guess\nLOGIN {token}\nRUN 900\n", 1s)
    expect reply.bytes() == "ERR bad_token\n"
    expect reply.is_closed()
    expect send("reader", "TOTALS") == totals
  })
}

test "a token with spaces can't log in, and trying it leaves the earlier login" {
  with_no_meter(() => {
    start(more: ["TOKENS=utility:{token},horse:correct horse battery staple"])
    log_in("operator")
    expect send("operator", "LOGIN correct horse battery staple") == "ERR bad_arguments"
    command(["RUN 1"])
  })
}

fn everything() -> List<Text> { every_query.map(query => send("reader", query)) }

test "no command does anything without a login, and each one does with it" {
  with_meter("06:40:00", () => {
    for request in every_command {
      before = everything()
      expect send("stranger", request) == "ERR login_required"
      expect everything() == before
      expect send("operator", request).starts_with("OK ")
      expect everything() != before
    }
  })
}

test "what a stranger is told doesn't depend on the token, and the token isn't logged or saved" {
  with_meter("06:40:00", () => {
    for round, secret in ["0123456789abcdef", "fedcba9876543210fedcba"] {
      began = checkpoint()
      start(more: ["TOKENS=utility:{secret}"])
      expect send("owner-{round}", "LOGIN {secret}") == "OK 0"
      for request in ["DRIFT 0", "DISCONNECT", "RECONNECT"] {
        expect send("owner-{round}", request) == "OK 0"
      }

      expect send("stranger-{round}", "EVENTS 1 10").ends_with(" kind=reconnect by=utility")
      expect send("stranger-{round}", "DISCONNECT") == "ERR login_required"
      expect send("stranger-{round}", "LOGIN") == "ERR bad_arguments"
      for guess in ["utility", "0123456789abcde", "0123456789abcdef0"] {
        expect send("{guess}-{round}", "LOGIN {guess}") == "ERR bad_token"
      }

      expect began.places_reached(secret) == [] and count_writes_containing(secret) == 0
    }
  })
}
