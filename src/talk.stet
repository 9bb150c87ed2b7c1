// Handles one connection: it reads each line, carries out the request and sends the reply. A
// command gets its reply only once it's safely on disk, and a query sees only what's on disk.
import error
import net
import server/auth_throttle
import server/config { Tokens }
import server/listener
import server/rules
import server/saved_state
import ./commands
import ./pace { Pacer }
import ./protocol
import ./queries
import ./rejection { Rejection }
import ./state { database }

const max_line_size = 1_024

pub const options: listener.Options = listener.Options {
  idle_timeout: 20m,  // A collector that asks once in each interval keeps its connection.
  request_read_timeout: 30s,
  shutdown_timeout: 4s,
  files_per_connection: 0,
  // This is enough for a full page of records, unless they're events with very long names.
  memory_per_connection: 512 << 10,
}

// Tokens are fixed until the server restarts, so a login lasts as long as its connection.
type Session {
  name: Text? = none,  // the name of the token in the latest login
}

spec fn has_sent_valid_token() -> Bool { auth_throttle.verify_token_text returned :valid(_) }

pub fn handle_connection(edit connection: listener.Connection, tokens: Tokens, pacer: Pacer) {
  // **Logins.** A connection changes nothing until a token that it sent has been accepted.
  claim before saved_state.Database.change(_, _, _) { has_sent_valid_token() }

  // **Room.** While it waits for a request, a connection can lose its place to a new caller just if
  // it hasn't logged in.
  claim before listener.Connection.read_line(waiting, _) {
    waiting.evict_when_full == if has_sent_valid_token() { :never } else { :any_idle }
  }

  var session = Session {}
  loop {
    // Only an accepted token sets the name that commands need.
    invariant (session.name is not none) == has_sent_valid_token()

    connection.evict_when_full = if session.name is none { :any_idle } else { :never }
    connection.mark_idle()  // A shutdown doesn't wait for a connection that is between requests.
    line = connection.read_line(max_line_size)
    records = session.respond(line, connection.socket, tokens, pacer) catch e {
      reason = match e {
        Rejection(rejection) => rejection
        error.Error(failure) => {
          Log.line("can't save a command: {failure}")
          if failure.had_no_effect() { Rejection.not_saved } else { Rejection.maybe_saved }
        }
      }

      connection.send(reason.reply())
      if reason.ends_connection() { return }
      continue
    }

    connection.send(success(records))
  }
}

// The listener calls this when a connection ends in any other way.
pub fn send_goodbye(socket: net.Conn, reason: listener.EndReason) {
  // A caller that's turned away is told so, and is sent nothing that it could take for an answer.
  claim if reason is :full {
    Net.write(_, "ERR busy\n") called and Net.write.calls.size == 1
  }

  match reason {
    :full => _ = Net.write(socket, Rejection.busy.reply())
    :too_long => _ = Net.write(socket, Rejection.too_long.reply())
    :draining | :idle | :stopped(_) | :closed | :aborted => {}
  }
}

fn Session.respond(
  edit self,
  line: [u8],
  socket: net.Conn,
  tokens: Tokens,
  pacer: Pacer,
) -> List<Text> {
  match protocol.parse(line) {
    :login(token) => {
      match auth_throttle.verify_token_text(socket, token, tokens) {
        :valid(name) => @name = name
        :invalid => fail Rejection.bad_token
        :try_later => fail Rejection.busy
      }

      []
    }
    :query(query) => queries.run(database.state(), query)
    :command(command) => {
      name = @name else fail Rejection.login_required

      // Time that has already passed comes before the command. It needs a change of its own, since
      // the rules refuse one that both counts time and closes a period, or moves the switch other
      // than by its timer.
      pacer.bring_up_to_date()
      outcome =
        database.change(rules.no_caller(), (state, _) => commands.run(edit state, command, name))
      outcome.records()
    }
  }
}

fn success(records: [Text]) -> Text {
  var reply = "OK {records.size}\n"
  for record in records { reply.add("{record}\n") }
  reply
}
