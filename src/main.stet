// meter --listen HOST:PORT [--data DIR] [--speed N] [--start TIME] [--seed N]
//
// Plays an interval electricity meter. README.md describes its protocol. TOKENS holds the
// tokens that may send commands, as name:token pairs with commas between them.

import cli
import net
import settings
import system
import tasks
import server/config
import server/listener
import server/saved_state
import ./clock { Time }
import ./pace { Pacer, Speed }
import ./state { database }
import ./talk

data Options is cli.Cli {
  listen: net.Address,  // where callers connect
  data: cli.File?,      // the folder that holds the meter's memory (data by default)
  speed: Speed = 1,     // how many seconds pass in each real one
  start: Moment?,       // when a new meter's life begins (now by default)
  seed: Int = 1,        // which household a new meter gets
}

// The exit code is 2 for a bad setting, 3 if the data is in use, 4 if it's damaged, and 1 for any
// other failure.
pub fn main() {
  system.private_file_modes()  // so that this machine's other users can't read what it saves
  options = cli.read<Options>("meter")
  tokens = if settings.has("TOKENS") {
    config.tokens_from_env("TOKENS")
  } else {
    config.empty_tokens()
  }

  folder: Path = options.data?.path() else "data"
  start: Time? = if options.start is some(moment) { starting_time(moment) } else { none }
  with saved_state.Store = database.open_in(folder) {
    database.upkeep().run(() => serve(options, start, tokens))
  }
}

fn starting_time(moment: Moment) -> Time {
  if clock.of_moment(moment) is some(at) and clock.settable(at) is not none { return at }
  fail cli.invalid("meter", "--start has to be in the years 1970 to 2999")
}

fn serve(options: Options, start: Time?, tokens: config.Tokens) {
  (address, pacer) = (options.listen, Pacer(options.speed))
  has_listened = listener.serve(
    address.host,
    address.port,
    talk.options,
    // This runs once the port is ours, and before any caller is let in. A start that can't listen
    // has to leave the meter alone.
    port => {
      pacer.start(start, options.seed) catch e {
        Log.line("the meter can't save, so it can't start: {e}")
        tasks.quit(1)
      }

      Console.line("listening on {address.line_with_port(port)}")
    },
    connection => talk.handle_connection(edit connection, tokens, pacer),
    talk.send_goodbye,
    background: () => pacer.keep_running(),
  )
  if not has_listened { tasks.quit(1) }
  pacer.stop()
}
