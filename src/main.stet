// meter --listen HOST:PORT [--data DIR] [--start TIME] [--seed N]
//
// Plays an interval electricity meter. README.md describes its protocol. TOKENS holds the
// tokens that may send commands, as name:token pairs with commas between them.

import cli
import net
import settings
import system
import tasks
import server/config
import server/listener
import server/rules
import server/saved_state
import ./clock
import ./state { database }
import ./talk

data Options is cli.Cli {
  listen: net.Address,  // where callers connect
  data: cli.File?,      // the folder that holds the meter's memory (data by default)
  start: Moment?,       // when a new meter's life begins (now by default)
  seed: Int = 1,        // which household a new meter gets
}

// The exit code is 2 for a bad setting, 3 if the data is in use, 4 if it's damaged, and 1 for any
// other failure.
fn main() {
  system.private_file_modes()  // so that this machine's other users can't read what it saves
  options = cli.read<Options>("meter")
  tokens = if settings.has("TOKENS") {
    config.tokens_from_env("TOKENS")
  } else {
    config.empty_tokens()
  }

  folder: Path = options.data?.path() else "data"
  start = starting_time(options.start else Clock.now())
    else fail cli.invalid("meter", "--start has to be in the years 1970 to 2999")

  with saved_state.Store = database.open_in(folder) {
    database.change(rules.no_caller(), (state, _) => if not state.is_installed {
      state.install(start, options.seed)
    })

    database.upkeep().run(() => serve(options.listen, tokens))
  }
}

fn starting_time(moment: Moment) -> clock.Time? { clock.settable(try clock.of_moment(moment)) }

fn serve(address: net.Address, tokens: config.Tokens) {
  has_listened = listener.serve(
    address.host,
    address.port,
    talk.options,
    port => Console.line("listening on {address.line_with_port(port)}"),
    connection => talk.handle_connection(edit connection, tokens),
    talk.send_goodbye,
  )
  if not has_listened { tasks.quit(1) }
}
