// playoffs --listen HOST:PORT [--data DIR] [--search-time DURATION]
//
// Works out which of a league's teams have clinched a playoff spot, and which are eliminated.
// README.md describes the protocol. TOKENS lists the league's officials, as name:token pairs.
import cli
import net
import system
import tasks
import server/config
import server/listener
import server/rules
import server/saved_state
import ./places { Places, Pool }
import ./searchers
import ./state { database }
import ./talk

data Options is cli.Cli {
  listen: net.Address,         // where clients connect
  data: cli.File?,             // the folder that holds the league (data by default)
  search_time: Duration = 5s,  // the processor time that a search gets before it answers undecided
}

fn serve(options: Options, listening: listener.Options, tokens: config.Tokens) {
  address = options.listen
  has_listened = listener.serve(
    address.host,
    address.port,
    listening,
    port => Console.line("listening on {address.line_with_port(port)}"),
    connection => talk.handle_connection(edit connection, tokens),
    talk.send_goodbye,
    background: () => searchers.run(options.search_time),
  )
  if not has_listened { tasks.quit(1) }
}

fn run(listening: listener.Options) {
  system.private_file_modes()  // so that this machine's other users can't read what it saves
  options = cli.read<Options>("playoffs")
  tokens = config.tokens_from_env("TOKENS")
  data: Path = options.data?.path() else "data"
  with saved_state.Store = database.open_in(data, saved_state.Options {}) {
    database.change(rules.no_caller(), (state, _) => state.restore_board())
    with Places = Pool(Size(listening.effective_max_connections())) {
      database.upkeep().run(() => serve(options, listening, tokens))
    }
  }
}

fn main() { run(talk.options) }
