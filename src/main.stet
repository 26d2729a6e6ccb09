// TOKENS=name:token,… dispatcher --listen HOST:PORT [--data DIR] [--clock real|test]
//
// Sequences concrete trucks at pumps. README.md describes the protocol.
import cli
import net
import system
import tasks
import server/config
import server/listener
import server/saved_state
import ./changes
import ./client { Client }
import ./inbox
import ./site_clock
import ./state { database }
import ./talk

data Options {
  listen: net.Address,             // where trucks, pumps and the site connect
  data: cli.File?,                 // the folder that holds the pours and loads (data by default)
  clock: site_clock.Kind = :real,  // a test clock moves only when the site sends CLOCK
}

Options is cli.Cli { clock as "--clock" }

fn read_tokens() -> config.Tokens {
  tokens = config.tokens_from_env("TOKENS")
  if tokens.names().any(name => Client.named(name) is none) {
    fail config.exit_error(2, "each name in TOKENS has to be like site-kim, pump-a or truck-12")
  }

  tokens
}

fn check_date() {
  seconds = site_clock.setback_during_pour(database.state(), Clock.now()) else return
  fail config.exit_error(
    1,
    "the date is {seconds} seconds earlier than at the last save of an open pour. See README.md",
  )
}

fn serve(address: net.Address, tokens: config.Tokens, clock: site_clock.Kind) {
  // Nothing that serves a client can wait for the disk, or for the store's lock.
  claim never uses files
  claim never uses saved_state.Store

  has_listened = listener.serve(
    address.host,
    address.port,
    talk.options,
    port => Console.line("listening on {address.line_with_port(port)}"),
    connection => talk.handle_connection(edit connection, tokens, clock),
    talk.send_goodbye,
    background: () => changes.keep_time(clock),
  )
  if not has_listened { tasks.quit(1) }
  inbox.wait_until_all_done(3s)  // Connections that have gone may have left commands behind.
}

// The exit code is 2 for a bad setting, 3 if the data is in use, 4 if it's damaged, and 1 for any
// other failure.
fn main() {
  system.private_file_modes()  // so that this machine's other users can't read what it saves
  options = cli.read<Options>("dispatcher")
  tokens = read_tokens()
  folder: Path = options.data?.path() else "data"
  with saved_state.Store = database.open_in(folder) {
    if options.clock is :real { check_date() }
    database.upkeep().run(
      () => tasks.cancel_when(
        () => serve(options.listen, tokens, options.clock),
        () => changes.save_commands(options.clock),
      )
    )
  }
}
