// TOKENS=name:token,… dispatcher --listen HOST:PORT [--data DIR] [--clock real|test]
//
// Sequences concrete trucks at pumps. README.md describes the protocol.
import cli
import cores
import net
import system
import tasks
import server/config
import server/listener
import server/saved_state
import ./changes
import ./client { Client }
import ./news
import ./site_clock
import ./state { database }
import ./talk
import ./wind_down

data Options {
  listen: net.Address,             // where trucks, pumps and the site connect
  data: cli.File?,                 // the folder that holds the pours and loads (data by default)
  clock: site_clock.Kind = :real,  // a test clock moves only when the site sends CLOCK
}

Options is cli.Cli { clock as "--clock" }

fn read_tokens() -> config.Tokens {
  tokens = config.tokens_from_env("TOKENS")
  if tokens.names().any(name => Client.named(name) is none) {
    fail config.exit_error(2, "each name in TOKENS has to be like site-kim, pump-a or truck-12")
  }

  tokens
}

fn check_date() {
  seconds = site_clock.setback_during_pour(database.state(), Clock.now()) else return
  fail config.exit_error(
    1,
    "the date is {seconds} seconds earlier than at the last save of an open pour. See README.md",
  )
}

fn serve(address: net.Address, tokens: config.Tokens, clock: site_clock.Kind) {
  // Nothing that serves a client can wait for the disk, or for the store's lock.
  claim never uses files
  claim never uses saved_state.Store

  has_listened = listener.serve(
    address.host,
    address.port,
    talk.options,
    port => Console.line("listening on {address.line_with_port(port)}"),
    connection => talk.handle_connection(edit connection, tokens, clock),
    talk.send_goodbye,
    background: news.announce_each_second,
  )
  if not has_listened { tasks.quit(1) }
}

// The store has a thread to itself, since a stalled disk blocks the thread that calls it.
locked port DiskThread = cores.Crew<()>

fn run_store(clock: site_clock.Kind) {
  database.upkeep()
      .run(() => tasks.cancel_when(wind_down.wait_for_end, () => changes.save_all(clock))) catch e {
    Log.line("{e}")
    tasks.quit(e.exit_code())
  }
}

// The exit code is 2 for a bad setting, 3 if the data is in use, 4 if it's damaged, and 1 for any
// other failure.
fn main() {
  system.private_file_modes()  // so that this machine's other users can't read what it saves
  options = cli.read<Options>("dispatcher")
  tokens = read_tokens()
  folder: Path = options.data?.path() else "data"
  with saved_state.Store = database.open_in(folder) {
    if options.clock is :real { check_date() }
    with news.News = news.new(database.state()), DiskThread = cores.Crew<()>.new(1) {
      cores.with_threads(
        DiskThread,
        () => {
          if not DiskThread.start(()) { fail config.exit_error(1, "can't start a thread") }
          serve(options.listen, tokens, options.clock)
          wind_down.begin()
        },
        _ => run_store(options.clock),
      )
    }
  }
}
