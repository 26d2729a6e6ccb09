// Handles one connection. A command gets its reply only once it's safely on disk, and a client sees
// only what's on disk.
import error
import net
import server/auth_throttle
import server/config
import server/listener
import ./changes
import ./client { Client }
import ./feed { Feed }
import ./news
import ./protocol
import ./refusal { Refusal }
import ./site_clock
import ./state { database }

const max_line_size = 512

pub const options: listener.Options = listener.Options {
  request_read_timeout: 30s,
  shutdown_timeout: 4s,
  files_per_connection: 0,
}

pub fn handle_connection(
  edit connection: listener.Connection,
  tokens: config.Tokens,
  clock: site_clock.Kind,
) {
  client = sign_in(edit connection, tokens) else return connection.send("ERR token\n")
  connection.idle_timeout = forever  // A client may only listen. TCP keepalive drops a dead one.
  var feed = Feed(client)
  var reply: Text = "OK {client.name} clock={clock.name} time={site_clock.now(clock)}\n"
  loop {
    // The news goes first, so a client that has its reply has also seen what its command did.
    edition = news.edition()
    output = feed.catch_up(database.state(), site_clock.now(clock)) + reply
    if not output.is_empty() { connection.send(output) }

    connection.mark_idle()  // A shutdown doesn't wait for a connection that is between requests.
    reply = ""
    line = connection.read_line_or(max_line_size, news.key, () => news.edition() != edition)
      else continue

    reply = respond(edit feed, clock, client, line) catch e {
      match e {
        // The client may be speaking another protocol, so its later lines mustn't run as commands.
        Refusal(:unknown) => return connection.send("ERR unknown\n")
        Refusal(reason) => "ERR {reason.name}\n"
        error.Error(failure) => {
          Log.line("can't save a change: {failure}")
          "ERR down\n"
        }
      }
    }
  }
}

fn sign_in(edit connection: listener.Connection, tokens: config.Tokens) -> Client? {
  connection.mark_idle()
  token = try protocol.parse_hello(connection.read_line(max_line_size))
  match auth_throttle.verify_token_text(connection.socket, token, tokens) {
    :valid(name) => Client.named(name) else panic("main has checked every name")
    :invalid | :try_later => none
  }
}

// A SHOW is answered through the feed, so that an older line can never follow a newer one.
fn respond(edit feed: Feed, clock: site_clock.Kind, client: Client, line: [u8]) -> Text {
  match protocol.parse(line) {
    :time => return "OK time={site_clock.now(clock)}\n"
    :show_pour(name) => {
      if not database.state().has_pour(name) { fail Refusal.missing }
      feed.ask_about(:pour(name))
    }
    :show_load(id) => {
      if not database.state().has_load(id) { fail Refusal.missing }
      feed.ask_about(:load(id))
    }
    :command(command) => changes.submit(clock, client, command)
  }

  "OK\n"
}

pub fn send_goodbye(socket: net.Conn, reason: listener.EndReason) {
  match reason {
    :full => _ = Net.write(socket, "BYE full\n")
    :too_long => _ = Net.write(socket, "BYE too_long\n")
    :draining | :idle | :stopped(_) | :closed | :aborted => {}
  }
}
