// Handles one connection. A command gets its reply only once it's safely on disk, and a client sees
// only what's on disk.
import error
import net
import tasks
import server/auth_throttle
import server/config
import server/listener
import server/saved_state
import ./changes
import ./clearance { is_safe_text, says_discharge }
import ./client { Client }
import ./feed { Feed }
import ./news
import ./protocol { Command }
import ./refusal { Refusal }
import ./site_clock
import ./state { State, database }

const max_line_size = 512

pub const options: listener.Options = listener.Options {
  request_read_timeout: 30s,
  shutdown_timeout: 4s,
  files_per_connection: 0,
}

pub fn handle_connection(
  edit connection: listener.Connection,
  tokens: config.Tokens,
  clock: site_clock.Kind,
) {
  // A clearance has no way out but send_news.
  claim never uses network.io except [
    send_news,
    send_refusal,
    listener.Connection.read_line,
    listener.Connection.read_line_or,
    auth_throttle.verify_token_text,
  ]

  client = sign_in(edit connection, tokens) else return send_refusal(edit connection, :token)
  connection.idle_timeout = forever  // A client may only listen. TCP keepalive drops a dead one.
  var feed = Feed(client)
  var reply: Text = "OK {client.name} clock={clock.name} time={site_clock.now(clock)}\n"
  loop {
    // A reply is never a clearance, so only the feed's lines can be.
    invariant not says_discharge(reply)

    edition = news.edition()
    send_news(edit connection, edit feed, clock, reply)
    connection.mark_idle()  // A shutdown doesn't wait for a connection that is between requests.
    reply = ""
    line = connection.read_line_or(max_line_size, news.key, () => news.edition() != edition)
      else continue

    reply = respond(edit connection, edit feed, clock, client, line) catch Refusal(reason) {
      // The client may be speaking another protocol, so its later lines mustn't run as commands.
      if reason is :unknown { return send_refusal(edit connection, :unknown) }
      "ERR {reason.name}\n"
    }
  }
}

// The news goes first, so a client that has its reply has also seen what its command did.
fn send_news(
  edit connection: listener.Connection,
  edit feed: Feed,
  clock: site_clock.Kind,
  reply: Str,
) {
  proved require not says_discharge(reply)

  // Each clearance is safe by the saved state and the time, as they were read for this very send.
  claim listener.Connection.send.calls.size <= 1
  claim before listener.Connection.send(_, text) {
    any saved_state.Database<State>.state(_) returned saved {
      last site_clock.now(clock) returned now and is_safe_text(text, saved, now)
    }
  }

  // The feed takes its lines as sent, so none may be left out.
  claim if succeeds {
    last Feed.catch_up returned lines
      and (lines.is_empty()
        or any listener.Connection.send(_, text) returned _ { text.starts_with(lines) })
  }

  saved = database.state()
  now = site_clock.now(clock)
  lines = feed.catch_up(saved, now)
  proof clearance.safe_texts_join(lines, reply, saved, now)
  output = lines + reply
  if output.is_empty() { return }
  connection.send(output)
  connection.flush()  // Otherwise it would wait for the commands that have already arrived.
}

fn send_refusal(edit connection: listener.Connection, reason: Refusal) {
  claim before listener.Connection.send(_, text) { not says_discharge(text) }

  connection.send("ERR {reason.name}\n")
}

fn sign_in(edit connection: listener.Connection, tokens: config.Tokens) -> Client? {
  connection.mark_idle()
  token = try protocol.parse_hello(connection.read_line(max_line_size))
  match auth_throttle.verify_token_text(connection.socket, token, tokens) {
    :valid(name) => Client.named(name) else panic("main has checked every name")
    :invalid | :try_later => none
  }
}

// A SHOW is answered through the feed, so that an older line can never follow a newer one.
fn respond(
  edit connection: listener.Connection,
  edit feed: Feed,
  clock: site_clock.Kind,
  client: Client,
  line: [u8],
) -> Text {
  match protocol.parse(line) {
    :time => return "OK time={site_clock.now(clock)}\n"
    :show_pour(name) => {
      if not database.state().has_pour(name) { fail Refusal.missing }
      feed.ask_about(:pour(name))
    }
    :show_load(id) => {
      if not database.state().has_load(id) { fail Refusal.missing }
      feed.ask_about(:load(id))
    }
    :command(command) => {
      (ending, outcome) = tasks.race(
        () => push_until_canceled(edit connection, edit feed, clock),
        () => save(clock, client, command),
      )
      if ending is some(reason) { fail reason }
      match outcome {
        :saved => {}
        :refused(reason) => fail reason
        :down => return "ERR down\n"
      }
    }
  }

  "OK\n"
}

type Outcome = saved | refused(Refusal) | down

fn save(clock: site_clock.Kind, client: Client, command: Command) -> Outcome {
  changes.submit(clock, client, command) catch e {
    match e {
      Refusal(reason) => return :refused(reason)
      error.Error(failure) => {
        Log.line("can't save a change: {failure}")
        return :down
      }
    }
  }

  :saved
}

// Keeps a client up to date while its command is being saved, so that a slow disk can't delay a
// warning. If the connection ends meanwhile, this returns why.
fn push_until_canceled(
  edit connection: listener.Connection,
  edit feed: Feed,
  clock: site_clock.Kind,
) -> listener.EndReason? {
  while tasks.sleep(1s) is :woke {
    // The save may end during a send, which mustn't be cut off partway through a line.
    tasks.uncanceled(
      options.write_timeout,
      () => send_news(edit connection, edit feed, clock, ""),
    ) catch reason {
      _ = tasks.sleep(forever)  // To return now would cancel the save, which may be of a STOP.
      return reason
    }
  }

  none
}

pub fn send_goodbye(socket: net.Conn, reason: listener.EndReason) {
  claim before Net.write(_, text) { not says_discharge(text) }

  match reason {
    :full => _ = Net.write(socket, "BYE full\n")
    :too_long => _ = Net.write(socket, "BYE too_long\n")
    :draining | :idle | :stopped(_) | :closed | :aborted => {}
  }
}
