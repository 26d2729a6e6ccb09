// Handles one connection. A command gets its reply only once it's safely on disk, and a client sees
// only what's on disk.
import net
import tasks
import server/auth_throttle
import server/config
import server/listener
import ./clearance { is_safe_text, says_discharge }
import ./client { Client }
import ./feed { Feed }
import ./inbox { Entry, InboxId, Inboxes }
import ./news
import ./protocol { Request }
import ./refusal { Refusal }
import ./signs_of_life { Arrivals }
import ./site_clock

const max_line_size = 512

pub const options: listener.Options = listener.Options {
  request_read_timeout: 30s,
  shutdown_timeout: 4s,
  files_per_connection: 0,
}

pub fn handle_connection(
  edit connection: listener.Connection,
  tokens: config.Tokens,
  clock: site_clock.Kind,
) {
  // A clearance has no way out but send_news.
  claim never uses network.io except [
    send_news,
    send_refusal,
    dismiss,
    listener.Connection.read_line,
    listener.Connection.read_line_or,
    listener.Connection.fill_buffer,
    Net.peek,
    auth_throttle.verify_token_text,
  ]

  socket = connection.socket
  client = sign_in(edit connection, tokens) else return send_refusal(socket, :token)
  connection.idle_timeout = forever  // A client may only listen. TCP keepalive drops a dead one.
  lease = inbox.open(client)

  // Neither task fails, since that would cancel the other, and so lose lines or their replies.
  (_, ending) = tasks.all(
    () => read_requests(edit connection, clock, lease.id) catch reason {
      Inboxes.add(lease.id, :end(reason), site_clock.now(clock))
    },
    () => answer_until_closed(socket, clock, lease.id),
  )
  match ending {
    :not_a_command => {}
    :replaced => dismiss(socket)
    :ended(reason) => fail reason
  }
}

// Puts each line in the inbox as it arrives. Once that's closing, this only takes those that
// already have.
fn read_requests(edit connection: listener.Connection, clock: site_clock.Kind, id: InboxId) {
  var arrivals = Arrivals(clock)
  loop {
    if not arrivals.is_behind() and not Inboxes.has_room(id) { arrivals.fall_behind() }
    _ = id.key().wait_until(forever, () => Inboxes.has_room(id) or Inboxes.is_closing(id))
    if not Inboxes.has_room(id) { return }
    if arrivals.is_behind() and has_caught_up(connection) { arrivals.catch_up() }

    // A shutdown doesn't wait for a connection that is between requests.
    is_idle = Inboxes.is_empty(id)
    if is_idle { connection.mark_idle() }
    line = connection.read_line_or(
      max_line_size,
      id.key(),
      () => Inboxes.is_closing(id) or Inboxes.is_empty(id) != is_idle,
    ) else {
      if not Inboxes.is_closing(id) { continue }
      if Net.peek(connection.socket) is :quiet { return }
      connection.fill_buffer()
      continue
    }

    arrived = arrivals.earliest_time()
    request = protocol.parse(line) catch reason {
      Inboxes.add(id, :outcome(:refused(reason)), arrived)

      // The client may be speaking another protocol, so its later lines mustn't run as commands.
      if reason is :unknown { return }
      continue
    }

    Inboxes.add(id, :request(request), arrived)
  }
}

fn has_caught_up(connection: listener.Connection) -> Bool {
  not connection.buffered().has('\n') and Net.peek(connection.socket) is :quiet
}

type Ending = not_a_command | replaced | ended(listener.EndReason)

fn answer_until_closed(socket: net.ConnId, clock: site_clock.Kind, id: InboxId) -> Ending {
  // A client that doesn't read can't keep a connection that has been replaced.
  tasks.cancel_when(
    () => answer_requests(socket, clock, id),
    () => {
      _ = id.key().wait_until(forever, () => Inboxes.is_closing(id))
    },
  ) catch reason {
    if Inboxes.is_closing(id) { return :replaced }
    Inboxes.close(id)
    return :ended(reason)
  }

  :not_a_command
}

// Never waits for the disk alone, so a slow one can't delay a warning.
fn answer_requests(socket: net.ConnId, clock: site_clock.Kind, id: InboxId) {
  var feed = Feed(id.client)
  var reply: Text = "OK {id.client.name} clock={clock.name} time={site_clock.now(clock)}\n"
  loop {
    // A reply is never a clearance, so only the feed's lines can be.
    invariant not says_discharge(reply)

    seen = news.announcements()
    send_news(socket, edit feed, clock, reply)
    reply = match wait_for_entry(id, seen) {
      none => ""
      some(:request(request)) => respond(edit feed, clock, request)
      some(:outcome(:saved)) => "OK\n"
      some(:outcome(:down)) => "ERR down\n"
      some(:outcome(:refused(:unknown))) => return send_refusal(socket, :unknown)
      some(:outcome(:refused(reason))) => "ERR {reason.name}\n"
      some(:end(reason)) => fail reason
    }
  }
}

// Returns none if there's an announcement first, beyond the number that have been seen.
fn wait_for_entry(id: InboxId, seen: Int) -> Entry? {
  while tasks.yield_now() {
    if Inboxes.advance(id) is :answer(entry) { return entry }
    if news.announcements() != seen { return none }
    _ = tasks.cancel_on_wake(
      news.key,
      () => id.key()
        .wait_until(forever, () => Inboxes.can_advance(id) or news.announcements() != seen),
    )
  }

  fail listener.EndReason.draining
}

// The news goes first, so a client that has its reply has also seen what its command did.
fn send_news(socket: net.ConnId, edit feed: Feed, clock: site_clock.Kind, reply: Str) {
  proved require not says_discharge(reply)

  // Each clearance is safe by the saved state and the time, as they were read for this very send.
  claim Net.write.calls.size <= 1
  claim before Net.write(_, text) {
    any news.state() returned saved {
      last site_clock.now(clock) returned now and is_safe_text(text, saved, now)
    }
  }

  // The feed takes its lines as sent, so none may be left out.
  claim if succeeds {
    last Feed.catch_up returned lines
      and (lines.is_empty() or any Net.write(_, text) returned :sent { text.starts_with(lines) })
  }

  saved = news.state()
  now = site_clock.now(clock)
  lines = feed.catch_up(saved, now)
  proof clearance.safe_texts_join(lines, reply, saved, now)
  output = lines + reply
  if not output.is_empty() { send(socket, output) }
}

fn send_refusal(socket: net.ConnId, reason: Refusal) {
  claim before Net.write(_, text) { not says_discharge(text) }

  send(socket, "ERR {reason.name}\n")
}

// This goes straight to the socket, since the Connection belongs to the task that reads.
fn send(socket: net.ConnId, text: Str) {
  if tasks.idle_write_timeout(options.write_timeout, () => Net.write(socket, text)) is not :sent {
    fail listener.EndReason.aborted
  }
}

fn sign_in(edit connection: listener.Connection, tokens: config.Tokens) -> Client? {
  connection.mark_idle()
  token = try protocol.parse_hello(connection.read_line(max_line_size))
  match auth_throttle.verify_token_text(connection.socket, token, tokens) {
    :valid(name) => Client.named(name) else panic("main has checked every name")
    :invalid | :try_later => none
  }
}

// A SHOW is answered through the feed, so that an older line can never follow a newer one.
fn respond(edit feed: Feed, clock: site_clock.Kind, request: Request) -> Text {
  match request {
    :time => return "OK time={site_clock.now(clock)}\n"
    :show_pour(name) if news.state().has_pour(name) => feed.ask_about(:pour(name))
    :show_load(id) if news.state().has_load(id) => feed.ask_about(:load(id))
    :show_pour(_) | :show_load(_) => return "ERR missing\n"
    :command(_) => panic("an inbox gives out a command's outcome instead")
  }

  "OK\n"
}

// The listener would keep the connection's slot for as long as its client went on sending.
fn dismiss(socket: net.ConnId) {
  claim before Net.write_some(_, text) { not says_discharge(text) }

  _ = Net.write_some(socket, "BYE replaced\n")
  Net.close(socket)
}

pub fn send_goodbye(socket: net.Conn, reason: listener.EndReason) {
  claim before Net.write(_, text) { not says_discharge(text) }

  match reason {
    :full => _ = Net.write(socket, "BYE full\n")
    :too_long => _ = Net.write(socket, "BYE too_long\n")
    :draining | :idle | :stopped(_) | :closed | :aborted => {}
  }
}
