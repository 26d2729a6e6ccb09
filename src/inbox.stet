// What each connection has sent that's still to be carried out. An inbox outlives its connection,
// so a client that hangs up takes nothing back.
import tasks
import server/listener
import ./client { Client }
import ./protocol { Command, Request }
import ./refusal { Refusal }
import ./units { Name, Time }

const max_connections = 16  // For each client.

// An open connection is read this many lines ahead, and the rest wait in its socket.
const max_read_ahead = 1_000

// For all of a client's connections, including those that have ended.
const max_client_lines = 20_000

const command_due = tasks.Notify.new()
const inbox_changed = tasks.Notify.new()
const all_done = tasks.Notify.new()

pub type Outcome = saved | refused(Refusal) | down

// A command's outcome takes its place, until the connection has taken that for its reply.
pub type Entry = request(Request) | outcome(Outcome) | end(listener.EndReason)

// `arrived` is never later than when the line reached the server.
data Line { entry: Entry, arrived: Time }

pub data InboxId { client: Client, number: Int }

// Is woken whenever one of the client's inboxes changes.
pub fn InboxId.key(self) -> tasks.Notify { inbox_changed.derive_from_text(@client.name) }

type Stage =
  | open
  | closing    // Nothing more will be answered, but what has arrived is still being read.
  | abandoned  // The connection has gone, and its commands are carried out with no replies.

type Inbox { lines: Deque<Line> = Deque(), stage: Stage = :open, is_saving: Bool = false }

pub locked port Inboxes = Rack {
  open,
  has_room,
  add,
  is_empty,
  is_closing,
  has_next,
  next,
  close,
  abandon,
  next_command,
  finish,
  oldest_line_from,
  oldest_site_stop,
  shut,
  has_shut,
  is_all_done,
}

default Inboxes = Rack {}

type Rack {
  clients: Map<Client, Map<Int, Inbox>> = Map(),
  // The inboxes whose first line is a command that may now be saved. Their clients take turns,
  // since only so many commands are saved at once.
  due: Map<Client, Deque<InboxId>> = Map(),
  turns: Deque<Client> = Deque(),
  opened: Int = 0,
  is_shut: Bool = false,
}

fn Rack.inboxes(self, client: Client) -> edit Map<Int, Inbox> {
  @clients.get(client) else panic("a client's row is never removed")
}

fn Rack.inbox(self, id: InboxId) -> edit Inbox {
  @inboxes(id.client).get(id.number) else panic("an inbox is kept while it's in use")
}

// ## For a connection

// However its connection ends, even in a panic, this is dropped.
pub unique type Lease { pub readonly id: InboxId } cleanup Inboxes.abandon(id)

pub fn open(client: Client) -> Lease { Lease { id: Inboxes.open(client) } }

fn Rack.open(edit self, client: Client) -> InboxId {
  edit inboxes = @clients.get_or_insert(client, Map())
  if to_replace(inboxes) is some(number) { @close(InboxId { client, number }) }

  @opened += 1
  @inboxes(client).put(@opened, Inbox {})
  InboxId { client, number: @opened }
}

// Returns the earliest connection, if the client has no room for another. One that has hung up and
// is only owed replies goes first, since its client no longer counts it.
fn to_replace(inboxes: Map<Int, Inbox>) -> Int? {
  open_ones = inboxes.filter_map((number, inbox) => if inbox.stage is :open {
    (inbox.lines.last()?.entry is not some(:end(_)), number)
  } else {
    none
  })

  if open_ones.size < max_connections { return none }
  open_ones.min()?.1
}

fn Rack.has_room(self, id: InboxId) -> Bool {
  inbox = @inbox(id)
  var waiting = 0
  for _, each_inbox in @inboxes(id.client) { waiting += each_inbox.lines.size }
  waiting < max_client_lines and (inbox.lines.size < max_read_ahead or inbox.stage is :closing)
}

fn Rack.add(edit self, id: InboxId, take entry: Entry, arrived: Time) {
  @inbox(id).lines.push_back(Line { entry, arrived })
  id.key().wake_all()
}

fn Rack.is_empty(self, id: InboxId) -> Bool { @inbox(id).lines.is_empty() }
fn Rack.is_closing(self, id: InboxId) -> Bool { @inbox(id).stage is :closing }
fn Rack.has_next(self, id: InboxId) -> Bool { not @is_empty(id) and not @inbox(id).is_saving }

// Takes the next entry to answer. If that's a command, this has it saved instead, so no command
// runs until the request before it has been answered.
fn Rack.next(edit self, id: InboxId) -> Entry? {
  if not @has_next(id) { return none }
  if @inbox(id).lines[0].entry is :request(:command(_)) {
    @begin_saving(id)
    return none
  }

  id.key().wake_all()
  @inbox(id).lines.pop_front()?.entry
}

fn Rack.close(edit self, id: InboxId) {
  @inbox(id).stage = :closing
  id.key().wake_all()
}

fn Rack.abandon(edit self, id: InboxId) {
  // A cleanup may run twice.
  edit inbox = @inboxes(id.client).get(id.number) else return
  inbox.stage = :abandoned
  inbox.lines.retain(line => line.entry is :request(:command(_)))
  if not inbox.is_saving { @carry_on_alone(id) }
  id.key().wake_all()
}

// ## For the task that saves commands

pub data Job { inbox: InboxId, command: Command, arrived: Time }

pub fn wait_for_job() -> tasks.Next<Job> { command_due.wait_for_item(() => Inboxes.next_command()) }

fn Rack.begin_saving(edit self, id: InboxId) {
  @inbox(id).is_saving = true
  edit due = @due.get_or_insert(id.client, Deque())
  if due.is_empty() { @turns.push_back(id.client) }
  due.push_back(id)
  command_due.wake_all()
}

fn Rack.next_command(edit self) -> Job? {
  client = try @turns.pop_front()
  edit due = @due.get_or_insert(client, Deque())
  id = due.pop_front() else panic("a client only has a turn while it has a command due")
  if not due.is_empty() { @turns.push_back(client) }

  line = @inbox(id).lines[0]
  :request(:command(command)) = line.entry else panic("only a command is ever due")
  Job { inbox: id, command, arrived: line.arrived }
}

fn Rack.finish(edit self, job: Job, outcome: Outcome) {
  id = job.inbox
  edit inbox = @inbox(id)
  inbox.is_saving = false
  inbox.lines.pop_front()
  if inbox.stage is :abandoned {
    @carry_on_alone(id)
  } else {
    inbox.lines.push_front(Line { entry: :outcome(outcome), arrived: job.arrived })
  }

  id.key().wake_all()
}

fn Rack.carry_on_alone(edit self, id: InboxId) {
  if not @is_empty(id) { return @begin_saving(id) }
  _ = @inboxes(id.client).swap_remove(id.number)
  all_done.wake_all()
}

// ## For dating signs of life
// An inbox's lines are in the order of their arrival.

fn Rack.oldest_line_from(self, client: Client) -> Time? {
  var oldest: Time? = none
  for _, inbox in @inboxes(client) {
    if inbox.lines.first() is some(line) { oldest = min(line.arrived, oldest else line.arrived) }
  }

  oldest
}

// Looks only at the lines that arrived before that time.
fn Rack.oldest_site_stop(self, pour: Name, before: Time) -> Time? {
  var oldest: Time? = none
  for client, inboxes in @clients {
    if client.role is not :site { continue }
    for _, inbox in inboxes {
      for line in inbox.lines {
        if line.arrived >= (oldest else before) { break }
        if line.entry is :request(:command(:stop(named))) and named == pour {
          oldest = line.arrived
        }
      }
    }
  }

  oldest
}

// ## For a shutdown

// There will be no more connections.
fn Rack.shut(edit self) {
  @is_shut = true
  all_done.wake_all()
}

// Waits until the inboxes are shut, and then for a while for the commands that were left behind.
pub fn wait_for_shutdown() {
  _ = all_done.wait_until(forever, () => Inboxes.has_shut())
  _ = all_done.wait_until(3s, () => Inboxes.is_all_done())
}

fn Rack.has_shut(self) -> Bool { @is_shut }
fn Rack.is_all_done(self) -> Bool { @clients.all((_, inboxes) => inboxes.is_empty()) }
