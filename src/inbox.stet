// What each connection has sent that's still to be carried out. An inbox outlives its connection,
// so a client that hangs up takes nothing back.
import tasks
import server/listener
import ./client { Client }
import ./connection_limit { OpenConnection }
import ./protocol { Command, Request }
import ./refusal { Refusal }
import ./turns { Turns }
import ./units { Name, Time }

// An open connection is read this many lines ahead, and the rest wait in its socket.
const max_read_ahead = 1_000

// For all of a client's connections, including those that have ended.
const max_client_lines = 20_000

const command_due = tasks.Notify.new()
const inbox_changed = tasks.Notify.new()
const inbox_removed = tasks.Notify.new()

pub type Outcome = saved | refused(Refusal) | down

// A command's outcome takes its place, until the connection has taken that for its reply.
pub type Entry = request(Request) | outcome(Outcome) | end(listener.EndReason)

// `arrived` is never later than when the line reached the server.
data Line { entry: Entry, arrived: Time }

pub data InboxId { client: Client, number: Int }

// Is woken whenever one of the client's inboxes changes.
pub fn InboxId.key(self) -> tasks.Notify { inbox_changed.derive_from_text(@client.name) }

type Stage =
  | open
  | closing    // Nothing more will be answered, but what has arrived is still being read.
  | abandoned  // The connection has gone, and its commands are carried out with no replies.

type Inbox { lines: Deque<Line> = Deque(), stage: Stage = :open, is_saving: Bool = false }

pub locked port Inboxes = Rack {
  open,
  has_room,
  add,
  is_empty,
  is_closing,
  can_advance,
  advance,
  close,
  abandon,
  take_job,
  finish,
  oldest_line_from,
  oldest_site_stop,
  has_none_left,
}

default Inboxes = Rack {}

// Every client's inboxes, by their numbers.
type Rack { clients: Map<Client, Map<Int, Inbox>> = Map(), opened: Int = 0, turns: Turns = Turns() }

fn Rack.inboxes(self, client: Client) -> edit Map<Int, Inbox> {
  @clients.get(client) else panic("a client's row is never removed")
}

fn Rack.inbox(self, id: InboxId) -> edit Inbox {
  @inboxes(id.client).get(id.number) else panic("an inbox is kept while it's in use")
}

// ## For a connection

// However its connection ends, even in a panic, this is dropped.
pub unique type Lease { pub readonly id: InboxId } cleanup Inboxes.abandon(id)

pub fn open(client: Client) -> Lease { Lease { id: Inboxes.open(client) } }

fn Rack.open(edit self, client: Client) -> InboxId {
  edit inboxes = @clients.get_or_insert(client, Map())
  if connection_limit.to_replace(open_connections(inboxes)) is some(number) {
    @close(InboxId { client, number })
  }

  @opened += 1
  @inboxes(client).put(@opened, Inbox {})
  InboxId { client, number: @opened }
}

fn open_connections(inboxes: Map<Int, Inbox>) -> List<OpenConnection> {
  inboxes.filter_map((number, inbox) => if inbox.stage is :open {
    OpenConnection { number, has_hung_up: inbox.lines.last()?.entry is some(:end(_)) }
  } else {
    none
  })
}

fn Rack.has_room(self, id: InboxId) -> Bool {
  inbox = @inbox(id)
  var waiting = 0
  for _, each_inbox in @inboxes(id.client) { waiting += each_inbox.lines.size }
  waiting < max_client_lines and (inbox.lines.size < max_read_ahead or inbox.stage is :closing)
}

fn Rack.add(edit self, id: InboxId, take entry: Entry, arrived: Time) {
  @inbox(id).lines.push_back(Line { entry, arrived })
  id.key().wake_all()
}

fn Rack.is_empty(self, id: InboxId) -> Bool { @inbox(id).lines.is_empty() }
fn Rack.is_closing(self, id: InboxId) -> Bool { @inbox(id).stage is :closing }
fn Rack.can_advance(self, id: InboxId) -> Bool { not @is_empty(id) and not @inbox(id).is_saving }

pub type Progress =
  | answer(Entry)  // This has been taken out of the inbox, for the connection to answer.
  | saving         // The first line is a command, whose outcome will take its place.
  | empty

// Deals with the inbox's first line. A command is only handed over for saving here, so that it
// doesn't run until the request before it has been answered.
fn Rack.advance(edit self, id: InboxId) -> Progress {
  edit inbox = @inbox(id)
  if inbox.is_saving { return :saving }
  if inbox.lines.first()?.entry is some(:request(:command(_))) {
    @begin_saving(id)
    return :saving
  }

  line = inbox.lines.pop_front() else return :empty
  id.key().wake_all()
  :answer(line.entry)
}

fn Rack.close(edit self, id: InboxId) {
  @inbox(id).stage = :closing
  id.key().wake_all()
}

fn Rack.abandon(edit self, id: InboxId) {
  // A cleanup may run twice.
  edit inbox = @inboxes(id.client).get(id.number) else return
  inbox.stage = :abandoned
  inbox.lines.retain(line => line.entry is :request(:command(_)))
  if not inbox.is_saving { @carry_on_alone(id) }
  id.key().wake_all()
}

// ## For the task that saves commands

pub data Job { inbox: InboxId, command: Command, arrived: Time }

pub fn wait_for_job() -> tasks.Next<Job> { command_due.wait_for_item(() => Inboxes.take_job()) }

fn Rack.begin_saving(edit self, id: InboxId) {
  @inbox(id).is_saving = true
  @turns.add(id)
  command_due.wake_all()
}

fn Rack.take_job(edit self) -> Job? {
  id = try @turns.take_next()
  line = @inbox(id).lines[0]
  :request(:command(command)) = line.entry else panic("only a command is ever due")
  Job { inbox: id, command, arrived: line.arrived }
}

fn Rack.finish(edit self, job: Job, outcome: Outcome) {
  id = job.inbox
  edit inbox = @inbox(id)
  inbox.is_saving = false
  inbox.lines.pop_front()
  if inbox.stage is :abandoned {
    @carry_on_alone(id)
  } else {
    inbox.lines.push_front(Line { entry: :outcome(outcome), arrived: job.arrived })
  }

  id.key().wake_all()
}

fn Rack.carry_on_alone(edit self, id: InboxId) {
  if not @is_empty(id) { return @begin_saving(id) }
  _ = @inboxes(id.client).swap_remove(id.number)
  inbox_removed.wake_all()
}

// An inbox is removed once its connection has ended and its commands have been carried out.
pub fn wait_until_none_left(time_limit: Duration) {
  _ = inbox_removed.wait_until(time_limit, () => Inboxes.has_none_left())
}

fn Rack.has_none_left(self) -> Bool { @clients.all((_, inboxes) => inboxes.is_empty()) }

// ## For dating signs of life
// An inbox's lines are in the order of their arrival.

fn Rack.oldest_line_from(self, client: Client) -> Time? {
  var oldest: Time? = none
  for _, inbox in @inboxes(client) {
    if inbox.lines.first() is some(line) { oldest = min(line.arrived, oldest else line.arrived) }
  }

  oldest
}

// Looks only at the lines that arrived before that time.
fn Rack.oldest_site_stop(self, pour: Name, before: Time) -> Time? {
  var oldest: Time? = none
  for client, inboxes in @clients {
    if client.role is not :site { continue }
    for _, inbox in inboxes {
      for line in inbox.lines {
        if line.arrived >= (oldest else before) { break }
        if line.entry is :request(:command(:stop(named))) and named == pour {
          oldest = line.arrived
        }
      }
    }
  }

  oldest
}
