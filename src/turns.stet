// Shares out the saving of commands. Only so many are saved at once, so the clients take turns, and
// one with many commands waiting can't hold up another's.
import ./client { Client }
import ./inbox { InboxId }

// The inboxes whose first line is a command that may now be saved.
pub type Turns {
  due: Map<Client, Deque<InboxId>> = Map(),
  order: Deque<Client> = Deque(),  // The clients that have any due, from the next to be served.
}

pub fn Turns.new() -> Turns { Turns {} }

pub fn Turns.add(edit self, id: InboxId) {
  edit due = @due.get_or_insert(id.client, Deque())
  if due.is_empty() { @order.push_back(id.client) }
  due.push_back(id)
}

pub fn Turns.take_next(edit self) -> InboxId? {
  client = try @order.pop_front()
  edit due = @due.get_or_insert(client, Deque())
  id = due.pop_front() else panic("a client only has a turn while it has a command due")
  if not due.is_empty() { @order.push_back(client) }
  id
}
