// Carries out a command on a draft of the State. The draft is discarded if the command is refused,
// so a command doesn't have to undo its earlier edits.
import ./client { Client }
import ./protocol { Command }
import ./refusal { Refusal }
import ./state { State }

pub fn run(edit state: State, client: Client, command: Command) {
  if not may_send(client, command) { fail Refusal.denied }
  match command {
    :open(name, terms) => state.open_pour(name, terms)
    :finish(name) => state.edit_pour(name, pour => pour.finish())
    :set_clock(time) => {
      if time < state.now { fail Refusal.stale }
      state.advance(time)
    }
  }
}

fn may_send(client: Client, command: Command) -> Bool {
  match command {
    :open(_, _) | :finish(_) | :set_clock(_) => client.role is :site
  }
}
