// Carries out a command on a draft of the State. The draft is discarded if the command is refused,
// so a command doesn't have to undo its earlier edits.
import ./protocol { Command }
import ./state { State }

pub fn run(edit state: State, command: Command) {
  match command {
    :open(name, terms) => state.open_pour(name, terms)
    :finish(name) => state.edit_pour(name, pour => pour.finish())
  }
}
