// The stored data, and the rules that every change to it has to follow.
import server/saved_state
import server/store
import ./pour { Pour, Terms }
import ./refusal { Refusal }
import ./units { Name, Time }

const max_open_pours = 32
const max_pours = 100_000

data PourIndexes { busy_pump: store.Index<Text> }

PourIndexes is store.Indexes<Name, Pour> {
  // The index is unique, so the store refuses to give a pump two open pours.
  fn add_keys(edit self, _name: Name, pour: Pour) {
    if not pour.is_finished { @busy_pump.add_unique(pour.terms.pump) }
  }
}

pub type State {
  pub readonly now: Time = 0,
  pours: store.Table<Name, Pour, store.InMemory, PourIndexes> = store.Table(max_rows: max_pours),
}

pub State is store.Tables

pub const database = saved_state.Database<State>.new()

pub fn State.new() -> State { State {} }

pub State is saved_state.Stored {
  // This runs after every change, and nothing is saved if a rule is broken.
  fn rules(before: State, after: State, edit tx: saved_state.Tx) {
    tx.guard_rule("time never goes back", after.now >= before.now)

    finished_are_fixed = after.pours.all_old_rows(before.pours, pour => not pour.is_finished)
    tx.guard_rule("a finished pour never changes", finished_are_fixed)
  }
}

// Lets time pass. A time that has already been reached changes nothing.
pub fn State.advance(edit self, to: Time) {
  if to <= @now { return }
  @now = to
  for name in @open_pour_names() {
    var pour = @pours.get(name) else panic("the index has just listed it")
    pour.advance(to)
    @pours.put(name, pour)
  }
}

// ## Pours

pub fn State.pour(self, name: Name) -> Pour { @pours.get(name) else fail Refusal.missing }

pub fn State.open_pour_names(self) -> List<Name> { @pours.all_by(it => it.busy_pump).keys() }

pub fn State.open_pour(edit self, name: Name, terms: Terms) {
  if @pours.get(name) is some(existing) {
    if existing.terms != terms { fail Refusal.conflict }
    return
  }

  if @pours.count_by(it => it.busy_pump, terms.pump) > 0 { fail Refusal.busy }
  if @open_pour_names().size >= max_open_pours or @pours.size() >= max_pours { fail Refusal.full }
  @pours.insert(name, Pour(terms, @now))
}

pub fn State.edit_pour(edit self, name: Name, make_edit: fn(edit Pour) fails Refusal) {
  var pour = @pour(name)
  if pour.is_finished { fail Refusal.ended }
  make_edit(edit pour)
  @pours.put(name, pour)
}
