// The stored data, and the rules that every change to it has to follow.
import server/saved_state
import server/store
import ./load { Load, Ticket }
import ./pour { Pour, Report, Terms }
import ./refusal { Refusal }
import ./units { Name, Time }

const max_open_pours = 32
const max_pours = 100_000
const max_loads = 1_000_000

// A load lives in its pour until it leaves the queue or the pump, and here from then on. The row is
// never removed, so that a repeated message can't book the load again.
data LoadRow { pour: Name, ended: Load? = none }

data TruckRow { latest_load: Name }

data PourIndexes { busy_pump: store.Index<Text> }

PourIndexes is store.Indexes<Name, Pour> {
  // The index is unique, so the store refuses to give a pump two open pours.
  fn add_keys(edit self, _name: Name, pour: Pour) {
    if not pour.is_finished { @busy_pump.add_unique(pour.terms.pump) }
  }
}

pub type State {
  pub readonly now: Time = 0,
  pours: store.Table<Name, Pour, store.InMemory, PourIndexes> = store.Table(max_rows: max_pours),
  loads: store.Table<Name, LoadRow> = store.Table(max_rows: max_loads),
  trucks: store.Table<Name, TruckRow> = store.Table(),
}

pub State is store.Tables

pub const database = saved_state.Database<State>.new()

pub fn State.new() -> State { State {} }

pub State is saved_state.Stored {
  // This runs after every change, and nothing is saved if a rule is broken.
  fn rules(before: State, after: State, edit tx: saved_state.Tx) {
    tx.guard_rule("time never goes back", after.now >= before.now)

    finished_are_fixed = after.pours.all_old_rows(before.pours, pour => not pour.is_finished)
    tx.guard_rule("a finished pour never changes", finished_are_fixed)

    ended_are_fixed = after.loads.all_old_rows(before.loads, row => row.ended is none)
    tx.guard_rule("a load that has ended never changes", ended_are_fixed)

    litres_match = after.loads.totals_match(
      before.loads,
      row => row.pour,
      row => row.ended?.placed else 0,
      after.pours,
      before.pours,
      pour => pour.litres_placed,
    )
    tx.guard_rule("a pour's litres are those of its loads, each counted once", litres_match)
  }
}

// Lets time pass. A time that has already been reached changes nothing.
pub fn State.advance(edit self, to: Time) {
  if to <= @now { return }
  @now = to
  for name in @open_pour_names() {
    var pour = @pours.get(name) else panic("the index has just listed it")
    pour.advance(to)
    @settle(name, pour)
  }
}

// ## Pours

pub fn State.has_pour(self, name: Name) -> Bool { @pours.has(name) }

pub fn State.pour(self, name: Name) -> Pour { @pours.get(name) else fail Refusal.missing }

pub fn State.open_pour_names(self) -> List<Name> { @pours.all_by(it => it.busy_pump).keys() }

pub fn State.open_pour(edit self, name: Name, terms: Terms) {
  if @pours.get(name) is some(existing) {
    if existing.terms != terms { fail Refusal.conflict }
    return
  }

  if @pours.count_by(it => it.busy_pump, terms.pump) > 0 { fail Refusal.busy }
  if @open_pour_names().size >= max_open_pours or @pours.size() >= max_pours { fail Refusal.full }
  @pours.insert(name, Pour(terms, @now))
}

pub fn State.edit_pour(edit self, name: Name, make_edit: fn(edit Pour) fails Refusal) {
  var pour = @pour(name)
  if pour.is_finished { fail Refusal.ended }
  make_edit(edit pour)
  @settle(name, pour)
}

// Every edit of a pour ends here, so that what follows from it is saved in the same change.
fn State.settle(edit self, name: Name, take pour: Pour) {
  for load in pour.dispatch() { @record_end(load) }
  @pours.put(name, pour)
}

// ## Loads

pub fn State.has_load(self, id: Name) -> Bool { @loads.has(id) }

pub fn State.load(self, id: Name) -> Load {
  row = @loads.get(id) else fail Refusal.missing
  row.ended else @pour(row.pour).load(id) else panic("a load that hasn't ended is in its pour")
}

// Returns whether the load is still in its pour's queue or on its pump.
pub fn State.is_open_load(self, id: Name) -> Bool {
  @loads.get(id) is some(row) and row.ended is none
}

pub fn State.latest_load(self, truck: Name) -> Name? { @trucks.get(truck)?.latest_load }

pub fn State.book_load(edit self, ticket: Ticket) {
  if @loads.has(ticket.id) {
    if @load(ticket.id).ticket != ticket { fail Refusal.conflict }
    return
  }

  if @latest_load(ticket.truck) is some(id) and @is_open_load(id) { fail Refusal.busy }
  if @loads.size() >= max_loads { fail Refusal.full }
  @loads.insert(ticket.id, LoadRow { pour: ticket.pour })
  @trucks.put(ticket.truck, TruckRow { latest_load: ticket.id })
  @edit_pour(ticket.pour, pour => pour.book(ticket))
}

pub fn State.edit_pour_of_load(edit self, id: Name, make_edit: fn(edit Pour) fails Refusal) {
  row = @loads.get(id) else fail Refusal.missing
  if row.ended is not none { fail Refusal.ended }
  @edit_pour(row.pour, make_edit)
}

pub fn State.release_load(edit self, report: Report) {
  row = @loads.get(report.load) else fail Refusal.missing
  if row.ended is some(load) {
    if load.placed != report.total { fail Refusal.conflict }
    return
  }

  var pour = @pour(row.pour)
  @record_end(pour.release(report))
  @settle(row.pour, pour)
}

fn State.record_end(edit self, load: Load) {
  @loads.put(load.ticket.id, LoadRow { pour: load.ticket.pour, ended: load })
}
