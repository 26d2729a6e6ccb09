// The stored data, and the rules that every change to it has to follow.
part validity

import server/saved_state
import server/store
import ./load { Load, Ticket }
import ./pour { Pour, Report, Terms, is_safe_to_discharge }
import ./refusal { Refusal }
import ./units { Name, Seconds, Time }

const max_open_pours = 32
const max_pours = 100_000
const max_loads = 1_000_000

// A load lives in its pour until it leaves the queue or the pump, and here from then on. The row is
// never removed, so that a repeated message can't book the load again.
data LoadRow { pour: Name, ended: Load? = none }

data TruckRow { latest_load: Name }

data PourIndexes { busy_pump: store.Index<Text> }

PourIndexes is store.Indexes<Name, Pour> {
  // The index is unique, so the store refuses to give a pump two open pours.
  fn add_keys(edit self, _name: Name, pour: Pour) {
    if not pour.is_finished { @busy_pump.add_unique(pour.terms.pump) }
  }
}

pub type State {
  pub readonly now: Time = 0,
  pub clock_lead: Int = 0,  // How many seconds the clock was last ahead of the machine's date.
  pub last_date: Moment? = none,  // The machine's date at the last save. Old data has none.
  pours: store.Table<Name, Pour, store.InMemory, PourIndexes> = store.Table(max_rows: max_pours),
  loads: store.Table<Name, LoadRow> = store.Table(max_rows: max_loads),
  trucks: store.Table<Name, TruckRow> = store.Table(),
}

pub State is store.Tables

pub const database = saved_state.Database<State>.new()

pub fn State.new() -> State { State {} }

pub State is saved_state.Stored {
  // This runs after every change, and nothing is saved if a rule is broken.
  fn rules(before: State, after: State, edit tx: saved_state.Tx) {
    tx.guard_rule("time never goes back", after.now >= before.now)

    finished_are_fixed = after.pours.all_old_rows(before.pours, pour => not pour.is_finished)
    tx.guard_rule("a finished pour never changes", finished_are_fixed)

    ended_are_fixed = after.loads.all_old_rows(before.loads, row => row.ended is none)
    tx.guard_rule("a load that has ended never changes", ended_are_fixed)

    litres_match = after.loads.totals_match(
      before.loads,
      row => row.pour,
      row => row.ended?.placed else 0,
      after.pours,
      before.pours,
      pour => pour.litres_placed,
    )
    tx.guard_rule("a pour's litres are those of its loads, each counted once", litres_match)

    if not tx.skips_proof {
      proved require if before.is_valid() { after.is_valid() and after.follows(before) }
    }
  }
}

// Lets time pass. A time that has already been reached changes nothing.
pub fn State.advance(edit self, to: Time) {
  claim @now == max(old @now, to) and @keeps_safeguards_of(old self)
  claim @hears_nobody_since(old self)
  claim if (old self).is_valid() { @is_valid() and @follows(old self) }

  if to <= @now { return }
  @now = to
  names = @open_pour_names()
  for done, name in names {
    invariant if (old self).is_valid() { @is_consistent() and @follows(old self) }

    // Each open pour has been brought up to date, or is still to come.
    invariant if (old self).is_valid() {
      every other: Name {
        if @open_row(other) is some(pour) {
          (pour.pump.now == to and not pour.stands_idle())
            or (pour.pump.now < to and names[done..].has(other))
        }
      }
    }

    var pour = @pours.get(name) else panic("the index has just listed it")
    pour.advance(to)
    @settle(name, pour)
  }
}

// ## Pours

pub fn State.has_pour(self, name: Name) -> Bool { @pours.has(name) }

pub fn State.pour(self, name: Name) -> Pour { @pours.get(name) else fail Refusal.missing }

pub fn State.open_pour_names(self) -> List<Name> {
  claim every name: Name { result.has(name) == (@open_row(name) is not none) }

  @pours.all_by(it => it.busy_pump).keys()
}

pub fn State.open_pour_of(self, pump: Name) -> Name? {
  @pours.all_with_key(it => it.busy_pump, pump).keys().first()
}

pub fn State.open_pour(edit self, name: Name, terms: Terms) {
  claim if succeeds { @pours.row(name)?.terms == terms }
  claim if (old self).has_pour(name) { identical(self, old self) }
  claim if succeeds and (old self).is_valid() { @is_valid() and @follows(old self) }

  if @pours.get(name) is some(existing) {
    if existing.terms != terms { fail Refusal.conflict }
    return
  }

  if @pours.count_by(it => it.busy_pump, terms.pump) > 0 { fail Refusal.busy }
  if @open_pour_names().size >= max_open_pours or @pours.size() >= max_pours { fail Refusal.full }
  @pours.insert(name, Pour(terms, @now))
}

pub fn State.change_bond_time(edit self, name: Name, change: Int, bond_time: Seconds) {
  claim if (old self).open_row(name)?.pump.bond_changes == change - 1 { succeeds }
  claim if succeeds { @has_taken_bond(old self, name, change, bond_time) }
  claim if succeeds { @hears_nobody_since(old self) }
  claim if succeeds and (old self).is_valid() { @is_valid() and @follows(old self) }

  @edit_pour(name, pour => pour.change_bond_time(change, bond_time))
}

pub fn State.edit_pour(edit self, name: Name, make_edit: fn(edit Pour) fails Refusal) {
  var pour = @pour(name)
  if pour.is_finished { fail Refusal.ended }
  make_edit(edit pour)
  @settle(name, pour)
}

// Every edit of a pour ends here, so that what follows from it is saved in the same change.
fn State.settle(edit self, name: Name, take pour: Pour) {
  spec was_consistent = (old self).is_consistent_with(name, old pour)
  claim if was_consistent { @is_consistent() and @keeps_loads_of(old self) }
  claim if (old self).is_valid() and (old self).may_take(name, old pour) {
    @is_valid() and @follows(old self)
  }

  claim @now == old @now and @pours.differs_only_at(old @pours, name)
  claim @pours.row(name) is some(saved)
    and saved.terms == (old pour).terms
    and saved.is_finished == (old pour).is_finished
    and saved.pump.now == (old pour).pump.now
    and saved.pump.last_heard == (old pour).pump.last_heard
    and saved.pump.flow == (old pour).pump.flow
    and ((old pour).pump.deadline is none or saved.pump.deadline == (old pour).pump.deadline)
    and saved.keeps_safeguards_of(old pour)
    and not saved.stands_idle()

  rejected = pour.dispatch()
  for at, load in rejected {
    invariant @now == old @now and identical(@trucks, old @trucks) and identical(@pours, old @pours)
    invariant if was_consistent {
      @is_consistent_apart_from(name) and @keeps_loads_of(old self)
    }

    invariant if was_consistent { @has_right_totals(name, pour) }

    // Each open load is in the pour, or among the rejected ones that are still to be recorded.
    invariant if was_consistent {
      every id: Name {
        pour.count_of(id) + rejected[at..].count(each => each.ticket.id == id)
          == if @is_open_in(id, name) { 1 } else { 0 }
      }
    }

    prove if was_consistent { load.ticket.pour == name and load.placed == 0 }
    prove rejected[at..] == [load] + rejected[at + 1..]
    prove if was_consistent { @is_open_in(load.ticket.id, name) }
    @record_end(load)
  }

  @pours.put(name, pour)
}

// ## Loads

pub fn State.has_load(self, id: Name) -> Bool { @loads.has(id) }

pub fn State.load(self, id: Name) -> Load {
  claim if @is_valid() {
    if @loads.row(id) is some(row) {
      succeeds
        and result.ticket.id == id
        and result.ticket.pour == row.pour
        and @has_ticket(result.ticket)
    } else {
      fails
    }
  }

  row = @loads.get(id) else fail Refusal.missing
  row.ended else @pour(row.pour).load(id) else panic("a load that hasn't ended is in its pour")
}

// Returns whether the load is still in its pour's queue or on its pump.
fn State.is_open_load(self, id: Name) -> Bool { @loads.get(id) is some(row) and row.ended is none }

pub fn State.latest_load(self, truck: Name) -> Name? { @trucks.get(truck)?.latest_load }

pub fn State.book_load(edit self, ticket: Ticket) {
  // An ID is booked by the first ticket that has it, and never again.
  claim if (old self).has_load(ticket.id) { identical(self, old self) }
  claim if succeeds { @has_load(ticket.id) and @keeps_safeguards_of(old self) }
  claim if succeeds { @hears_nobody_since(old self) }
  claim if (old self).is_valid() and (old self).has_room_for(ticket) { succeeds }
  claim if succeeds and (old self).is_valid() { @is_valid() and @follows(old self) }

  if @loads.has(ticket.id) {
    if @load(ticket.id).ticket != ticket { fail Refusal.conflict }
    return
  }

  if @latest_load(ticket.truck) is some(id) and @is_open_load(id) { fail Refusal.busy }
  if @loads.size() >= max_loads { fail Refusal.full }
  @loads.insert(ticket.id, LoadRow { pour: ticket.pour })
  @trucks.put(ticket.truck, TruckRow { latest_load: ticket.id })

  // The truck had no open load, and the new row adds nothing to any total.
  spec was_consistent = (old self).is_consistent()
  prove every name: Name {
    @litres_in(name) == (old self).litres_in(name) and @loads_in(name) == (old self).loads_in(name)
  }

  prove if was_consistent {
    every name: Name {
      every other: Ticket {
        if @pours.row(name) is some(pour) and pour.holds(other) {
          (old self).is_open_in(other.id, name) and other.truck != ticket.truck
        }
      }
    }
  }

  prove if was_consistent { @is_consistent_apart_from(ticket.pour) }
  @edit_pour(ticket.pour, pour => {
    pour.book(ticket)
    prove if was_consistent { @has_each_load_once(ticket.pour, pour) }
  })
}

pub fn State.edit_pour_of_load(edit self, id: Name, make_edit: fn(edit Pour) fails Refusal) {
  row = @loads.get(id) else fail Refusal.missing
  if row.ended is not none { fail Refusal.ended }
  @edit_pour(row.pour, make_edit)
}

// Takes a sign of life for the load's pour if that's open, even if the load has left it.
pub fn State.hear_pump_of_load(edit self, id: Name, at: Time) {
  claim if succeeds and (old self).is_valid() { @is_valid() and @follows(old self) }
  claim if succeeds and (old self).is_valid() {
    @keeps_safeguards_of(old self) and @has_heard(old self, (old self).pour_for(id), at)
  }

  row = @loads.get(id) else fail Refusal.missing
  if not @pour(row.pour).is_finished { @edit_pour(row.pour, pour => pour.hear_pump(at)) }
}

pub fn State.record_done(edit self, report: Report) {
  // The first DONE that's accepted ends the load with its total, and a repeat changes nothing.
  claim if not (old self).is_open_load(report.load) { identical(self, old self) }
  claim if succeeds and (old self).is_valid() {
    @loads.row(report.load)?.ended?.placed == report.total
  }

  claim if (old self).is_valid() and (old self).expects(report) { succeeds }
  claim if succeeds { @hears_nobody_since(old self) }
  claim if succeeds and (old self).is_valid() { @is_valid() and @follows(old self) }

  row = @loads.get(report.load) else fail Refusal.missing
  if row.ended is some(load) {
    if load.placed != report.total { fail Refusal.conflict }
    return
  }

  var pour = @pour(row.pour)
  @record_end(pour.record_done(report))
  @settle(row.pour, pour)
}

fn State.record_end(edit self, load: Load) {
  spec name = load.ticket.pour
  claim if (old self).is_open_in(load.ticket.id, name) {
    @litres_in(name) == (old self).litres_in(name) + load.placed
      and @loads_in(name) == (old self).loads_in(name) + min(load.placed, 1)
  }

  claim if (old self).is_open_in(load.ticket.id, name) {
    every other: Name {
      if other != name {
        @litres_in(other) == (old self).litres_in(other)
          and @loads_in(other) == (old self).loads_in(other)
      }
    }
  }

  claim if (old self).is_open_in(load.ticket.id, name)
      and (old self).is_consistent_apart_from(name) {
    @is_consistent_apart_from(name)
  }

  @loads.put(load.ticket.id, LoadRow { pour: load.ticket.pour, ended: load })
}
