// What's true of every State that the server saves. Nothing here runs: `State.rules` has it proved
// of every change.
part of state

pub spec fn State.is_valid(self) -> Bool {
  @is_consistent() and @has_one_pour_per_pump() and @is_up_to_date()
}

pub proof fn new_state_is_valid() { claim State.new().is_valid() }

// Whether this edited pour can replace the open one of that name, with no other row changed.
spec fn State.may_take(self, name: Name, pour: Pour) -> Bool {
  @open_row(name) is some(was)
    and pour.terms == was.terms
    and pour.pump.now == was.pump.now
    and @agrees_with(name, pour)
}

// A pour has room for one truck on its pump, so this is what keeps a second truck off it.
spec fn State.has_one_pour_per_pump(self) -> Bool {
  every name: Name {
    every other: Name {
      if @open_row(name) is some(pour) and @open_row(other) is some(other_pour) {
        name == other or pour.terms.pump != other_pour.terms.pump
      }
    }
  }
}

// Time doesn't stand still in any open pour, and no pass that has fallen due is put off.
spec fn State.is_up_to_date(self) -> Bool {
  every name: Name {
    if @open_row(name) is some(pour) { pour.pump.now == @now and not pour.stands_idle() }
  }
}

spec fn State.open_row(self, name: Name) -> Pour? {
  if @pours.row(name) is some(pour) and not pour.is_finished { pour } else { none }
}

// ## Terms for other modules' claims

pub spec fn State.pour_row(self, name: Name) -> Pour? { @pours.row(name) }

pub spec fn State.pour_for(self, id: Name) -> Name? { @loads.row(id)?.pour }

// The pump of the pour that a load was booked for.
pub spec fn State.pump_for(self, id: Name) -> Name? {
  @pours.row((try @loads.row(id)).pour)?.terms.pump
}

pub spec fn State.is_carried_by(self, id: Name, truck: Name) -> Bool {
  any ticket: Ticket {
    ticket.id == id and ticket.truck == truck and @has_ticket(ticket)
  }
}

spec fn State.has_ticket(self, ticket: Ticket) -> Bool {
  @loads.row(ticket.id) is some(row)
    and (row.ended?.ticket == ticket or (@pours.row(row.pour) is some(pour) and pour.holds(ticket)))
}

// ## Each load is booked and counted once

spec fn State.is_consistent(self) -> Bool {
  @has_valid_ends() and every name: Name { @agrees_with(name, @pours.row(name)) }
}

// The same, partway through a change, when this pour is yet to be put back.
spec fn State.is_consistent_with(self, name: Name, pour: Pour) -> Bool {
  @is_consistent_apart_from(name) and @agrees_with(name, pour)
}

spec fn State.is_consistent_apart_from(self, name: Name) -> Bool {
  @has_valid_ends() and every other: Name {
    if other != name { @agrees_with(other, @pours.row(other)) }
  }
}

// Whether the rows of the loads and the trucks agree with this pour, or with there being none.
spec fn State.agrees_with(self, name: Name, found: Pour?) -> Bool {
  match found {
    some(pour) => @has_each_load_once(name, pour)
      and @has_own_loads(name, pour)
      and @has_right_totals(name, pour)
      and pour.is_queue_unpoured()
      and not (pour.is_finished and pour.has_loads())
    none => @litres_in(name) == 0
      and @loads_in(name) == 0
      and every id: Name { not @is_open_in(id, name) }
  }
}

// A load is in its pour exactly once until it ends, and is never in any other, or there again.
spec fn State.has_each_load_once(self, name: Name, pour: Pour) -> Bool {
  every id: Name {
    pour.count_of(id) == if @is_open_in(id, name) { 1 } else { 0 }
  }
}

spec fn State.is_open_in(self, id: Name, name: Name) -> Bool {
  @loads.row(id) is some(row) and row.pour == name and row.ended is none
}

// Each load was booked for this pour, and is its truck's latest.
spec fn State.has_own_loads(self, name: Name, pour: Pour) -> Bool {
  every ticket: Ticket {
    if pour.holds(ticket) {
      ticket.pour == name and @trucks.row(ticket.truck)?.latest_load == ticket.id
    }
  }
}

// A pour's totals are those of its ended loads. Each ID has one row, so none is counted twice.
spec fn State.has_right_totals(self, name: Name, pour: Pour) -> Bool {
  pour.litres_placed == @litres_in(name) and pour.loads_placed == @loads_in(name)
}

spec fn State.litres_in(self, name: Name) -> Int { @loads.sum(row => row.litres_in(name)) }
spec fn State.loads_in(self, name: Name) -> Int { @loads.sum(row => min(row.litres_in(name), 1)) }

spec fn LoadRow.litres_in(self, name: Name) -> Int {
  if @pour == name and @ended is some(load) { load.placed } else { 0 }
}

spec fn State.has_valid_ends(self) -> Bool {
  every id: Name {
    if @loads.row(id) is some(row) and row.ended is some(load) {
      load.ticket.id == id and load.ticket.pour == row.pour
    }
  }
}

// ## What no change undoes

// Time doesn't go back, and no pour or load is forgotten, so its name can't be used again.
pub spec fn State.follows(self, before: State) -> Bool {
  @now >= before.now and @keeps_loads_of(before) and @keeps_pours_of(before)
}

spec fn State.keeps_loads_of(self, before: State) -> Bool {
  every id: Name {
    if before.loads.row(id) is some(was) {
      @loads.row(id) is some(row) and row.pour == was.pour and (was.ended is none or row == was)
    }
  }
}

spec fn State.keeps_pours_of(self, before: State) -> Bool {
  every name: Name {
    if before.pours.row(name) is some(was) {
      @pours.row(name) is some(pour)
        and pour.terms == was.terms
        and (not was.is_finished or pour == was)
    }
  }
}

// Every pour has kept its safeguards: no pump has been freed, no load has been called, no bond time
// has been replaced, and no hold, halt or cold joint has ended.
pub spec fn State.keeps_safeguards_of(self, before: State) -> Bool {
  every name: Name {
    if before.pours.row(name) is some(was) {
      @pours.row(name) is some(pour) and pour.keeps_safeguards_of(was)
    }
  }
}

// ## What a sign of life does

// That pour's pump has been heard at this time, if the pour is open, and no other has.
pub spec fn State.has_heard(self, before: State, heard: Name?, at: Time) -> Bool {
  every name: Name {
    if before.pours.row(name) is some(was) and @pours.row(name) is some(pour) {
      pour.pump.last_heard
        == if heard == name and not was.is_finished {
          max(was.pump.last_heard, at)
        } else {
          was.pump.last_heard
        }
    }
  }
}

spec fn State.hears_nobody_since(self, before: State) -> Bool { @has_heard(before, none, 0) }

// ## What a BOND does

// The change is in force, and nobody is cleared beyond the deadline that it gives. Unless it was
// the next change, it hasn't moved the deadline.
pub spec fn State.has_taken_bond(
  self,
  before: State,
  name: Name,
  change: Int,
  bond_time: Int,
) -> Bool {
  before.pours.row(name)?.pump is some(was)
    and @pours.row(name) is some(pour)
    and pour.pump.bond_changes == change
    and pour.pump.bond_time == bond_time
    and if was.deadline is some(deadline) {
      pour.pump.has_deadline_moved_from(was)
        and (change == was.bond_changes + 1 or pour.pump.deadline == deadline)
        and every time: Int {
          if is_safe_to_discharge(pour, time) { time < deadline + bond_time - was.bond_time }
        }
    }
}

// ## What has to be accepted
// A server that refused everything would keep all the rules above.

// A new load that has been mixed, on a free truck, for an open pour and within the quota.
spec fn State.has_room_for(self, ticket: Ticket) -> Bool {
  not @has_load(ticket.id)
    and ticket.mixed_at <= @now
    and not (@latest_load(ticket.truck) is some(id) and @is_open_load(id))
    and @open_row(ticket.pour) is not none
    and @loads.size() < max_loads
}

// A possible last report about a load that's on a pump.
spec fn State.expects(self, report: Report) -> Bool {
  report.at <= @now and any name: Name {
    @pours.row(name)?.on_pump is some(load)
      and load.ticket.id == report.load
      and load.placed <= report.total <= load.ticket.litres
  }
}
