// Carries out a command on a draft of the State. The draft is discarded if the command is refused,
// so a command doesn't have to undo its earlier edits.
import ./client { Client }
import ./load { Ticket }
import ./protocol { Command }
import ./refusal { Refusal }
import ./state { State }
import ./units { Name, Time }

// Who may send each command, as README.md's table has it.
spec fn is_entitled(state: State, client: Client, command: Command) -> Bool {
  is_site = client.role is :site
  match command {
    :open(_, _)
      | :bond(_, _, _)
      | :call(_)
      | :override(_, _)
      | :release(_, _)
      | :finish(_)
      | :set_clock(_) => is_site
    :mix(_, _, _, _) => client.role is :truck
    :depart(load) | :arrive(load) => state.is_carried_by(load, client.name)
    :cancel(load) => is_site or state.is_carried_by(load, client.name)
    :resume(pour, _) | :beat(pour) => state.pour_row(pour)?.terms.pump == client.name
    :pumped(report) => state.pump_for(report.load) == client.name
    :done(report) => is_site or state.pump_for(report.load) == client.name
    :stop(pour) => is_site or state.pour_row(pour)?.terms.pump == client.name
  }
}

// The pour that the command is a sign of life for, if it's accepted.
spec fn speaks_for(state: State, client: Client, command: Command) -> Name? {
  match command {
    :beat(pour) | :resume(pour, _) => pour
    :pumped(report) => state.pour_for(report.load)
    :done(report) if client.role is :pump => state.pour_for(report.load)
    else => none
  }
}

// The command is judged by the state's time. As a sign of life, it counts from `heard_at`, which is
// earlier if it had to wait.
pub fn run(edit state: State, client: Client, command: Command, heard_at: Time) {
  claim if (old state).is_valid() and not is_entitled(old state, client, command) { fails }
  claim if succeeds and (old state).is_valid() { state.is_valid() and state.follows(old state) }

  // **One truck.** A truck keeps the pump until that pump or the site says DONE of its load.
  claim if succeeds and (old state).is_valid() {
    every name: Name {
      if (old state).pour_row(name) is some(was) and state.pour_row(name) is some(pour) {
        pour.keeps_truck_of(was)
          or (command is :done(report)
            and was.on_pump?.ticket.id == report.load
            and (client.role is :site or client.name == was.terms.pump))
      }
    }
  }

  // **Holds.** It takes that pump's RESUME of that hold, and the site's OVERRIDE of that deadline.
  claim if succeeds and (old state).is_valid() {
    every name: Name {
      if (old state).pour_row(name) is some(was) and state.pour_row(name) is some(pour) {
        (pour.keeps_hold_of(was)
            or (command == :resume(name, was.pump.hold) and client.name == was.terms.pump))
          and (pour.keeps_cold_joint_of(was)
            or (command is :override(named, deadline)
              and named == name
              and was.pump.deadline == deadline
              and client.role is :site))
      }
    }
  }

  // **Halts.** It takes the site's RELEASE of that hold, which by the claim above clears nobody.
  claim if succeeds and (old state).is_valid() {
    every name: Name {
      if (old state).pour_row(name) is some(was) and state.pour_row(name) is some(pour) {
        pour.keeps_halt_of(was)
          or (command == :release(name, was.pump.hold) and client.role is :site)
      }
    }
  }

  // **Calls.** A load is only ever called by the site's CALL of it.
  claim if succeeds and (old state).is_valid() {
    every name: Name {
      if (old state).pour_row(name) is some(was) and state.pour_row(name) is some(pour) {
        every id: Name {
          if pour.is_called(id) and not was.is_called(id) {
            command == :call(id) and client.role is :site
          }
        }
      }
    }
  }

  // **Bond time.** It only changes by the site's BOND with the next number.
  claim if succeeds and (old state).is_valid() {
    every name: Name {
      if (old state).pour_row(name) is some(was) and state.pour_row(name) is some(pour) {
        pour.keeps_bond_time_of(was)
          or (command == :bond(name, pour.pump.bond_changes, pour.pump.bond_time)
            and pour.pump.bond_changes == was.pump.bond_changes + 1
            and client.role is :site)
      }
    }
  }

  // **Signs of life.** An open pour's pump is heard at each of them, and at nothing else.
  claim if succeeds and (old state).is_valid() {
    state.has_heard(old state, speaks_for(old state, client, command), heard_at)
  }

  claim if succeeds and command is :bond(name, change, bond_time) {
    state.has_taken_bond(old state, name, change, bond_time)
  }

  claim if command is :open(name, _) and (old state).has_pour(name) { identical(state, old state) }

  claim if succeeds and command is :stop(name) {
    is_halt = client.role is :site or (old state).pour_row(name)?.pump.flow == :halted
    state.pour_row(name)?.pump.flow == if is_halt { :halted } else { :stopped }
  }

  if not may_send(state, client, command) { fail Refusal.denied }
  match command {
    :open(name, terms) => state.open_pour(name, terms)
    :finish(name) => if not state.pour(name).is_finished {
      state.edit_pour(name, pour => pour.finish())
    }
    :beat(name) => state.edit_pour(name, pour => pour.hear_pump(heard_at))
    :stop(name) if client.role is :site => state.edit_pour(name, pour => pour.halt())
    :stop(name) => state.edit_pour(name, pour => pour.stop())
    :release(name, hold) => state.edit_pour(name, pour => pour.lift_halt(hold))
    :resume(name, hold) => state.edit_pour(name, pour => pour.resume(hold, heard_at))
    :mix(id, pour, litres, mixed_at) => {
      if litres == 0 { fail Refusal.bad }
      state.book_load(Ticket { id, pour, truck: client.name, litres, mixed_at })
    }
    :depart(id) => state.edit_pour_of_load(id, pour => pour.depart(id))
    :arrive(id) => state.edit_pour_of_load(id, pour => pour.arrive(id))
    :cancel(id) => if state.load(id).stage is not :rejected(_) {
      state.edit_pour_of_load(id, pour => pour.cancel(id))
    }
    :call(id) => state.edit_pour_of_load(id, pour => pour.call(id))
    :pumped(report) => state.edit_pour_of_load(report.load, pour => {
      pour.hear_pump(heard_at)
      pour.record_progress(report)
    })
    :done(report) => {
      if client.role is :pump { state.hear_pump_of_load(report.load, heard_at) }
      state.record_done(report)
    }
    :override(name, deadline) => state.edit_pour(name, pour => pour.override(deadline))
    :bond(name, change, bond_time) => state.change_bond_time(name, change, bond_time)
    :set_clock(time) => {
      if time < state.now { fail Refusal.stale }
      state.advance(time)
    }
  }
}

pub fn may_send(state: State, client: Client, command: Command) -> Bool {
  claim if state.is_valid() { (succeeds and result) == is_entitled(state, client, command) }

  match command {
    :open(_, _)
      | :finish(_)
      | :release(_, _)
      | :call(_)
      | :override(_, _)
      | :bond(_, _, _)
      | :set_clock(_) => client.role is :site
    :beat(pour) | :resume(pour, _) => is_pump_of(state, pour, client)
    :mix(_, _, _, _) => client.role is :truck
    :depart(load) | :arrive(load) => is_truck_of(state, load, client)
    :cancel(load) => client.role is :site or is_truck_of(state, load, client)
    :pumped(report) => is_pump_of(state, state.load(report.load).ticket.pour, client)
    // The site can say it for a pump that has broken down.
    :done(report) =>
      client.role is :site or is_pump_of(state, state.load(report.load).ticket.pour, client)
    :stop(pour) => client.role is :site or is_pump_of(state, pour, client)
  }
}

fn is_pump_of(state: State, pour: Name, client: Client) -> Bool {
  state.pour(pour).terms.pump == client.name
}

fn is_truck_of(state: State, load: Name, client: Client) -> Bool {
  claim if state.is_valid() {
    (succeeds and result) == state.is_carried_by(load, client.name)
  }

  state.load(load).ticket.truck == client.name
}
