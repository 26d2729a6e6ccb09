// The lines that tell a client how things stand. Each takes the present time, so that it's right
// even if the latest seconds haven't been saved.
import ./clearance { is_cleared, is_one_line, is_safe_line, says_discharge }
import ./load { Load, Stage }
import ./pour { Pour }
import ./state { State }
import ./units { Name, Time }

pub fn pour_line(name: Name, pour: Pour, now: Time) -> Text {
  claim is_one_line(result) and not says_discharge(result)

  pump = pour.pump.as_of(now)
  state = if pour.is_finished {
    "finished"
  } else if pump.is_cold() {
    "cold"
  } else {
    pump.flow.name
  }

  // Only a saved number is given out, since a STOP that's still being saved may take the next one.
  hold = pour.pump.hold
  deadline: Text = if pump.deadline is some(time) { "{time}" } else { "none" }
  bond: Text = if pump.bond_changes > 0 {
    " bond={pump.bond_time} changes={pump.bond_changes}"
  } else {
    ""
  }

  "POUR {name} pump={pour.terms.pump} state={state} hold={hold} deadline={deadline}"
    + " overrides={pump.overrides} loads={pour.loads_placed} placed={pour.litres_placed}{bond}\n"
}

// Whether the pump is held or silent, or half of the bond time has gone, in a pour with a deadline.
pub spec fn needs_warning(pour: Pour, now: Time) -> Bool {
  not pour.is_finished
    and pour.pump.deadline is some(deadline)
    and (pour.pump.flow is not :running
      or now - pour.pump.last_heard >= pour.terms.silence_limit
      or 2 * (deadline - now) <= pour.pump.bond_time)
}

// Returns none if there's nothing to warn of.
pub fn warning_line(name: Name, pour: Pour, now: Time) -> Text? {
  claim if result is some(line) { is_one_line(line) and not says_discharge(line) }
  claim if needs_warning(pour, now) {
    result is some(line)
      and line.starts_with("WARN {name} level=")
      and not line.starts_with("WARN {name} level=none")
  }

  if pour.is_finished { return none }
  pump = pour.pump.as_of(now)
  "WARN {name} level={(try pump.warning()).name} deadline={try pump.deadline}\n"
}

pub fn load_line(state: State, id: Name, now: Time) -> Text {
  claim if succeeds { is_one_line(result) and is_safe_line(result, state, now) }

  // A load that can safely discharge is told to.
  claim if state.is_valid() and is_cleared(state, id, now, now + 1) {
    succeeds and result.starts_with("LOAD {id} do=discharge until=")
  }

  load = state.load(id)
  ticket = load.ticket
  passed: Text = if load.times_passed > 0 { " passed={load.times_passed}" } else { "" }
  "LOAD {ticket.id} {instruction(state.pour(ticket.pour), load, now)}"
    + " stage={stage_text(load.stage)} pour={ticket.pour} truck={ticket.truck}"
    + " litres={ticket.litres} placed={load.placed} expires={load.expires}{passed}\n"
}

// What the load's truck is to do, and its place in line if it has one.
fn instruction(pour: Pour, load: Load, now: Time) -> Text {
  claim not result.has('\n')
  claim if pour.on_pump == load and pour.cleared_until(now) is some(until) {
    result == "do=discharge until={until} place=pump"
  } else {
    not says_discharge(result)
  }

  if pour.on_pump == load {
    if pour.cleared_until(now) is some(until) { return "do=discharge until={until} place=pump" }
    return if load.has_ended() { "do=leave place=pump" } else { "do=hold place=pump" }
  }

  place = pour.place_of(load.ticket.id) else return "do=leave"
  if pour.pump.as_of(now).flow is not :running { return "do=hold place={place}" }
  "do={if load.stage is :waiting { "wait" } else { "proceed" }} place={place}"
}

fn stage_text(stage: Stage) -> Text {
  match stage {
    :mixing => "mixing"
    :travel => "travel"
    :waiting => "waiting"
    :discharging => "discharging"
    :done => "done"
    :rejected(reason) => "rejected reason={reason.name}"
  }
}
