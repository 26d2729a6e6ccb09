// One pour: the work of one pump, from when the site opens it until the site finishes it.
import bytes { Bytes }
import ./load { Load, Ticket }
import ./pump { Pump }
import ./refusal { Refusal }
import ./units { Litres, LitresPerMinute, Name, Seconds, Time }

// What the site supplies when it opens a pour.
pub data Terms {
  pump: Name,
  mix_life: Seconds,       // how long a load stays usable after it's mixed
  bond_time: Seconds,      // how long placed concrete can sit and still bond with the next layer
  rate: LitresPerMinute,   // the slowest that the pump is expected to empty a truck
  silence_limit: Seconds,  // how long the pump may go without a message
}

// What a pump says of a load: the litres that it has placed so far, and when the last went in.
pub data Report { load: Name, total: Litres, at: Time }

pub type Pour {
  pub readonly terms: Terms,
  pub readonly pump: Pump,
  pub readonly queue: List<Load> = [],  // In the order that they were booked.
  // Even a load that has ended stays here until its truck is known to have pulled away.
  pub readonly on_pump: Load? = none,
  // These two count the loads that have left the pump, having placed something.
  pub readonly loads_placed: Int = 0,
  pub readonly litres_placed: Int = 0,
  pub readonly is_finished: Bool = false,
}

pub Pour is Bytes

pub fn Pour.new(terms: Terms, now: Time) -> Pour {
  Pour { terms, pump: Pump(terms.bond_time, terms.silence_limit, now) }
}

pub fn Pour.advance(edit self, to: Time) { @pump.advance(to) }

pub fn Pour.finish(edit self) {
  if @on_pump is not none or not @queue.is_empty() { fail Refusal.busy }
  @is_finished = true
}

// ## The pump

pub fn Pour.hear_pump(edit self) { @pump.hear() }
pub fn Pour.stop(edit self) { @pump.stop() }
pub fn Pour.resume(edit self, hold: Int) { @pump.resume(hold) }
pub fn Pour.override(edit self, deadline: Int) { @pump.override(deadline) }

// ## Loads

pub fn Pour.load(self, id: Name) -> Load? {
  if @on_pump is some(load) and load.ticket.id == id { return load }
  @queue.first_where(load => load.ticket.id == id)
}

pub fn Pour.book(edit self, ticket: Ticket) {
  if ticket.mixed_at > @pump.now { fail Refusal.future }
  @queue.push(Load(ticket, @terms.mix_life))
}

fn Pour.load_to_edit(edit self, id: Name) -> edit Load fails Refusal {
  if edit @on_pump is some(load) and load.ticket.id == id { return load }
  edit load = @queue.first_where(load => load.ticket.id == id) else fail Refusal.missing
  load
}

pub fn Pour.depart(edit self, id: Name) { @load_to_edit(id).depart() }
pub fn Pour.arrive(edit self, id: Name) { @load_to_edit(id).arrive() }
pub fn Pour.cancel(edit self, id: Name) { @load_to_edit(id).cancel() }

// ## Discharging

// Rejects the loads that can't be emptied in time, and then gives the pump to the next truck if it
// may have it. Returns the rejected loads that have left the queue.
pub fn Pour.dispatch(edit self) -> List<Load> {
  now = @pump.now
  rate = @terms.rate
  if edit @on_pump is some(load) { load.reject_if_too_late(now, rate) }
  for edit load in @queue { load.reject_if_too_late(now, rate) }
  rejected = @queue.filter(load => load.has_ended())
  @queue.retain(load => not load.has_ended())

  if @pump.flow is :running and @on_pump is none and @queue.first()?.stage == :waiting {
    var next = @queue.remove(0)
    next.begin_discharge()
    @pump.start_deadline()
    @on_pump = next
  }

  rejected
}

// If the truck on the pump may discharge at this time, returns the second at which it has to stop
// unless it's cleared for longer. So a truck that's cut off from the server still stops in time.
pub fn Pour.cleared_until(self, now: Time) -> Int? {
  load = try @on_pump
  if load.stage is not :discharging or @pump.flow is not :running { return none }
  until = min(load.too_late_at(@terms.rate), @pump.runs_until())
  if now < until { until } else { none }
}

pub fn Pour.record_progress(edit self, report: Report) {
  var load = @on_pump else fail Refusal.turn
  if load.ticket.id != report.load { fail Refusal.turn }
  if report.at > @pump.now { fail Refusal.future }

  // Concrete from a rejected load is counted, but it doesn't keep the surface alive.
  is_fresh = report.total > load.placed and load.stage is :discharging
  load.record_total(report.total)
  @on_pump = load
  if is_fresh { @pump.record_fresh_concrete(report.at) }
}

// Takes a load's last report, frees the pump, counts the load and returns it.
pub fn Pour.release(edit self, report: Report) -> Load {
  @record_progress(report)
  var load = @on_pump else panic("its progress has just been recorded")
  if report.total < load.placed { fail Refusal.conflict }
  load.end_discharge()
  @on_pump = none
  @litres_placed += load.placed
  if load.placed > 0 { @loads_placed += 1 }
  load
}
