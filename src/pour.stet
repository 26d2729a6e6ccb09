// One pour: the work of one pump, from when the site opens it until the site finishes it.
import bytes { Bytes }
import ./load { Load, Ticket }
import ./pump { Pump }
import ./refusal { Refusal }
import ./units { LitresPerMinute, Name, Seconds, Time }

// What the site supplies when it opens a pour.
pub data Terms {
  pump: Name,
  mix_life: Seconds,       // how long a load stays usable after it's mixed
  bond_time: Seconds,      // how long placed concrete can sit and still bond with the next layer
  rate: LitresPerMinute,   // the slowest that the pump is expected to empty a truck
  silence_limit: Seconds,  // how long the pump may go without a message
}

pub type Pour {
  pub readonly terms: Terms,
  pub readonly pump: Pump,
  pub readonly queue: List<Load> = [],  // In the order that they were booked.
  pub readonly is_finished: Bool = false,
}

pub Pour is Bytes

pub fn Pour.new(terms: Terms, now: Time) -> Pour {
  Pour { terms, pump: Pump(terms.silence_limit, now) }
}

pub fn Pour.advance(edit self, to: Time) { @pump.advance(to) }

pub fn Pour.finish(edit self) {
  if not @queue.is_empty() { fail Refusal.busy }
  @is_finished = true
}

// ## The pump

pub fn Pour.hear_pump(edit self) { @pump.hear() }
pub fn Pour.stop(edit self) { @pump.stop() }
pub fn Pour.resume(edit self, hold: Int) { @pump.resume(hold) }

// ## Loads

pub fn Pour.load(self, id: Name) -> Load? { @queue.first_where(load => load.ticket.id == id) }

pub fn Pour.book(edit self, ticket: Ticket) {
  if ticket.mixed_at > @pump.now { fail Refusal.future }
  @queue.push(Load(ticket, @terms.mix_life))
}

fn Pour.queued(edit self, id: Name) -> edit Load fails Refusal {
  edit load = @queue.first_where(load => load.ticket.id == id) else fail Refusal.missing
  load
}

pub fn Pour.depart(edit self, id: Name) { @queued(id).depart() }
pub fn Pour.arrive(edit self, id: Name) { @queued(id).arrive() }
pub fn Pour.cancel(edit self, id: Name) { @queued(id).cancel() }

// Rejects the loads that can't be emptied in time. Returns the ones that have left the queue.
pub fn Pour.drop_rejected(edit self) -> List<Load> {
  for edit load in @queue { load.reject_if_too_late(@pump.now, @terms.rate) }
  rejected = @queue.filter(load => load.has_ended())
  @queue.retain(load => not load.has_ended())
  rejected
}
