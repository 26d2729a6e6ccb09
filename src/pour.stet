// One pour: the work of one pump, from when the site opens it until the site finishes it.
import bytes { Bytes }
import ./pump { Pump }
import ./units { LitresPerMinute, Name, Seconds, Time }

// What the site supplies when it opens a pour.
pub data Terms {
  pump: Name,
  mix_life: Seconds,       // how long a load stays usable after it's mixed
  bond_time: Seconds,      // how long placed concrete can sit and still bond with the next layer
  rate: LitresPerMinute,   // the slowest that the pump is expected to empty a truck
  silence_limit: Seconds,  // how long the pump may go without a message
}

pub type Pour {
  pub readonly terms: Terms,
  pub readonly pump: Pump,
  pub readonly is_finished: Bool = false,
}

pub Pour is Bytes

pub fn Pour.new(terms: Terms, now: Time) -> Pour {
  Pour { terms, pump: Pump(terms.silence_limit, now) }
}

pub fn Pour.advance(edit self, to: Time) { @pump.advance(to) }

pub fn Pour.finish(edit self) { @is_finished = true }

// ## The pump

pub fn Pour.hear_pump(edit self) { @pump.hear() }
pub fn Pour.stop(edit self) { @pump.stop() }
pub fn Pour.resume(edit self, hold: Int) { @pump.resume(hold) }
