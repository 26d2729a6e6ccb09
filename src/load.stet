// One truckload of concrete, and the stages that it moves through.
import bytes { Bytes }
import ./refusal { Refusal }
import ./units { Deadline, Litres, LitresPerMinute, Name, Seconds, Time }

// What a truck says about a load as it's mixed. No other load ever has the same ID.
pub data Ticket { id: Name, pour: Name, truck: Name, litres: Litres, mixed_at: Time }
  where litres > 0

pub type Rejection = expired | too_late | canceled

pub type Stage = mixing | travel | waiting | discharging | done | rejected(Rejection)

pub type Load {
  pub readonly ticket: Ticket,
  pub readonly expires: Deadline,
  pub readonly stage: Stage = :mixing,
  pub readonly placed: Litres = 0,
  // If the site has called it, a number that's higher for a later call.
  pub readonly call_number: Int? = none,
  // How many loads that were booked after this one got the pump while it was in the queue.
  pub readonly times_passed: Int = 0,
} where placed <= ticket.litres
  // Only a load that has arrived can be called.
  claim if @call_number is not none { @stage is not :mixing | :travel }
  // A rejection is final.
  claim every pub method {
    if old @stage is :rejected(_) { @stage == old @stage }
  }

pub Load is Bytes

pub fn Load.new(ticket: Ticket, mix_life: Seconds) -> Load {
  Load { ticket, expires: ticket.mixed_at + mix_life }
}

pub fn Load.has_ended(self) -> Bool { @stage is :done | :rejected(_) }

// Returns the first second at which it's too late to empty the load before it expires.
pub fn Load.too_late_at(self, rate: LitresPerMinute) -> Int {
  claim every time: Int {
    (time < result) == ((@ticket.litres - @placed) * 60 <= (@expires - time - 1) * rate)
  }

  @expires - ((@ticket.litres - @placed) * 60).ceil_div(rate)
}

pub fn Load.is_usable(self, now: Time, rate: LitresPerMinute) -> Bool {
  not @has_ended() and now < @too_late_at(rate)
}

// A message about a stage that the load has already passed is a repeat, and changes nothing.
pub fn Load.depart(edit self) {
  match @stage {
    :mixing => @stage = :travel
    :travel | :waiting | :discharging => {}
    :done | :rejected(_) => fail Refusal.ended
  }
}

pub fn Load.arrive(edit self) {
  match @stage {
    :mixing => fail Refusal.turn
    :travel => @stage = :waiting
    :waiting | :discharging => {}
    :done | :rejected(_) => fail Refusal.ended
  }
}

pub fn Load.cancel(edit self) {
  if @stage is :done { fail Refusal.ended }
  if not @has_ended() { @stage = :rejected(:canceled) }
}

// A repeat keeps the first call's number.
pub fn Load.call(edit self, number: Int) {
  match @stage {
    :mixing | :travel => fail Refusal.turn
    :waiting => if @call_number is none { @call_number = number }
    :discharging => {}
    :done | :rejected(_) => fail Refusal.ended
  }
}

// Whether this is the same load, with one more pass.
pub spec fn Load.is_passed_again(self, was: Load) -> Bool {
  @times_passed == was.times_passed + 1 and self == Load { ..was, times_passed: @times_passed }
}

pub fn Load.record_pass(edit self) { @times_passed += 1 }

pub fn Load.begin_discharge(edit self) {
  require @stage is :waiting

  @stage = :discharging
}

// A pump reports a load's running total, so a repeated or late report adds nothing.
pub fn Load.record_total(edit self, total: Litres) {
  if total > @ticket.litres { fail Refusal.over }
  @placed = max(@placed, total)
  if @stage is :discharging and @placed == @ticket.litres { @stage = :done }
}

// The truck has pulled away from the pump, perhaps before it was empty.
pub fn Load.end_discharge(edit self) {
  if not @has_ended() { @stage = :done }
}

pub fn Load.reject_if_too_late(edit self, now: Time, rate: LitresPerMinute) {
  if @has_ended() or now < @too_late_at(rate) { return }
  @stage = :rejected(if now >= @expires { :expired } else { :too_late })
}
