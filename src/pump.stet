// Whether a pour's pump may take concrete, and how close the pour is to a cold joint. Anything that
// interrupts the pump begins a hold, and only its own RESUME ends one.
import bytes { Bytes }
import ./refusal { Refusal }
import ./units { Deadline, Seconds, Time }

pub type Flow =
  | running
  | stopped
  | silent
  | halted  // The site has stopped it, and has to lift that before it can resume.

pub type Warning =
  | interrupted  // The pump is held, with over half of the bond time left.
  | near         // Half of the bond time is left, or less.
  | urgent       // A quarter is left, or less.
  | cold         // The deadline has passed.

pub type Pump {
  pub readonly bond_time: Seconds,  // The current one, which the site may have changed.
  pub readonly silence_limit: Seconds,
  pub readonly now: Time,
  pub readonly last_heard: Time,       // When its latest sign of life reached the server.
  pub readonly flow: Flow = :stopped,  // A pour begins on hold, until its pump says it's ready.
  // The latest hold's number. RESUME has to quote it, so a late copy can't end a newer hold.
  pub readonly hold: Int = 1,
  // When the surface will be too stiff to bond. There's none until the first truck is cleared.
  pub readonly deadline: Deadline? = none,
  pub readonly overrides: Int = 0,
  // The second when the pump last stopped running. A hold from old data has none.
  pub readonly stopped_at: Time? = none,
  pub readonly bond_changes: Size = 0,
  // How far the deadline is short of where the bond time would put it. A longer time adds to this
  // instead of ending a cold joint, a shorter one takes it back, and an override clears it.
  pub readonly withheld: Int = 0,
}
  // A pump that has gone silent doesn't count as running.
  claim if @flow is :running { @now < @last_heard + @silence_limit }
  claim every pub method except [resume] {
    if @flow is :running { old @flow is :running }
  }
  claim every pub method except [lift_halt] {
    if old @flow is :halted { @flow is :halted }
  }
  // Each interruption has a new number, so an earlier RESUME can't end it.
  claim every pub method {
    @hold >= old @hold
      and (if old @flow is :running and @flow is not :running { @hold > old @hold })
  }
  // Nothing that happens during a hold changes when it began.
  claim every pub method {
    if old @flow is not :running { @stopped_at == old @stopped_at }
  }
  // The pump never runs past the deadline, and only an override brings it back from there.
  claim if @flow is :running and @deadline is some(deadline) { @now < deadline }
  claim every pub method except [override] {
    if (old self).is_cold() { @is_cold() }
  }
  claim if @withheld != 0 { @deadline is some(deadline) and deadline <= @now }

pub Pump is Bytes

pub fn Pump.new(bond_time: Seconds, silence_limit: Seconds, now: Time) -> Pump {
  Pump { bond_time, silence_limit, now, last_heard: 0 }
}

// Returns the first second at which the pump will be held, unless it's heard from again.
pub fn Pump.runs_until(self) -> Int {
  silent_at = @last_heard + @silence_limit
  if @deadline is some(deadline) { min(silent_at, deadline) } else { silent_at }
}

// Returns how the pump stands at a time that may not have been saved yet.
pub fn Pump.as_of(self, time: Time) -> Pump {
  var pump = self
  pump.advance(time)
  pump
}

pub fn Pump.advance(edit self, to: Time) {
  claim @now == max(old @now, to)
  claim if old @flow is :running and @flow is not :running {
    @stopped_at == min(@last_heard + @silence_limit, @deadline else to)
  }

  if to <= @now { return }
  if @flow is :running and to >= @runs_until() {
    @flow = if to >= @last_heard + @silence_limit { :silent } else { :stopped }
    @stopped_at = @runs_until()
    @hold += 1
  }

  @now = to
}

// Records a sign of life. Nobody knows what happened during a silence, so the hold goes on.
pub fn Pump.hear(edit self, at: Time) {
  @last_heard = max(@last_heard, at)
  if @flow is :silent { @flow = :stopped }
}

// Each stop begins a new hold, even during another, since it may be for a new fault.
pub fn Pump.stop(edit self) {
  claim @flow == (if old @flow is :halted { :halted } else { :stopped }) and @hold > old @hold
  claim if old @flow is :running { @stopped_at == @now }

  if @flow is :running { @stopped_at = @now }
  if @flow is not :halted { @flow = :stopped }
  @hold += 1
}

pub fn Pump.halt(edit self) {
  claim @flow is :halted and @hold > old @hold
  claim if old @flow is :running { @stopped_at == @now }

  @stop()
  @flow = :halted
}

// It has to quote the current hold, so a late copy can't lift a later halt.
pub fn Pump.lift_halt(edit self, hold: Int) {
  claim succeeds == (hold == old @hold)
  claim if succeeds and old @flow is :halted {
    @flow is :stopped and @hold == old @hold
  } else {
    self == old self
  }

  if hold != @hold { fail Refusal.stale }
  if @flow is :halted { @flow = :stopped }
}

// If it waited for the disk until the silence limit had run out, a new hold begins at once.
pub fn Pump.resume(edit self, hold: Int, heard_at: Time) {
  claim succeeds == (hold == old @hold and not (old self).is_cold() and old @flow is not :halted)
  claim if succeeds and @now < heard_at + @silence_limit { @flow is :running }
  claim if fails { self == old self }

  if @is_cold() { fail Refusal.cold }
  if hold != @hold { fail Refusal.stale }
  if @flow is :halted { fail Refusal.halted }
  @hear(heard_at)
  if @now >= @last_heard + @silence_limit {
    @flow = :silent
    @hold += 1
  } else {
    @flow = :running
  }
}

// ## The cold joint deadline

pub fn Pump.is_cold(self) -> Bool {
  claim result == (@deadline is some(deadline) and deadline <= @now)

  @deadline is some(deadline) and @now >= deadline
}

// Concrete may go in from the moment that the first truck is cleared, even if no report says so.
pub fn Pump.start_deadline(edit self) {
  if @deadline is none { @deadline = @now + @bond_time }
}

// The deadline runs from when the concrete went in, and not from when the server heard of it.
pub fn Pump.record_fresh_concrete(edit self, placed_at: Time) {
  require placed_at <= @now

  // A stroke during a hold keeps the line clear, but it doesn't cover the surface.
  if @flow is not :running and not (@stopped_at is some(time) and placed_at <= time) { return }
  if @deadline is some(deadline) and not @is_cold() {
    @deadline = max(deadline, placed_at + @bond_time)
  }
}

// Accepts the joint at the deadline that has passed, and allows a new bond time for the next layer.
// It has to quote that deadline, so a late copy can't accept a later joint.
pub fn Pump.override(edit self, deadline: Int) {
  claim succeeds == (old @deadline == deadline and deadline <= old @now)
  claim if succeeds { @deadline == @now + @bond_time } else { self == old self }

  if @deadline != deadline { fail Refusal.stale }
  if not @is_cold() { fail Refusal.early }
  @deadline = @now + @bond_time
  @withheld = 0
  @overrides += 1
}

pub fn Pump.warning(self) -> Warning? {
  // There's a warning from halfway to the deadline, or sooner if the pump is held.
  claim if @deadline is some(deadline)
      and (@flow is not :running or 2 * (deadline - @now) <= @bond_time) {
    result is not none
  }

  claim (result == :cold) == @is_cold()

  left = (try @deadline) - @now
  if left <= 0 { return :cold }
  if left <= @bond_time.ceil_div(4) { return :urgent }
  if left <= @bond_time.ceil_div(2) { return :near }
  if @flow is :running { none } else { :interrupted }
}

// ## Changing the bond time

// Whether the deadline has moved by the difference between the bond times. One that had passed
// need only have stayed passed.
pub spec fn Pump.has_deadline_moved_from(self, was: Pump) -> Bool {
  match was.deadline {
    none => @deadline is none
    some(deadline) if deadline > was.now => @deadline == deadline + @bond_time - was.bond_time
    some(_) => @is_cold()
  }
}

// Moves the deadline by the difference between the new time and the old, unless that would end a
// cold joint. For example, at 1300, with a bond time of 2700 and the latest concrete placed at 0:
//
//   new time  difference  deadline  withheld
//        180       -2520       180         0  The pour is now cold.
//       1800       +1620       180      1620  A deadline of 1800 would end that, so it stays.
//       2700        +900      1080      1620  1080 has passed too, so the deadline moves.
//       1500       -1200      1080       420  All of this comes out of what was withheld.
//       1000        -500      1000         0  So does 420 of this, and the rest moves the deadline.
pub fn Pump.change_bond_time(edit self, change: Int, bond_time: Seconds) {
  claim if change == old @bond_changes + 1 {
    succeeds and @bond_changes == change and @bond_time == bond_time
  } else {
    self == old self
      and succeeds == (change > 0 and change == old @bond_changes and bond_time == old @bond_time)
  }

  claim @has_deadline_moved_from(old self)

  // It begins a hold only if it makes a running pour cold, and it leaves any other as it is.
  claim if old @flow is :running and @is_cold() {
    @flow is :stopped and @hold == old @hold + 1 and @stopped_at == @now
  } else {
    @flow == old @flow and @hold == old @hold
  }

  if @check_change(change, bond_time) is :repeat { return }
  if bond_time < @bond_time {
    @shorten_deadline(@bond_time - bond_time)
  } else {
    @extend_deadline(bond_time - @bond_time)
  }

  @bond_time = bond_time
  @bond_changes = change
}

type BondChange = next | repeat

// The changes are numbered from 1, so a repeated or late copy can't move the deadline again.
fn Pump.check_change(self, change: Int, bond_time: Seconds) -> BondChange {
  if change == @bond_changes + 1 { return :next }
  if change == 0 or change != @bond_changes { fail Refusal.stale }
  if bond_time != @bond_time { fail Refusal.conflict }
  :repeat
}

// Only an override ends a cold joint, so if these seconds would, they're all withheld.
fn Pump.extend_deadline(edit self, seconds: Size) {
  deadline = @deadline else return
  if @is_cold() and deadline + seconds > @now {
    @withheld += seconds
  } else {
    @deadline = deadline + seconds
  }
}

// The seconds come out of those that were withheld first, since the deadline never had them.
fn Pump.shorten_deadline(edit self, seconds: Size) {
  deadline = @deadline else return
  taken_back = min(seconds, @withheld)
  earlier = deadline - (seconds - taken_back)
  if @flow is :running and earlier <= @now { @stop() }
  @deadline = earlier
  @withheld -= taken_back
}
