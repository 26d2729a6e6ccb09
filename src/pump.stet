// Whether a pour's pump may take concrete. Anything that interrupts it begins a hold, and only the
// pump's own RESUME ends one.
import bytes { Bytes }
import ./refusal { Refusal }
import ./units { Seconds, Time }

pub type Flow = running | stopped | silent

pub type Pump {
  pub readonly silence_limit: Seconds,
  pub readonly now: Time,
  pub readonly last_heard: Time,
  pub readonly flow: Flow = :stopped,  // A pour begins on hold, until its pump says it's ready.
  // The latest hold's number. RESUME has to quote it, so a late copy can't end a newer hold.
  pub readonly hold: Int = 1,
}
  // A pump that has gone silent doesn't count as running.
  claim if @flow is :running { @now < @last_heard + @silence_limit }
  claim every pub method except [resume] {
    if @flow is :running { old @flow is :running }
  }

pub Pump is Bytes

pub fn Pump.new(silence_limit: Seconds, now: Time) -> Pump {
  Pump { silence_limit, now, last_heard: now }
}

// Returns the first second at which the pump will be held, unless it's heard from again.
pub fn Pump.runs_until(self) -> Int { @last_heard + @silence_limit }

// Returns how the pump stands at a time that may not have been saved yet.
pub fn Pump.as_of(self, time: Time) -> Pump {
  var pump = self
  pump.advance(time)
  pump
}

pub fn Pump.advance(edit self, to: Time) {
  claim @now == max(old @now, to)

  if to <= @now { return }
  if @flow is :running and to >= @runs_until() {
    @flow = :silent
    @hold += 1
  }

  @now = to
}

// Records a sign of life. Nobody knows what happened during a silence, so the hold goes on.
pub fn Pump.hear(edit self) {
  @last_heard = @now
  if @flow is :silent { @flow = :stopped }
}

// Each stop begins a new hold, even during another, since it may be for a new fault.
pub fn Pump.stop(edit self) {
  claim @flow is :stopped and @hold > old @hold

  @flow = :stopped
  @hold += 1
}

pub fn Pump.resume(edit self, hold: Int) {
  claim succeeds == (hold == old @hold)
  claim if succeeds { @flow is :running } else { self == old self }

  if hold != @hold { fail Refusal.stale }
  @last_heard = @now
  @flow = :running
}
