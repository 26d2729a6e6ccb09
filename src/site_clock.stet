// The time that loads expire by, and that deadlines pass by. It never goes back.
import ./state { database }
import ./units { Time }

// A test clock stands still until the site moves it with CLOCK.
pub type Kind = real | test

shared port Timekeeper = Ratchet { read }
default Timekeeper = Ratchet {}

// Follows the machine's date forward, but not back. If that's set back, it carries on at the pace
// of the steady clock, since concrete doesn't stop ageing while the date catches up.
type Ratchet { last: (Moment, MonotonicTime)? = none }

fn Ratchet.read(edit self, date: Moment, steady: MonotonicTime) -> Moment {
  (time, read_at) = @last else (date, steady)
  next = max(date, time + (steady - read_at))
  @last = (next, steady)
  next
}

pub fn now(kind: Kind) -> Time {
  saved = database.state().now
  match kind {
    :test => saved
    :real => {
      // The saved time is later than the date if that was set back while the server was down.
      date = max(Clock.now(), Moment.from_seconds(saved))
      seconds = Timekeeper.read(date, Clock.monotonic()).seconds()
      Time.of(seconds) else panic("the machine's date is after the year 9999")
    }
  }
}
