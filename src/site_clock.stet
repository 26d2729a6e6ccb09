// The time that loads expire by, and that deadlines pass by. It never goes back.
import ./news
import ./state { State }
import ./units { Time }

// A test clock stands still until the site moves it with CLOCK.
pub type Kind = real | test

locked port Timekeeper = Ratchet { read }
default Timekeeper = Ratchet {}

// Follows the machine's date forward, but not back. If that's set back, it carries on at the pace
// of the steady clock, since concrete doesn't stop ageing while the date catches up.
type Ratchet { last: (Moment, MonotonicTime)? = none }

fn Ratchet.read(edit self, date: Moment, steady: MonotonicTime, start: Moment) -> Moment {
  (time, read_at) = @last else (start, steady)
  next = max(date, time + (steady - read_at))
  @last = (next, steady)
  next
}

// `lead` is how many seconds the time is ahead of the machine's date.
pub data Reading { now: Time, date: Moment, lead: Int }

pub fn read(kind: Kind) -> Reading {
  saved = news.state()
  date = Clock.now()
  match kind {
    :test => Reading { now: saved.now, date, lead: saved.clock_lead }
    :real => {
      time = Timekeeper.read(date, Clock.monotonic(), time_at_start(saved, date))
      Reading {
        now: Time.of(time.seconds()) else panic("the machine's date is after the year 9999"),
        date,
        lead: (time - date + 500ms).seconds(),
      }
    }
  }
}

pub fn now(kind: Kind) -> Time { read(kind).now }

// Every change begins with this, so that a restart can work out the outage from the last save.
pub fn Reading.record_in(self, edit state: State) {
  state.advance(@now)
  state.last_date = @date
  state.clock_lead = @lead
}

// ## Starting

const max_setback = 5s

// Returns how many seconds earlier the date is than at the last save, if that rules out a start.
// The outage could then have been of any length, so any load or surface could be past its time.
pub fn setback_during_pour(saved: State, date: Moment) -> Int? {
  if saved.open_pour_names().is_empty() { return none }
  last_date = saved.last_date else Moment.from_seconds(saved.now - saved.clock_lead)
  setback = last_date - date
  if setback > max_setback { setback.ms().ceil_div(1_000) } else { none }
}

// During a pour the clock keeps its lead, so that the time that the server was down counts in full.
// Between pours it lets the date catch up.
fn time_at_start(saved: State, date: Moment) -> Moment {
  lead = if saved.open_pour_names().is_empty() { 0 } else { saved.clock_lead }
  max(date + Duration.from_seconds(lead), Moment.from_seconds(saved.now))
}
