// Dates each sign of life from a pump. Its truck stays cleared for one silence limit after that, so
// a date that's too late could keep the truck cleared after the pump has stopped or gone quiet.
//
// However long a command waits for the disk, it counts from the earliest of these times:
// 1. When it reached the server, or the earliest that it could have, if it was left in its socket.
// 2. When the pump's oldest waiting line did, since a STOP that's still unread may be behind that.
// 3. When the site's STOP of the pump's pour did, if that's still waiting.
// 4. When any STOP of that pour did, if it couldn't be saved. This one doesn't apply to a RESUME.
//
// Without the last three, a pump that kept talking could outrun a STOP that hasn't been saved.
import ./commands
import ./inbox { Inboxes, Job, Outcome }
import ./refusal { Refusal }
import ./site_clock
import ./state { State }
import ./units { Name, Time }

// Returns the time that a command counts from, as a sign of life for its sender's open pour.
pub fn heard_at(job: Job, saved: State) -> Time {
  pump = job.inbox.client
  pour = saved.open_pour_of(pump.name) else return job.arrived
  var time = job.arrived
  if job.command is not :resume(_, _) and FailedStops.arrival(pour) is some(stopped) {
    time = min(time, stopped)
  }

  if Inboxes.oldest_line_from(pump) is some(waiting) { time = min(time, waiting) }
  Inboxes.oldest_site_stop(pour, before: time) else time
}

// ## When a line arrived

// Dates the lines of one connection as they're read.
pub type Arrivals { clock: site_clock.Kind, unread_since: Time? = none }

pub fn Arrivals.new(clock: site_clock.Kind) -> Arrivals { Arrivals { clock } }

// The reader has had to stop, so what it reads next may have arrived at any time from now on.
pub fn Arrivals.fall_behind(edit self) { @unread_since = @earliest_time() }

// The socket has no more whole lines in it.
pub fn Arrivals.catch_up(edit self) { @unread_since = none }

pub fn Arrivals.is_behind(self) -> Bool { @unread_since is not none }

// Returns the earliest that the line which has just been read could have reached the server.
pub fn Arrivals.earliest_time(self) -> Time { @unread_since else site_clock.now(@clock) }

// ## STOPs that couldn't be saved

locked port FailedStops = StopTimes { arrival, add, remove, remove_up_to }
default FailedStops = StopTimes {}

// When each pour's first STOP that got `ERR down` arrived. A restart forgets these.
type StopTimes { by_pour: Map<Name, Time> = Map() }

fn StopTimes.arrival(self, pour: Name) -> Time? { @by_pour.get(pour) }
fn StopTimes.add(edit self, pour: Name, arrived: Time) { _ = @by_pour.get_or_insert(pour, arrived) }
fn StopTimes.remove(edit self, pour: Name) { _ = @by_pour.swap_remove(pour) }

fn StopTimes.remove_up_to(edit self, pour: Name, time: Time) {
  if @arrival(pour) is some(stopped) and stopped <= time { @remove(pour) }
}

// A failed STOP counts until another STOP of that pour is saved, or a RESUME that didn't arrive
// before it. Call this while the job is still in its inbox, so that a STOP counts throughout.
pub fn note_outcome(job: Job, outcome: Outcome, saved: State) {
  match job.command {
    :stop(pour) if outcome is :down and is_allowed(job, saved) => FailedStops.add(pour, job.arrived)
    :stop(pour) if outcome is :saved => FailedStops.remove(pour)
    :resume(pour, _) if outcome is :saved => FailedStops.remove_up_to(pour, job.arrived)
    else => {}
  }
}

fn is_allowed(job: Job, saved: State) -> Bool {
  commands.may_send(saved, job.inbox.client, job.command) catch Refusal(_) { false }
}
