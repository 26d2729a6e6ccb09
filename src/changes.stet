// Saves each change to the State, whether a client or the passing of time made it.
import error
import tasks
import server/rules
import server/saved_state
import ./client { Client }
import ./commands
import ./inbox { Inboxes, Job, Outcome }
import ./news
import ./protocol { Command }
import ./refusal { Refusal }
import ./signs_of_life
import ./site_clock
import ./state { database }
import ./units { Time }

// Saves the commands and the time, until it's canceled.
pub fn save_all(clock: site_clock.Kind) {
  _ = tasks.all(() => save_commands(clock), () => save_each_second(clock))
}

// The commands of different connections are saved side by side, so that they can share a sync.
fn save_commands(clock: site_clock.Kind) {
  tasks.workers(inbox.wait_for_job, job => {
    outcome = tasks.isolated(() => save(clock, job)) catch tasks.StopReport(_) { Outcome.down }
    saved = database.state()
    signs_of_life.note_outcome(job, outcome, saved)
    news.publish(saved)
    Inboxes.finish(job, outcome)
    if outcome is :saved { news.announce() }
  })
}

fn save(clock: site_clock.Kind, job: Job) -> Outcome {
  heard_at = signs_of_life.heard_at(job, database.state())
  submit(clock, job.inbox.client, job.command, heard_at) catch e {
    match e {
      Refusal(reason) => return :refused(reason)
      error.Error(failure) => {
        Log.line("can't save a change: {failure}")
        return :down
      }
    }
  }

  :saved
}

// Returns once the command's effects are on disk.
fn submit(clock: site_clock.Kind, client: Client, command: Command, heard_at: Time) {
  if command is :set_clock(_) and clock is :real { fail Refusal.denied }
  reading = site_clock.read(clock)
  database.change(rules.no_caller(), (state, tx) => {
    // No command is judged by a time before it arrived.
    claim before commands.run(judged, _, _, _) { judged.now >= reading.now }

    // The store is told to save a STOP even when memory is short.
    claim before commands.run(_, _, sent, _) {
      if sent is :stop(_) { saved_state.Tx.allow_when_full called }
    }

    if command is :stop(_) { tx.allow_when_full() }
    reading.record_in(edit state)
    commands.run(edit state, client, command, heard_at)
    if log_line(client, command) is some(line) { tx.log_after_commit(line) }
  })
}

// Returns what to log once the command is saved, for those whose sender has to be on record.
fn log_line(client: Client, command: Command) -> LogLine? {
  match command {
    :override(pour, deadline) => "{client.name} accepted a cold joint in {pour}, due at {deadline}"
    :call(load) => "{client.name} called load {load}"
    :bond(pour, change, seconds) =>
      "{client.name} set the bond time of {pour} to {seconds} seconds, as change {change}"
    else => none
  }
}

// The first save is at once, for whatever fell due while the server was down.
fn save_each_second(clock: site_clock.Kind) {
  var was_failing = false, pause = 0s
  while tasks.sleep(pause) is :woke {
    pause = 1s
    tick(clock) catch e {
      if not was_failing and not tasks.is_canceled() { Log.line("can't save the time: {e}") }
      was_failing = true
      continue
    }

    was_failing = false
  }
}

fn tick(clock: site_clock.Kind) {
  reading = site_clock.read(clock)
  saved = database.state()
  news.publish(saved)  // A change that failed may have been saved since.
  if reading.now <= saved.now { return }

  // Between pours there's nothing to save, as long as a restart could get the time from the date.
  follows_date = reading.lead == 0 and saved.clock_lead == 0
  if follows_date and saved.open_pour_names().is_empty() { return }
  database.change(rules.no_caller(), (state, tx) => {
    tx.allow_when_full()
    reading.record_in(edit state)
  })

  news.publish(database.state())
  news.announce()
}
