import ./client { Client }
import ./inbox { InboxId }
import ./pour { Terms }
import ./protocol { Command }

const site = Client { name: "site-kim", role: :site }
const pump = Client { name: "pump-a", role: :pump }
const truck = Client { name: "truck-1", role: :truck }

fn with_open_slab() -> State {
  var state = State.new()
  terms = Terms {
    pump: "pump-a",
    mix_life: 5400,
    opening_bond_time: 2700,
    rate: 500,
    silence_limit: 30,
  }

  state.open_pour("slab", terms)
  state
}

// Leaves a command waiting, on a connection of its own.
fn arrives(client: Client, command: Command, time: Time) -> Job {
  id = Inboxes.open(client)
  Inboxes.add(id, :request(:command(command)), time)
  Job { inbox: id, command, arrived: time }
}

fn ends(job: Job, outcome: Outcome) {
  note_outcome(job, outcome, with_open_slab())
  Inboxes.abandon(job.inbox)
  Inboxes.finish(job, outcome)
}

fn counts_from(command: Command, arrived: Time) -> Time {
  job = arrives(pump, command, arrived)
  time = heard_at(job, with_open_slab())
  ends(job, :refused(:stale))
  time
}

test "a sign of life doesn't overtake the pump's waiting lines, or the site's STOP of its pour" {
  for (client, command, expected) in [
    (pump, Command.beat("slab"), 10),
    (site, Command.stop("slab"), 10),
    (site, Command.stop("wall"), 20),
    (site, Command.call("101"), 20),
    (truck, Command.stop("slab"), 20),
  ] {
    waiting = arrives(client, command, 10)
    expect counts_from(:beat("slab"), 20) == expected
    ends(waiting, :saved)
    expect counts_from(:beat("slab"), 20) == 20
  }
}

test "a STOP that couldn't be saved counts until another STOP or a later RESUME is saved" {
  ends(arrives(truck, :stop("slab"), 5), :down)
  for time in [10, 12] { ends(arrives(each(pump, site), :stop("slab"), time), :down) }
  ends(arrives(pump, :resume("slab", 1), 9), :saved)
  expect counts_from(:beat("slab"), 20) == 10 and counts_from(:resume("slab", 1), 20) == 20

  ends(arrives(pump, each(Command.stop("slab"), Command.resume("slab", 1)), 10), :saved)
  expect counts_from(:beat("slab"), 20) == 20
}
