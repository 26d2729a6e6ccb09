// Wakes the connections whenever there may be something new to tell them.
import tasks

pub const key = tasks.Notify.new()

shared port Editions = Counter { latest, next }
default Editions = Counter {}

type Counter { count: Int = 0 }

fn Counter.latest(self) -> Int { @count }

fn Counter.next(edit self) {
  @count += 1
  key.wake_all()
}

// A number that goes up with each announcement.
pub fn edition() -> Int { Editions.latest() }

pub fn announce() { Editions.next() }
