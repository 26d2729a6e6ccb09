// Holds the latest saved State for the connections, and wakes them whenever there may be something
// new to tell. They can't ask the store, since it stays locked during some of its calls on the
// disk.
import tasks
import ./state { State }

pub const key = tasks.Notify.new()

pub locked port Editions = Bulletin { latest, next, state, publish }

pub type Bulletin { saved: Frozen<State>, count: Int = 0 }

pub fn new(saved: Frozen<State>) -> Bulletin { Bulletin { saved } }

fn Bulletin.latest(self) -> Int { @count }

fn Bulletin.next(edit self) {
  @count += 1
  key.wake_all()
}

fn Bulletin.state(self) -> Frozen<State> { @saved }
fn Bulletin.publish(edit self, take saved: Frozen<State>) { @saved = saved }

// A number that goes up with each announcement.
pub fn edition() -> Int { Editions.latest() }

pub fn announce() { Editions.next() }

// The passing of time brings holds and warnings, whether or not it can be saved.
pub fn announce_each_second() {
  while tasks.sleep(1s) is :woke { announce() }
}

pub fn state() -> Frozen<State> { Editions.state() }

pub fn publish(saved: Frozen<State>) { Editions.publish(saved) }
