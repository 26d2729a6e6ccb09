// Holds the latest saved State for the connections, and wakes them whenever there may be something
// new to tell. They can't ask the store, since it stays locked during some of its calls on the
// disk.
import tasks
import ./state { State }

pub const key = tasks.Notify.new()

pub locked port News = Bulletin { announcements, announce, state, publish }

pub type Bulletin { saved: Frozen<State>, announcements: Int = 0 }

pub fn new(saved: Frozen<State>) -> Bulletin { Bulletin { saved } }

fn Bulletin.announcements(self) -> Int { @announcements }

fn Bulletin.announce(edit self) {
  @announcements += 1
  key.wake_all()
}

fn Bulletin.state(self) -> Frozen<State> { @saved }
fn Bulletin.publish(edit self, take saved: Frozen<State>) { @saved = saved }

// How many there have been. A connection that sees this go up may have something new to send.
pub fn announcements() -> Int { News.announcements() }

pub fn announce() { News.announce() }

// The passing of time brings holds and warnings, whether or not it can be saved.
pub fn announce_each_second() {
  while tasks.sleep(1s) is :woke { announce() }
}

pub fn state() -> Frozen<State> { News.state() }

pub fn publish(saved: Frozen<State>) { News.publish(saved) }
