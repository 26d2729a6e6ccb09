// Keeps the store's thread saving until the server has stopped serving, and then for a few seconds
// more if clients have left commands behind.
import tasks
import ./inbox

const time_for_last_commands = 3s

const has_begun_key = tasks.Notify.new()

locked port WindDown = Signal { begin, has_begun }
default WindDown = Signal {}

type Signal { is_given: Bool = false }

fn Signal.begin(edit self) {
  @is_given = true
  has_begun_key.wake_all()
}

fn Signal.has_begun(self) -> Bool { @is_given }

// Call this once the last connection has ended.
pub fn begin() { WindDown.begin() }

// Returns when it's time to stop saving.
pub fn wait_for_end() {
  _ = has_begun_key.wait_until(forever, () => WindDown.has_begun())
  inbox.wait_until_none_left(time_for_last_commands)
}
