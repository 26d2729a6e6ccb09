// The server's time, and what a changed date or an outage does to it.
import server/scenarios { checkpoint, kill, move_clock, power_loss, start, stored_rows, wait }
import ../main {
  Shutdown, begin_pour, connect, does, receive, reply_to, send, shows, time_on, with_clock,
  with_server,
}

with scenarios

test "a test clock moves only when the site moves it, and only forward" {
  with_server(() => {
    expect connect("site-kim") == "OK site-kim clock=test time=0"
    _ = connect("truck-1")
    expect send("site-kim", "CLOCK 600") == "OK"
    expect send("site-kim", "CLOCK 600") == "OK"
    expect send("site-kim", "CLOCK 599") == "ERR stale"
    expect send("truck-1", "CLOCK 700") == "ERR denied"

    wait(5s)
    start([])
    expect connect("truck-2") == "OK truck-2 clock=test time=600"
  })
}

test "the real clock can't be set, and keeps its pace when the machine's date is set back" {
  with_clock(:real, () => {
    _ = connect("site-kim")
    began = time_on("site-kim")
    expect send("site-kim", "CLOCK {began + 60}") == "ERR denied"

    move_clock(1h)
    expect 3_600 <= time_on("site-kim") - began <= 3_601
    move_clock(-2h)
    wait(10s)
    expect 3_610 <= time_on("site-kim") - began <= 3_611
  })
}

test "time carries on from where it was if the date is set back a little during a restart" {
  with_clock(:real, () => {
    _ = connect("site-kim")
    began = time_on("site-kim")
    expect reply_to("site-kim", "OPEN slab pump-a 5400 2700 500 30") == "OK"
    wait(20s)
    kill()
    move_clock(-5s)
    start([])
    wait(10s)

    // It can lose the second that it hadn't yet saved, and the fraction of the one that it had.
    _ = connect("truck-1")
    expect 28 <= time_on("truck-1") - began <= 31
  })
}

type DateChange = Int where -600 <= it <= 600  // In minutes.
type OutageLength = Int where 0 <= it <= 180   // In minutes.
data Upset { date_change: DateChange, shutdown: Shutdown, outage: OutageLength }
type Upsets = List<Upset> where 1 <= it.size <= 4

// The date is set while the server is up, since otherwise it couldn't know how long it was down.
fn Upset.happen(self) {
  move_clock(1m * @date_change)
  wait(2s)
  @shutdown.happen()
  wait(1m * @outage, jumps: 1)
  start([])
}

test "during a pour, every second counts, whatever happens to the date and the server" (
  upsets: Upsets,
) {
  set_time_limit(120s)
  with_clock(:real, () => {
    _ = connect("site-kim")
    does("site-kim", ["OPEN slab pump-a 5400 2700 500 30"])
    began = time_on("site-kim")
    since = checkpoint()
    var date_error = 0, furthest_ahead = 0
    for i, upset in upsets {
      upset.happen()
      date_error += 60 * upset.date_change
      furthest_ahead = max(furthest_ahead, date_error)

      _ = connect("truck-1/{i}")
      counted_ms = 1_000 * (time_on("truck-1/{i}") - began - furthest_ahead)
      passed_ms = checkpoint().at - since.at - 1_000 * date_error  // A checkpoint goes by the date.
      expect (counted_ms - passed_ms).abs() <= 1_000
    }
  })
}

test "between pours, time never goes back, whatever happens to the date and the server" (
  upsets: Upsets,
) {
  set_time_limit(120s)
  with_clock(:real, () => {
    _ = connect("site-kim")
    var latest = time_on("site-kim")
    for i, upset in upsets {
      upset.happen()
      _ = connect("truck-1/{i}")
      time = time_on("truck-1/{i}")
      expect time >= latest
      latest = time
    }
  })
}

test "between pours, a slow date can be put right while the server is down" {
  with_clock(:real, () => {
    _ = connect("site-kim")
    began = time_on("site-kim")
    move_clock(-3h)
    wait(10s)
    kill()
    move_clock(3h)
    start([])

    _ = connect("truck-1")
    expect 10 <= time_on("truck-1") - began <= 11
  })
}

// ## What falls due during an outage

test "a deadline that passes while the server is down needs an override, which is logged" {
  with_clock(:real, () => {
    begin_pour(bond_time: 40, silence_limit: 10)
    power_loss()
    wait(1m)
    start([])
    greeting = connect("pump-a/again")
    expect greeting.contains("LOAD 101 do=hold") and greeting.contains("state=cold hold=2")
    expect reply_to("pump-a/again", "RESUME slab 2") == "ERR cold"

    since = checkpoint()
    warning = connect("site-kim/again").lines().first_where(line => line.starts_with("WARN"))
    (_, deadline) = (warning else "").cut_last('=')
    does("site-kim/again", ["OVERRIDE slab {deadline else ""}"])
    expect since.was_logged("site-kim") and since.was_logged("accepted a cold joint")
    expect send("pump-a/again", "RESUME slab 2").contains("LOAD 101 do=discharge")
  })
}

test "a longer bond time doesn't undo a deadline that passed while the server was down" {
  with_clock(:real, () => {
    begin_pour(bond_time: 40, silence_limit: 10)
    power_loss()
    wait(1m)
    start([])
    for name in ["site-kim/again", "pump-a/again"] { _ = connect(name) }
    does("site-kim/again", ["BOND slab 1 2700"])
    expect shows("pump-a/again", "POUR slab", "state=cold hold=2 bond=2700")
    expect reply_to("pump-a/again", "RESUME slab 2") == "ERR cold"
  })
}

test "a load that expires during an outage isn't cleared, even if the date was once set back" {
  with_clock(:real, () => {
    _ = connect("site-kim/first")
    move_clock(-3h)
    begin_pour(bond_time: 40, silence_limit: 10)
    power_loss()
    wait(2h)
    start([])
    expect not connect("truck-1/again").contains("do=discharge")

    _ = connect("pump-a/again")
    expect reply_to("pump-a/again", "RESUME slab 2") == "ERR cold"
  })
}

test "on the real clock a pass needs no message, and the patience runs during an outage" {
  with_clock(:real, () => {
    begin_pour(silence_limit: 3600, patience: 300, loads: 4, late: [102, 104])
    does("pump-a", ["DONE 101 8000 {time_on("pump-a")}"])
    power_loss()
    wait(295s)
    start([])
    expect connect("truck-2/again").contains("LOAD 102 do=proceed place=1")
    expect connect("truck-3/again").contains("LOAD 103 do=wait place=2")
    wait(3s)
    expect receive("truck-3/again") == ""
    wait(3s)
    expect receive("truck-3/again").contains("LOAD 103 do=discharge")
    expect receive("truck-2/again").ends_with(" passed=1")
  })
}

// ## A date that goes back during an outage

// Starts the server. If it refuses, returns how many seconds earlier it says that the date is.
fn try_to_start() -> Int? {
  since = checkpoint()
  start([])
  if since.exit_codes().is_empty() { return none }
  expect since.exit_codes() == [1] and since.output() == ""
  (before, _) = since.log_lines().join("\n").cut_text(" seconds earlier")
  before.words().last()?.to_int() else panic("it doesn't say how much earlier the date is")
}

test "the server won't start during a pour until a date that has gone back is put right" {
  with_clock(:real, () => {
    begin_pour(silence_limit: 300, loads: 1)
    power_loss()
    saved = (stored_rows("pours"), stored_rows("loads"))
    wait(2h)
    move_clock(-3h)
    for _ in 0..2 {
      expect try_to_start() is some(seconds) and 3_598 <= seconds <= 3_600
      expect (stored_rows("pours"), stored_rows("loads")) == saved
    }

    move_clock(3h)
    expect try_to_start() is none
    _ = connect("truck-1/again")
    expect shows("truck-1/again", "POUR slab", "state=cold")
    expect shows("truck-1/again", "LOAD 101", "do=leave place=pump stage=rejected reason=expired")
  })
}

// Sets the machine's date to this long after what it was at the checkpoint.
fn set_date(then: scenarios.Checkpoint, offset: Duration) {
  move_clock(Duration.from_ms(then.at - checkpoint().at) + offset)
}

// How the date after an outage compares with the date as it began, in seconds. The last save may
// have been up to two seconds before that, so the limit itself has a test of its own.
type FarBack = Int where 8 <= it <= 36_000
type BarelyBack = Int where 0 <= it <= 5
type Onward = Int where 0 <= it <= 36_000
type DateOnReturn = far_back(FarBack) | barely_back(BarelyBack) | onward(Onward)

type LastSave = of_the_time | of_a_command

data Outage {
  date_change: DateChange,  // This comes just before the last save.
  last_save: LastSave,
  shutdown: Shutdown,
  date_on_return: DateOnReturn,
}

type Outages = List<Outage> where 1 <= it.size <= 3

test "during a pour, the server counts an outage by the date, or won't start if that went back" (
  outages: Outages,
) {
  set_time_limit(120s)
  with_clock(:real, () => {
    begin_pour(silence_limit: 300, loads: 1)
    var pump: Text = "pump-a"
    for i, outage in outages {
      move_clock(1m * outage.date_change)
      match outage.last_save {
        :of_the_time => wait(2s)
        :of_a_command => does(pump, ["BEAT slab"])
      }

      time_before = time_on(pump)
      went_down = checkpoint()
      outage.shutdown.happen()
      seconds_down: Int = match outage.date_on_return {
        :far_back(seconds) => {
          set_date(went_down, -1s * seconds)
          expect try_to_start() is some(earlier) and seconds - 2 <= earlier <= seconds
          set_date(went_down, 1m)
          60
        }
        :barely_back(seconds) => {
          set_date(went_down, -1s * seconds)
          0
        }
        :onward(seconds) => {
          set_date(went_down, 1s * seconds)
          seconds
        }
      }

      expect try_to_start() is none
      pump = "pump-a/{i}"
      _ = connect(pump)
      expect (time_on(pump) - time_before - seconds_down).abs() <= 1
    }
  })
}

// This is what README.md says to do.
test "if it was the old date that was wrong, the server starts by that one, and keeps its pace" {
  with_clock(:real, () => {
    move_clock(24h)
    begin_pour(silence_limit: 300, loads: 1)
    before = time_on("pump-a")
    power_loss()
    wait(10m)
    move_clock(-24h)
    setback = try_to_start() else panic("it started")

    move_clock(1s * setback + 10m)
    expect try_to_start() is none
    move_clock(-1s * setback - 10m)
    wait(2s)
    kill()
    wait(1m)
    expect try_to_start() is none
    _ = connect("pump-a/again")
    expect (time_on("pump-a/again") - before - 662).abs() <= 1
  })
}

test "the date may be 5 seconds earlier than it was at the last save, and no more" {
  with_clock(:real, () => {
    begin_pour(silence_limit: 300, loads: 1)
    wait(each(0ms, 250ms, 500ms, 750ms))
    last_save = checkpoint()
    does("pump-a", ["BEAT slab"])
    kill()
    set_date(last_save, -5.2s)
    expect try_to_start() == 6
    set_date(last_save, -4.8s)
    expect try_to_start() is none
  })
}

test "the server starts if the date has gone back only a little, or between pours" {
  with_clock(:real, () => {
    begin_pour(silence_limit: 300, loads: 1)
    before = time_on("pump-a")
    kill()
    move_clock(-2s)
    expect try_to_start() is none
    for name in ["pump-a/again", "site-kim/again"] { _ = connect(name) }
    expect time_on("pump-a/again") >= before

    does("pump-a/again", ["DONE 101 0 {before}"])
    does("site-kim/again", ["FINISH slab"])
    kill()
    move_clock(-3h)
    expect try_to_start() is none
  })
}

test "a test clock starts whatever the date is, and its time isn't taken for a date" {
  with_server(() => {
    begin_pour(silence_limit: 300, loads: 1)
    does("site-kim", ["CLOCK 4000000000"])
    kill()
    move_clock(-3h)
    expect try_to_start() is none

    kill()
    move_clock(3h)
    start(["--listen", "127.0.0.1:8090", "--clock", "real"])
    expect connect("truck-1/again").contains("clock=real time=4000000000")
  })
}
