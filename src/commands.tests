import ./board

// Carries out a line's command on a draft, as changes.stet does but with no disk, and returns the
// reply that the client would get.
fn State.send(edit self, sender: Str, line: Str) -> Text {
  client = Client.named(sender) else panic("the sender's name has no role")
  request = protocol.parse(line) catch reason { return "ERR {reason.name}" }
  :command(command) = request else panic("it isn't a command")
  var draft = copy self
  run(edit draft, client, command, @now) catch reason { return "ERR {reason.name}" }
  self = draft
  "OK"
}

// Sends commands that all have to be accepted.
fn State.does(edit self, sender: Str, lines: [Str]) {
  for line in lines { expect @send(sender, line) == "OK" }
}

fn State.wait_until(edit self, time: Int) { @does("site-kim", ["CLOCK {time}"]) }

// Mixes 8,000 litres for the slab, which take 960 seconds to pump, and brings them to the site.
fn State.deliver(edit self, truck: Str, id: Str) {
  @does(truck, ["MIX {id} slab 8000 {@now}", "DEPART {id}", "ARRIVE {id}"])
}

// Whether the line has all of these fields.
fn has_fields(line: Str, fields: Str) -> Bool {
  fields.words().all(field => line.words().has(field))
}

fn State.slab_has(self, fields: Str) -> Bool {
  has_fields(board.pour_line("slab", @pour("slab"), @now), fields)
}

fn State.slab_warning(self) -> Text {
  (board.warning_line("slab", @pour("slab"), @now) else "").trim_end()
}

fn State.load_has(self, id: Name, fields: Str) -> Bool {
  has_fields(board.load_line(self, id, @now), fields)
}

// A mix lasts 90 minutes, and the surface 45. The pump moves 500 litres a minute, and only has to
// speak once a day.
const open_slab = "OPEN slab pump-a 5400 2700 500 86400"

const open_watchful_slab = "OPEN slab pump-a 5400 2700 500 30"

// A pour whose pump is running, at time 0.
fn running(open: Str = open_slab) -> State {
  var state = State.new()
  state.does("site-kim", [open])
  state.does("pump-a", ["RESUME slab 1"])
  state
}

// Load 101 is discharging at time 0, with 102 waiting behind it.
fn two_on_site(bond_time: Int = 2700) -> State {
  var state = running("OPEN slab pump-a 5400 {bond_time} 500 3600")
  state.deliver("truck-1", "101")
  state.deliver("truck-2", "102")
  state
}

test "a malformed command is refused" {
  var state = State.new()
  expect state.send("site-kim", each("", "open", "POUR slab")) == "ERR unknown"
  for line in [
    "OPEN slab",
    "OPEN slab boom 5400 2700 500 30",
    "CLOCK 253402300800",
    "DONE one 100001 0",
    "RELEASE slab",
    "RELEASE slab two",
    "CALL",
    "CALL one two",
    "BOND slab 1800",
    "BOND slab -1 1800",
    "BOND slab 1 1800 1800",
    "OPEN sl/ab pump-a 5400 2700 500 30",
    "OPEN slab truck-1 5400 2700 500 30",
    "OPEN slab pump-a 0 2700 500 30",
    "OPEN slab pump-a 5400 -1 500 30",
    "OPEN slab pump-a 5400 2700 0 30",
    "OPEN slab pump-a 5400 2700 500 99999999999999999999",
    "OPEN slab pump-a 5400 2700 500 30 604801",
    "OPEN slab pump-a 5400 2700 500 30 -1",
    "OPEN slab pump-a 5400 2700 500 30 none",
    "OPEN slab pump-a 5400 2700 500 30 300 300",
  ] {
    expect state.send("site-kim", line) == "ERR bad"
  }
}

test "a command's form is checked first, then its sender's role, and then what it names" {
  var state = two_on_site()
  expect state.send("pump-a", "BOND slab 1 0") == "ERR bad"
  for line in ["RELEASE deck 1", "FINISH deck", "OVERRIDE deck 0", "MIX 103 slab 0 0"] {
    expect state.send("pump-a", line) == "ERR denied"
  }

  expect state.send(each("pump-a", "truck-1"), each("STOP deck", "DONE 999 0 0")) == "ERR missing"
}

test "only the site opens and finishes a pour" {
  var state = State.new()
  state.does("site-kim", [open_slab])
  expect state.send(each("pump-a", "truck-1"), each(open_slab, "FINISH slab")) == "ERR denied"
}

test "a repeated OPEN doesn't change a pour's terms, or open it again" {
  var state = State.new()
  state.does("site-kim", [open_slab, open_slab, "FINISH slab", "FINISH slab", open_slab])
  for terms in [
    "pump-b 5400 2700 500 86400",
    "pump-a 9000 2700 500 86400",
    "pump-a 5400 2701 500 86400",
    "pump-a 5400 2700 501 86400",
    "pump-a 5400 2700 500 86401",
  ] {
    expect state.send("site-kim", "OPEN slab {terms}") == "ERR conflict"
  }

  expect state.slab_has("state=finished")
}

test "32 pours can be open at once" {
  var state = State.new()
  for i in 0..32 {
    state.does("site-kim", ["OPEN pour-{i} pump-{i} 5400 2700 500 30"])
  }

  expect state.send("site-kim", open_slab) == "ERR full"
  state.does("site-kim", ["FINISH pour-0", open_slab])
}

// ## Holds

test "only a pour's own pump speaks for it, though the site can stop it" {
  var state = running()
  line = each("BEAT slab", "STOP slab", "RESUME slab 1")
  expect state.send(each("pump-b", "truck-1"), line) == "ERR denied"
  expect state.send("site-kim", line) == if line == "STOP slab" { "OK" } else { "ERR denied" }
}

test "a silent pump is held, and stays held until it resumes" {
  var state = running(open_watchful_slab)
  state.wait_until(29)
  state.does("pump-a", ["BEAT slab"])
  state.wait_until(58)
  expect state.slab_has("state=running")
  state.wait_until(59)
  expect state.slab_has("state=silent hold=2")

  state.does("pump-a", ["BEAT slab"])
  expect state.slab_has("state=stopped hold=2")
  state.does("pump-a", ["RESUME slab 2", "RESUME slab 2"])
  expect state.slab_has("state=running")
}

// Carries out a command of the pump's that has been waiting since this time.
fn State.takes_from(edit self, arrived: Time, command: Command) {
  run(edit self, Client { name: "pump-a", role: :pump }, command, arrived)
}

test "a sign of life that had to wait counts from when it arrived" {
  var state = running(open_watchful_slab)
  state.deliver("truck-1", "one")
  state.wait_until(20)
  for arrived in [10, 5] { state.takes_from(arrived, :beat("slab")) }
  expect state.load_has("one", "do=discharge until=40")

  state.wait_until(50)
  state.takes_from(20, :resume("slab", 2))
  expect state.slab_has("state=silent hold=3") and state.load_has("one", "do=hold")
  state.takes_from(21, :resume("slab", 3))
  expect state.slab_has("state=running hold=3") and state.load_has("one", "do=discharge until=51")
}

test "a late RESUME can't end a newer hold" {
  var state = running()
  state.does("pump-a", ["STOP slab"])
  (sender, held) = each(("site-kim", "halted"), ("pump-a", "stopped"))
  state.does(sender, ["STOP slab"])
  expect state.send("pump-a", "RESUME slab {each(1, 2, 4)}") == "ERR stale"
  expect state.slab_has("state={held} hold=3")
}

type PourTime = Int where 0 <= it <= 3000
type PumpMessage = beat | pumped | done | stop | resume

// A line goes by the saved state and the present time, while earlier commands may still be on their
// way to the disk. So the two times here come in either order.
test "no number that a POUR line has given can end a STOP that's saved after it" (
  shown_at: PourTime,
  sent_at: PourTime,
  messages: List<PumpMessage>,
) {
  var state = running(each(open_slab, open_watchful_slab))
  state.deliver("truck-1", "one")
  line = board.pour_line("slab", state.pour("slab"), shown_at)
  hold = line.words().filter_map(word => word.strip_prefix("hold=")).first()
    else panic("a POUR line has a hold")

  state.wait_until(sent_at)
  for message in messages {
    _ = state.send("pump-a", match message {
      :beat => "BEAT slab"
      :pumped => "PUMPED one 500 {sent_at}"
      :done => "DONE one 8000 {sent_at}"
      :stop => "STOP slab"
      :resume => "RESUME slab {state.pour("slab").pump.hold}"
    })
  }

  state.does("site-kim", ["STOP slab"])
  expect state.send("pump-a", "RESUME slab {hold}")
    == if sent_at < 2700 { "ERR stale" } else { "ERR cold" }
  expect state.send("site-kim", "RELEASE slab {hold}") == "ERR stale"
}

test "a finished pour can't be resumed" {
  var state = running()
  state.does("site-kim", ["FINISH slab"])
  expect state.send("pump-a", "RESUME slab 1") == "ERR ended"
}

// ## Loads

test "a load goes from mixing to travel to waiting, and never skips a stage or goes back" {
  var state = State.new()
  state.does("site-kim", [open_slab])
  state.does("truck-1", ["MIX one slab 8000 0"])
  expect state.send("truck-1", "ARRIVE one") == "ERR turn"
  expect state.load_has("one", "stage=mixing expires=5400")

  state.does("truck-1", ["DEPART one", "DEPART one"])
  expect state.load_has("one", "stage=travel")
  state.does("truck-1", ["ARRIVE one", "ARRIVE one", "DEPART one", "MIX one slab 8000 0"])
  expect state.load_has("one", "stage=waiting")
  expect state.pour("slab").queue.size == 1
}

test "a load that can't be booked, or isn't the sender's, is refused" {
  var state = running()
  state.does("truck-1", ["MIX one slab 8000 0"])
  for (sender, line, refusal) in [
    ("truck-1", "MIX one slab 7000 0", "conflict"),
    ("truck-2", "MIX one slab 8000 0", "conflict"),
    ("truck-1", "MIX two slab 8000 0", "busy"),
    ("truck-2", "MIX two wall 8000 0", "missing"),
    ("truck-2", "MIX two slab 8000 1", "future"),
    ("truck-2", "MIX two slab 0 0", "bad"),
    ("pump-a", "MIX two slab 8000 0", "denied"),
    ("truck-2", "DEPART one", "denied"),
    ("truck-2", "CANCEL one", "denied"),
    ("truck-2", "DEPART two", "missing"),
    ("site-kim", "FINISH slab", "busy"),
  ] {
    expect state.send(sender, line) == "ERR {refusal}"
  }
}

// 8,001 litres take just over 960 seconds, which counts as 961.
test "a load is rejected as soon as it couldn't be emptied before it expires" {
  var state = running()
  state.does("truck-1", ["MIX one slab 8001 0", "DEPART one"])
  state.wait_until(5400 - 962)
  expect state.load_has("one", "stage=travel")
  state.wait_until(5400 - 961)
  expect state.load_has("one", "stage=rejected reason=too_late")
  expect state.send("truck-1", "ARRIVE one") == "ERR ended"
}

test "a load ages from when it was mixed, however late the server hears of it" {
  var state = running()
  state.wait_until(5400)
  state.does("truck-1", ["MIX one slab 8000 0"])
  expect state.load_has("one", "stage=rejected reason=expired")
}

test "a canceled load frees its truck, and a repeated MIX doesn't bring it back" {
  var state = running()
  state.does("truck-1", ["MIX one slab 8000 0"])
  state.does(each("truck-1", "site-kim"), ["CANCEL one", "CANCEL one"])
  state.does("truck-1", ["MIX one slab 8000 0", "MIX two slab 8000 0"])
  expect state.load_has("one", "stage=rejected reason=canceled")
  expect state.pour("slab").queue.size == 1
}

// ## Discharging

test "trucks get the pump in the order that their loads were booked" {
  var state = running()
  state.does("truck-1", ["MIX one slab 8000 0", "DEPART one"])
  state.deliver("truck-2", "two")
  expect state.load_has("one", "do=proceed place=1") and state.load_has("two", "do=wait place=2")
  expect state.send("pump-a", each("PUMPED two 10 0", "DONE two 8000 0")) == "ERR turn"

  state.does("truck-1", ["ARRIVE one"])
  expect state.load_has("one", "do=discharge until=2700") and state.load_has("two", "do=wait")
  state.does("pump-a", ["PUMPED one 8000 0"])
  expect state.load_has("one", "do=leave place=pump stage=done")
  expect state.load_has("two", "do=wait")

  state.does("pump-a", ["DONE one 8000 0"])
  expect state.load_has("two", "do=discharge")
}

test "the next truck goes ahead once a late one is canceled" {
  var state = running()
  state.does("truck-1", ["MIX one slab 8000 0"])
  state.deliver("truck-2", "two")
  state.does("site-kim", ["CANCEL one"])
  expect state.load_has("two", "do=discharge")
}

test "a load is counted once, however its messages are repeated" {
  var state = running()
  state.deliver("truck-1", "one")
  state.deliver("truck-2", "two")
  state.does("pump-a", ["PUMPED one 500 0", "PUMPED one 500 0", "PUMPED one 100 0"])
  expect state.load_has("one", "placed=500")
  expect state.send("pump-a", "DONE one 499 0") == "ERR conflict"
  expect state.send("pump-a", each("PUMPED one 8001 0", "DONE one 8001 0")) == "ERR over"

  state.does("pump-a", ["DONE one 7000 0", "DONE one 7000 0"])
  state.does("truck-1", ["MIX one slab 8000 0"])
  expect state.send("pump-a", "DONE one 8000 0") == "ERR conflict"
  expect state.send("pump-a", "PUMPED one 8000 0") == "ERR ended"
  expect state.slab_has("loads=1 placed=7000")
  expect state.load_has("one", "stage=done placed=7000") and state.load_has("two", "do=discharge")
}

test "a stop holds the truck on the pump and those that follow" {
  var state = running()
  state.deliver("truck-1", "one")
  state.deliver("truck-2", "two")
  state.does("truck-3", ["MIX three slab 8000 0"])
  state.does("pump-a", ["STOP slab"])
  expect state.load_has(each("one", "two", "three"), "do=hold")
  expect state.load_has("two", "place=1") and state.load_has("three", "place=2")

  state.does("pump-a", ["DONE one 0 0"])
  expect state.load_has("two", "do=hold place=1") and state.slab_has("loads=0")
  state.does("pump-a", ["RESUME slab 2"])
  expect state.load_has("two", "do=discharge") and state.load_has("three", "do=proceed")
}

test "a clearance lasts only while the pump is heard from" {
  var state = running(open_watchful_slab)
  state.deliver("truck-1", "one")
  state.wait_until(20)
  state.does("pump-a", ["PUMPED one 100 0"])
  expect state.load_has("one", "do=discharge until=50")
  expect has_fields(board.load_line(state, "one", 50), "do=hold")

  // The site's word isn't a sign of life from the pump.
  state.deliver("truck-2", "two")
  state.wait_until(40)
  state.does("site-kim", ["DONE one 200 0"])
  expect state.load_has("two", "do=discharge until=50")
}

// The pump said DONE of load 101 at 10, and 102 is discharging. It's now 35.
fn after_a_done() -> State {
  var state = running(open_watchful_slab)
  state.deliver("truck-1", "101")
  state.deliver("truck-2", "102")
  state.wait_until(10)
  state.does("pump-a", ["DONE 101 8000 10"])
  state.wait_until(35)
  state
}

test "a pump's repeated DONE is a sign of life, and nothing more" {
  var state = after_a_done()
  state.does("pump-a", ["DONE 101 8000 10"])
  state.wait_until(40)
  expect state.slab_has("state=running hold=1 deadline=2710 overrides=0 loads=1 placed=8000")
  expect state.load_has("102", "do=discharge until=65") and state.pour("slab").freed_at == 10

  state.wait_until(65)
  expect state.slab_has("state=silent hold=2")
  state.does("pump-a", ["DONE 101 8000 10"])
  expect state.slab_has("state=stopped hold=2") and state.load_has("102", "do=hold")
}

test "the site's repeated DONE and the pump's refused one aren't signs of life" {
  var state = after_a_done()
  state.does("site-kim", ["DONE 101 8000 10"])
  expect state.send("pump-a", "DONE 101 7000 10") == "ERR conflict"
  state.wait_until(40)
  expect state.slab_has("state=silent hold=2")
}

test "a DONE that's repeated from a finished pour gets OK, and doesn't speak for the pump's next" {
  var state = after_a_done()
  state.does("site-kim", ["DONE 102 0 35", "FINISH slab", "OPEN wall pump-a 5400 2700 500 30"])
  state.does("pump-a", ["RESUME wall 1"])
  state.wait_until(60)
  state.does("pump-a", ["DONE 101 8000 10"])
  state.wait_until(65)
  expect state.pour("wall").pump.flow is :silent
}

test "a load that's rejected on the pump keeps the pump until its truck has pulled away" {
  var state = running()
  state.deliver("truck-1", "one")
  state.does("pump-a", ["PUMPED one 7500 0", "STOP slab"])
  state.wait_until(5400 - 60)
  state.deliver("truck-2", "two")
  state.does("site-kim", ["OVERRIDE slab 2700"])
  state.does("pump-a", ["RESUME slab 2"])
  expect state.load_has("one", "do=leave place=pump stage=rejected reason=too_late")
  expect state.load_has("two", "do=wait")
  expect state.send("truck-1", "MIX three slab 8000 0") == "ERR busy"

  state.does("pump-a", ["DONE one 7500 0"])
  expect state.load_has("two", "do=discharge") and state.slab_has("loads=1 placed=7500")
}

// Otherwise a new pour could be opened on that pump, and clear a second truck.
test "a pour can't be finished while a truck is on its pump, even an empty or a rejected one" {
  var state = running()
  state.deliver("truck-1", "one")
  (sender, line) =
    each(("pump-a", "BEAT slab"), ("pump-a", "PUMPED one 8000 0"), ("truck-1", "CANCEL one"))
  state.does(sender, [line])
  expect state.send("site-kim", "FINISH slab") == "ERR busy"
  expect state.send("site-kim", "OPEN wall pump-a 5400 2700 500 30") == "ERR busy"
}

test "an emptied load can't be canceled" {
  var state = running()
  state.deliver("truck-1", "one")
  state.does("pump-a", ["PUMPED one 8000 0"])
  expect state.send("site-kim", "CANCEL one") == "ERR ended"
}

test "a clearance runs out when the rest of the load could no longer be emptied in time" {
  var state = running()
  state.wait_until(4000)
  state.does("truck-1", ["MIX one slab 8000 0", "DEPART one", "ARRIVE one"])
  expect state.load_has("one", "do=discharge until=4440")
  state.wait_until(4400)
  state.does("pump-a", ["PUMPED one 1000 4400"])
  expect state.load_has("one", "do=discharge until=4560")
  state.wait_until(4560)
  expect state.load_has("one", "do=leave stage=rejected reason=too_late")

  state.does("pump-a", ["PUMPED one 1200 4560"])
  expect state.load_has("one", "placed=1200") and state.slab_has("deadline=7100")
}

// ## Cold joints

test "the deadline runs from the latest fresh concrete, and a repeated report doesn't move it" {
  var state = running()
  state.wait_until(100)
  expect state.slab_has("deadline=none")
  state.deliver("truck-1", "one")
  expect state.slab_has("deadline=2800")

  state.wait_until(300)
  state.does("pump-a", ["PUMPED one 500 200"])
  expect state.slab_has("deadline=2900")
  state.does("pump-a", ["PUMPED one 500 300", "PUMPED one 600 150", "BEAT slab"])
  expect state.send("pump-a", "PUMPED one 700 301") == "ERR future"
  expect state.slab_has("deadline=2900")
  state.does("pump-a", ["DONE one 8000 300"])
  expect state.slab_has("deadline=3000")
}

// The pump has to speak every 5 minutes. Load 101 is discharging at time 0, so the deadline is
// 2700.
fn discharging() -> State {
  var state = running("OPEN slab pump-a 5400 2700 500 300")
  state.deliver("truck-1", "101")
  state
}

test "a trickle during a hold is counted, but doesn't put off the cold joint" {
  var state = discharging()
  state.wait_until(200)
  state.does("pump-a", ["PUMPED 101 2000 200", "STOP slab"])
  expect state.slab_has("deadline=2900")

  state.wait_until(2600)
  (sender, verb) = each(("pump-a", "PUMPED"), ("pump-a", "DONE"), ("site-kim", "DONE"))
  state.does(sender, ["{verb} 101 2200 2600"])
  expect state.load_has("101", "placed=2200") and state.slab_has("state=stopped hold=2")
  expect state.slab_warning() == "WARN slab level=urgent deadline=2900"

  state.wait_until(2900)
  expect state.send("pump-a", "RESUME slab 2") == "ERR cold"
}

test "after a silence, only concrete from up to when the limit ran out moves the deadline" {
  var state = discharging()
  state.wait_until(1000)
  state.does("pump-a", ["PUMPED 101 2000 300"])
  expect state.slab_has("deadline=3000")

  state.does("pump-a", ["STOP slab", "PUMPED 101 2050 301", "DONE 101 2100 1000"])
  expect state.slab_has("state=stopped hold=3 deadline=3000 overrides=0 loads=1 placed=2100")
}

test "a late report from before a STOP moves the deadline, and so does any once the pump resumes" {
  var state = discharging()
  state.wait_until(200)
  state.does("pump-a", ["STOP slab"])
  state.wait_until(1000)
  state.does("pump-a", ["PUMPED 101 2000 200"])
  expect state.slab_has("state=stopped deadline=2900")

  state.does("pump-a", ["RESUME slab 2", "PUMPED 101 2100 1000"])
  expect state.slab_has("deadline=3700")

  state.wait_until(1100)
  state.does("pump-a", ["STOP slab", "PUMPED 101 2200 1100"])
  expect state.slab_has("deadline=3800")
}

test "a trickle that's only reported after the pump has resumed moves the deadline" {
  var state = discharging()
  state.wait_until(200)
  state.does("pump-a", ["STOP slab"])
  state.wait_until(2650)
  state.does("pump-a", ["RESUME slab 2"])
  if each(false, true) { state.does("pump-a", ["STOP slab"]) }
  state.does("pump-a", ["PUMPED 101 200 2600"])
  expect state.slab_has("deadline=5300")
}

type Interruption = pump_stop | site_stop | silence
type Pause = Int where 0 <= it <= 600
type Lateness = Int where 0 <= it <= 900

// What may be said during a hold, after a pause. A report is of one more litre, placed `ago`.
type Remark = beat | stop | site_stop | pumped(ago: Lateness) | done(ago: Lateness)

test "whatever is said during a hold, the surface is cold one bond time after the pump last ran" (
  interruption: Interruption,
  remarks: List<(Pause, Remark)>,
) {
  var state = discharging()
  state.wait_until(200)
  match interruption {
    :pump_stop => state.does("pump-a", ["STOP slab"])
    :site_stop => state.does("site-kim", ["STOP slab"])
    :silence => state.wait_until(300)
  }

  stopped_at = state.now
  for i, (pause, remark) in remarks {
    state.wait_until(state.now + pause)
    _ = match remark {
      :beat => state.send("pump-a", "BEAT slab")
      :stop => state.send("pump-a", "STOP slab")
      :site_stop => state.send("site-kim", "STOP slab")
      :pumped(ago) => state.send("pump-a", "PUMPED 101 {i + 1} {max(state.now - ago, 0)}")
      :done(ago) => state.send("site-kim", "DONE 101 {i + 1} {max(state.now - ago, 0)}")
    }
  }

  state.wait_until(max(state.now, stopped_at + 2700))
  expect state.slab_has("state=cold")
}

test "warnings come at a stop, and with a half and a quarter of the bond time left" {
  var state = running()
  state.deliver("truck-1", "one")
  expect state.slab_warning() == ""
  state.does("pump-a", ["STOP slab"])
  for (time, level) in [
    (1349, "interrupted"),
    (1350, "near"),
    (2024, "near"),
    (2025, "urgent"),
    (2699, "urgent"),
    (2700, "cold"),
  ] {
    state.wait_until(time)
    expect state.slab_warning() == "WARN slab level={level} deadline=2700"
  }
}

test "the half and the quarter of the bond time are rounded up" {
  var state = two_on_site(bond_time: 101)
  state.wait_until(49)
  expect state.slab_warning() == ""
  for (time, level) in [
    (50, "near"),
    (74, "near"),
    (75, "urgent"),
    (100, "urgent"),
    (101, "cold"),
  ] {
    state.wait_until(time)
    expect state.slab_warning() == "WARN slab level={level} deadline=101"
  }
}

test "a canceled load is counted but doesn't move the deadline, and the site's DONE is final" {
  var state = two_on_site()
  state.does("site-kim", ["CLOCK 900", "CANCEL 101"])
  state.does("pump-a", ["DONE 101 7000 899"])
  expect state.slab_has("deadline=2700 loads=1 placed=7000")
  expect state.load_has("102", "do=discharge until=2700")

  state.does("site-kim", ["DONE 102 0 900"])
  expect state.send("pump-a", "DONE 102 250 899") == "ERR conflict"
  state.does("site-kim", ["FINISH slab"])
  expect state.slab_has("state=finished loads=1 placed=7000")
}

test "a pump can resume by itself until the second before the deadline" {
  var state = running()
  state.deliver("truck-1", "one")
  state.does("pump-a", ["STOP slab"])
  state.wait_until(2699)
  expect state.send("site-kim", "OVERRIDE slab 2700") == "ERR early"
  state.does("pump-a", ["RESUME slab 2"])
  expect state.load_has("one", "do=discharge until=2700")
}

test "after a gap between trucks, it takes the site's override and then the pump's resume" {
  var state = running()
  state.deliver("truck-1", "one")
  state.does("pump-a", ["DONE one 8000 0"])
  state.wait_until(1350)
  expect state.slab_warning() == "WARN slab level=near deadline=2700"
  state.wait_until(2700)
  state.deliver("truck-2", "two")
  expect state.slab_has("state=cold hold=2") and state.load_has("two", "do=hold")
  expect state.send("pump-a", "RESUME slab 2") == "ERR cold"
  expect state.send(each("pump-a", "truck-2"), "OVERRIDE slab 2700") == "ERR denied"

  state.does("site-kim", ["OVERRIDE slab 2700"])
  expect state.slab_has("state=stopped deadline=5400 overrides=1")
  expect state.load_has("two", "do=hold")
  state.does("pump-a", ["RESUME slab 2"])
  expect state.load_has("two", "do=discharge")
}

test "neither a late report nor an earlier override undoes a cold joint" {
  var state = running()
  state.deliver("truck-1", "one")
  state.wait_until(2700)
  state.does("pump-a", ["PUMPED one 500 2699"])
  expect state.slab_has("state=cold deadline=2700")

  state.does("site-kim", ["OVERRIDE slab 2700"])
  state.wait_until(5400)
  expect state.send("site-kim", "OVERRIDE slab 2700") == "ERR stale"
  expect state.slab_has("state=cold deadline=5400 overrides=1")
}

test "the largest quantities and times don't overflow" {
  var state = running("OPEN slab pump-a 604800 604800 100000 604800")
  end = 253_402_300_799
  state.wait_until(end)
  state.does("pump-a", ["RESUME slab 2"])
  state.does("truck-1", ["MIX one slab 100000 {end}", "DEPART one", "ARRIVE one"])
  expect state.load_has("one", "do=discharge until={end + 604_800 - 60}")
  state.does("pump-a", ["DONE one 100000 {end}"])
  expect state.slab_has("deadline={end + 604_800} placed=100000")
  state.does("site-kim", ["BOND slab 1 1"])
  expect state.slab_has("deadline={end + 1}")
  state.does("site-kim", ["BOND slab 2 604800"])
  expect state.slab_has("deadline={end + 604_800}")
  expect state.send("site-kim", "BOND slab {Int.max_value()} 1") == "ERR stale"
}

// ## The site's STOP

test "the pump can't undo the site's STOP, and still has to resume once the site releases it" {
  var state = discharging()
  state.does("site-kim", ["STOP slab"])
  expect state.send("pump-a", "RESUME slab 1") == "ERR stale"
  expect state.send("pump-a", "RESUME slab 2") == "ERR halted"
  expect state.send("pump-a", "RELEASE slab 2") == "ERR denied"
  expect state.slab_has("state=halted hold=2") and state.load_has("101", "do=hold")
  expect state.slab_warning() == "WARN slab level=interrupted deadline=2700"

  state.does(each("site-kim", "site-lee"), ["RELEASE slab 2"])
  expect state.slab_has("state=stopped hold=2") and state.load_has("101", "do=hold")
  state.does("pump-a", ["RESUME slab 2"])
  expect state.load_has("101", "do=discharge until=300")

  before = state.pour("slab")
  state.does("site-kim", ["RELEASE slab 2"])
  expect state.pour("slab") == before
}

test "neither the pump's STOP nor an override lifts a halt" {
  var state = discharging()
  state.does("site-kim", ["STOP slab"])
  state.does("pump-a", ["STOP slab"])
  expect state.slab_has("state=halted hold=3")
  expect state.send("site-kim", "RELEASE slab 2") == "ERR stale"

  state.wait_until(2700)
  expect state.slab_has("state=cold") and state.send("pump-a", "RESUME slab 3") == "ERR cold"
  state.does("site-kim", ["OVERRIDE slab 2700"])
  expect state.slab_has("state=halted hold=3 deadline=5400")
  expect state.send("pump-a", "RESUME slab 3") == "ERR halted"

  state.does("site-kim", ["RELEASE slab 3"])
  state.does("pump-a", ["RESUME slab 3"])
  expect state.load_has("101", "do=discharge until=3000")
}

test "a RELEASE with no halt to lift changes nothing, whatever holds the pump" {
  var state = discharging()
  (sender, line) =
    each(("pump-a", "STOP slab"), ("site-kim", "CLOCK 300"), ("site-kim", "CLOCK 2700"))
  state.does(sender, [line])
  before = state.pour("slab")
  state.does("site-kim", ["RELEASE slab 2"])
  expect state.send("site-kim", "RELEASE slab {each(1, 3)}") == "ERR stale"
  expect state.pour("slab") == before
}

test "a halt can be lifted while the pour is cold, which still takes an override" {
  var state = discharging()
  state.does("site-kim", ["STOP slab", "CLOCK 2700", "RELEASE slab 2"])
  expect state.send("pump-a", "RESUME slab 2") == "ERR cold"
  state.does("site-kim", ["OVERRIDE slab 2700"])
  expect state.slab_has("state=stopped hold=2")
}

test "a RELEASE of a missing or a finished pour gets what a STOP does" {
  var state = running()
  state.does("site-kim", ["STOP slab", "FINISH slab"])
  expect state.slab_has("state=finished")
  for (pour, refusal) in [("wall", "missing"), ("slab", "ended")] {
    expect state.send("site-kim", each("STOP {pour}", "RELEASE {pour} 2")) == "ERR {refusal}"
  }
}

type Move =
  | resume
  | pump_stop
  | site_stop
  | release(age: HoldAge)
  | beat
  | report
  | next_truck
  | override
  | wait(Pause)
  | go_cold

type HoldAge = Int where 0 <= it <= 2  // How many holds ago a number was the current one.

// Anyone may try a RELEASE, and any number. Only the site's, of the current hold, should count.
test "after the site's STOP, nobody is cleared until it releases and the pump then resumes" (
  moves: List<Move>,
) {
  var state = discharging(), loads: List<Name> = ["101"]
  var needs_release = false, needs_resume = false
  for move in moves {
    pump = state.pour("slab").pump
    match move {
      :resume => {
        _ = state.send("pump-a", "RESUME slab {pump.hold}")
        if not needs_release { needs_resume = false }
      }
      :pump_stop => state.does("pump-a", ["STOP slab"])
      :site_stop => {
        state.does("site-kim", ["STOP slab"])
        needs_release = true
        needs_resume = true
      }
      :release(age) => {
        for sender in ["pump-a", "truck-1", "site-kim"] {
          _ = state.send(sender, "RELEASE slab {pump.hold - age}")
        }

        if age == 0 { needs_release = false }
      }
      :beat => state.does("pump-a", ["BEAT slab"])
      :report => _ = state.send("pump-a", "PUMPED {loads.last() else ""} 100 {state.now}")
      :next_truck => {
        _ = state.send("pump-a", "DONE {loads.last() else ""} 8000 {state.now}")
        id: Name = "load-{loads.size}"
        state.deliver("truck-{id}", id)
        loads.push(id)
      }
      :override => _ = state.send("site-kim", "OVERRIDE slab {pump.deadline else 0}")
      :wait(pause) => state.wait_until(state.now + pause)
      :go_cold => state.wait_until(state.now + 2700)
    }

    if needs_resume {
      expect not loads.any(id => state.load_has(id, "do=discharge"))
    }
  }
}

// ## Patience

const open_without_patience = "OPEN slab pump-a 5400 2700 500 3600"

// The pump is running, and this many loads are on their way: 101 in truck-1, and so on.
fn on_the_road(loads: Int, patience: Int?) -> State {
  var state = running(match patience {
    some(seconds) => "{open_without_patience} {seconds}"
    none => open_without_patience
  })

  for id in 101..101 + loads {
    state.does("truck-{id - 100}", ["MIX {id} slab 8000 0", "DEPART {id}"])
  }

  state
}

fn State.arrives(edit self, id: Int) { @does("truck-{id - 100}", ["ARRIVE {id}"]) }

fn State.finishes(edit self, id: Int, time: Int) {
  @wait_until(time)
  @does("pump-a", ["DONE {id} 8000 {time}"])
}

// Load 101 finished at 900, so the pump is free and the deadline is 3600. The rest are late.
fn after_first_load(patience: Int?) -> State {
  var state = on_the_road(loads: 4, patience: patience)
  state.arrives(101)
  state.finishes(101, 900)
  state
}

// The number that ends each load's line, or 0 if the line doesn't mention a pass.
fn State.passes(self, ids: [Name]) -> List<Int> {
  ids.map(id => match board.load_line(self, id, @now).trim_end().cut_text(" passed=") {
    (_, some(count)) => count.to_int() else panic("the count isn't the end of the line")
    (_, none) => 0
  })
}

test "a repeated OPEN can't change, add or drop the patience" {
  var state = State.new()
  choices = ["", " 0", " 300", " 604800"]
  first = each(choices)
  state.does("site-kim", ["{open_without_patience}{first}"])
  for again in choices {
    expect state.send("site-kim", "{open_without_patience}{again}")
      == if again == first { "OK" } else { "ERR conflict" }
  }
}

test "when the patience runs out, the earliest truck on site passes, and the late one keeps its place" {
  var state = after_first_load(300)
  state.arrives(104)
  state.arrives(103)
  state.wait_until(1199)
  state.does("pump-a", ["DONE 101 8000 900"])
  expect state.load_has("103", "do=wait place=2")

  state.wait_until(1200)
  expect state.load_has("103", "do=discharge until=3600 place=pump")
  expect state.load_has("104", "do=wait place=2") and state.passes(["103", "104"]) == [0, 0]
  expect board.load_line(state, "102", 1200)
    == "LOAD 102 do=proceed place=1 stage=travel pour=slab truck=truck-2 litres=8000 placed=0"
      + " expires=5400 passed=1\n"

  state.arrives(102)
  expect state.load_has("102", "do=wait place=1")
  state.finishes(103, 2000)
  expect state.load_has("102", "do=discharge") and state.passes(["102", "104"]) == [1, 0]
  state.finishes(102, 3000)
  expect state.load_has("102", "do=leave stage=done") and state.passes(["102"]) == [1]
}

test "the patience runs from when the DONE was taken, whoever sent it and whatever time it gives" {
  var state = on_the_road(loads: 4, patience: 300)
  state.arrives(101)
  state.arrives(103)
  state.wait_until(900)
  state.does(each("pump-a", "site-kim"), ["DONE 101 {each(0, 8000)} 500"])
  state.wait_until(1199)
  expect state.load_has("103", "do=wait")
  state.wait_until(1200)
  expect state.load_has("103", "do=discharge")
}

test "a late truck is waited for only once, but each late truck is" {
  var state = after_first_load(300)
  state.arrives(103)
  state.deliver("truck-5", "105")
  state.wait_until(1200)
  state.finishes(103, 2000)
  expect state.load_has("105", "do=wait place=3") and state.passes(["102", "104"]) == [1, 0]

  if each(false, true) {
    state.does("site-kim", ["CANCEL 104"])
  } else {
    state.wait_until(2299)
    expect state.load_has("105", "do=wait")
    state.wait_until(2300)
    expect state.passes(["104"]) == [1]
  }

  expect state.load_has("105", "do=discharge") and state.passes(["102"]) == [2]
}

test "a near or an urgent warning cuts the patience short" {
  var state = after_first_load(each(2000, 604_800))
  state.arrives(103)
  state.wait_until(2249)
  expect state.load_has("103", "do=wait place=2")
  (time, level) = each((2250, "near"), (3599, "urgent"))
  state.wait_until(time)
  expect state.slab_warning() == "WARN slab level={level} deadline=3600"
  expect state.load_has("103", "do=discharge until=3600")
}

test "the patience runs during a halt, but nobody passes until the pump resumes" {
  var state = after_first_load(300)
  state.arrives(103)
  state.does("site-kim", ["STOP slab", "CLOCK 1500"])
  expect state.load_has("103", "do=hold place=2")
  state.does("site-kim", ["RELEASE slab 2"])
  expect state.load_has("103", "do=hold place=2")
  state.does("pump-a", ["RESUME slab 2"])
  expect state.load_has("103", "do=discharge until=3600")
}

test "a clock that jumps into a cold joint lets nobody pass" {
  var state = after_first_load(300)
  state.arrives(103)
  state.wait_until(3600)
  expect state.slab_has("state=cold") and state.load_has("103", "do=hold place=2")
  expect state.passes(["102"]) == [0]

  state.does("site-kim", ["OVERRIDE slab 3600"])
  state.does("pump-a", ["RESUME slab 2"])
  expect state.load_has("103", "do=discharge until=4440")
}

// Loads 105 and 106 can be emptied in time if they begin before 1200.
test "a load that's too late as the patience runs out neither passes nor is passed" {
  var state = running("OPEN slab pump-a 2160 2700 500 3600 300")
  state.deliver("truck-1", "101")
  state.finishes(101, 900)
  state.does("truck-2", ["MIX 102 slab 8000 900"])
  state.does("truck-5", ["MIX 105 slab 8000 0"])
  state.does("truck-6", ["MIX 106 slab 8000 0", "DEPART 106", "ARRIVE 106"])
  state.deliver("truck-7", "107")
  state.wait_until(1200)
  expect state.load_has(each("105", "106"), "do=leave stage=rejected reason=too_late")
  expect state.load_has("107", "do=discharge") and state.passes(["102", "105", "106"]) == [1, 0, 0]
}

// ## Calls

test "without patience, only a called truck passes" {
  var state = after_first_load(none)
  state.arrives(103)
  state.wait_until(3000)
  expect state.slab_warning() == "WARN slab level=urgent deadline=3600"
  expect state.load_has("103", "do=wait place=2")

  state.does(each("site-kim", "site-lee"), ["CALL 103"])
  expect state.load_has("103", "do=discharge until=3600") and state.passes(["102"]) == [1]
  before = state.pour("slab")
  state.does("site-kim", ["CALL 103"])
  expect state.pour("slab") == before

  state.arrives(104)
  state.finishes(103, 3000)
  expect state.load_has("104", "do=wait place=2")
}

test "called loads go first, in the order of their calls, and pass only those booked before them" {
  var state = on_the_road(loads: 4, patience: 300)
  for id in 101..=104 { state.arrives(id) }
  state.does("site-kim", ["CALL 103", "CALL 104"])
  before = state.pour("slab")
  state.does("site-kim", ["CALL 103", "CALL 101"])
  expect state.pour("slab") == before
  expect state.load_has("103", "place=1") and state.load_has("104", "place=2")
  expect state.load_has("102", "place=3")

  state.finishes(101, 900)
  expect state.load_has("103", "do=discharge") and state.passes(["102", "104"]) == [1, 0]
  state.does("site-kim", ["CALL 102"])
  expect state.load_has("104", "place=1") and state.load_has("102", "place=2")

  state.does("site-kim", ["CANCEL 104"])
  expect state.load_has("104", "do=leave reason=canceled") and state.load_has("102", "place=1")
}

test "a call is for a waiting load, ends no hold, and doesn't save a load that's too late" {
  var state = after_first_load(300)
  state.arrives(103)
  state.does("pump-a", ["STOP slab"])
  expect state.send(each("truck-3", "pump-a"), each("CALL 103", "CALL 999")) == "ERR denied"
  state.does("truck-5", ["MIX 105 slab 8000 0"])
  for (id, refusal) in [(999, "missing"), (102, "turn"), (105, "turn"), (101, "ended")] {
    expect state.send("site-kim", "CALL {id}") == "ERR {refusal}"
  }

  state.does("site-kim", ["CALL 103"])
  expect state.load_has("103", "do=hold place=1")
  state.wait_until(4440)
  expect state.load_has("103", "do=leave stage=rejected reason=too_late")
  expect state.send("site-kim", "CALL 103") == "ERR ended"
}

test "a call ends no halt or cold joint" {
  var state = after_first_load(300)
  state.arrives(103)
  (line, held) = each(("STOP slab", "halted"), ("CLOCK 3600", "cold"))
  state.does("site-kim", [line, "CALL 103"])
  expect state.slab_has("state={held} hold=2") and state.load_has("103", "do=hold place=1")
}

test "a load that has ended can't be called, even while it's still on the pump" {
  var state = discharging()
  (sender, line) = each(("pump-a", "PUMPED 101 8000 0"), ("site-kim", "CANCEL 101"))
  state.does(sender, [line])
  expect state.send("site-kim", "CALL 101") == "ERR ended"
}

test "before the first DONE, patience does nothing, but a call does" {
  var state = on_the_road(loads: 4, patience: 0)
  state.arrives(102)
  state.wait_until(1000)
  expect state.load_has("102", "do=wait place=2") and state.slab_has("deadline=none")
  state.does("site-kim", ["CALL 102"])
  expect state.load_has("102", "do=discharge until=3600") and state.slab_has("deadline=3700")

  state.arrives(104)
  state.finishes(102, 1900)
  expect state.load_has("104", "do=discharge") and state.passes(["101", "103"]) == [2, 1]
  expect state.load_has("101", "place=1") and state.load_has("103", "place=2")
}

// ## Changing the bond time

// Load 101 has been on the pump since time 0 with nothing reported, so the deadline is 2700.
fn first_load_at(time: Int) -> State {
  var state = on_the_road(loads: 3, patience: 2000)
  state.arrives(101)
  state.wait_until(time)
  state
}

test "a bond time that's changed before there's a deadline gives the first one" {
  var state = on_the_road(loads: 3, patience: 2000)
  state.does(each("site-kim", "site-lee"), ["BOND slab 1 1800"])
  expect board.pour_line("slab", state.pour("slab"), 0)
    == "POUR slab pump=pump-a state=running hold=1 deadline=none overrides=0 loads=0 placed=0"
      + " bond=1800 changes=1\n"

  state.wait_until(100)
  state.arrives(101)
  expect state.load_has("101", "do=discharge until=1900")
}

test "a shorter bond time moves the deadline once, and OPEN is compared with the first terms" {
  var state = first_load_at(600)
  state.does("pump-a", ["PUMPED 101 4000 600"])
  expect state.slab_has("deadline=3300")
  for line in ["BOND slab 1 1800", "BOND slab 1 1800", "{open_without_patience} 2000"] {
    state.does("site-kim", [line])
    expect state.slab_has("deadline=2400 bond=1800 changes=1")
    expect state.load_has("101", "do=discharge until=2400")
  }

  expect state.send("site-kim", "OPEN slab pump-a 5400 1800 500 3600 2000") == "ERR conflict"
  state.finishes(101, 900)
  expect state.slab_has("deadline=2700")
}

test "a longer bond time lifts a warning, and the later ones go by it" {
  var state = first_load_at(1400)
  expect state.slab_warning() == "WARN slab level=near deadline=2700"
  state.does("site-kim", ["BOND slab 1 3400"])
  expect state.slab_warning() == "" and state.load_has("101", "do=discharge until=3400")
  state.wait_until(1699)
  expect state.slab_warning() == ""
  for (time, level) in [(1700, "near"), (2549, "near"), (2550, "urgent")] {
    state.wait_until(time)
    expect state.slab_warning() == "WARN slab level={level} deadline=3400"
  }
}

test "a BOND has to be the next change, or a repeat of the latest" {
  var state = first_load_at(0)
  expect state.send("site-kim", "BOND slab 0 {each(2700, 1800)}") == "ERR stale"
  state.does("site-kim", ["BOND slab 1 1800", "BOND slab 2 2700"])
  for change in [1, 4] {
    expect state.send("site-kim", "BOND slab {change} 1800") == "ERR stale"
  }

  expect state.send("site-kim", "BOND slab 2 2000") == "ERR conflict"
  expect state.slab_has("deadline=2700 bond=2700 changes=2")
  state.does("site-kim", ["BOND slab 3 2700"])
  expect state.slab_has("deadline=2700 bond=2700 changes=3")
}

test "a shorter bond time that brings a warning lets a truck pass at once" {
  var state = first_load_at(0)
  state.finishes(101, 900)
  state.arrives(103)
  state.wait_until(1800)
  expect state.slab_warning() == "" and state.load_has("103", "do=wait place=2")
  state.does("site-kim", ["BOND slab 1 1800"])
  expect state.slab_warning() == "WARN slab level=near deadline=2700"
  expect state.load_has("103", "do=discharge until=2700") and state.passes(["102"]) == [1]
}

test "a new bond time moves the deadline during a halt, and doesn't lift it" {
  var state = first_load_at(600)
  state.does("site-kim", ["STOP slab", "BOND slab 1 3000"])
  expect state.slab_has("state=halted hold=2 deadline=3000") and state.load_has("101", "do=hold")
  expect state.send("pump-a", "RESUME slab 2") == "ERR halted"
  state.does("site-kim", ["RELEASE slab 2"])
  state.does("pump-a", ["RESUME slab 2"])
  expect state.load_has("101", "do=discharge until=3000")
}

test "a held pump keeps its hold and its number, even if a new bond time makes the pour cold" {
  var state = discharging()
  (sender, line, held) = each(
    ("pump-a", "STOP slab", "stopped"),
    ("site-kim", "STOP slab", "halted"),
    ("site-kim", "CLOCK 300", "silent"),
  )
  state.does(sender, [line])
  state.does("site-kim", ["CLOCK 600", "BOND slab 1 3000"])
  expect state.slab_has("state={held} hold=2 deadline=3000")
  state.does("site-kim", ["BOND slab 2 500"])
  expect state.slab_has("state=cold hold=2 deadline=500")
  state.does("site-kim", ["OVERRIDE slab 500"])
  expect state.slab_has("state={held} hold=2 deadline=1100")
  expect state.load_has("101", "do=hold expires=5400")
}

test "a bond time that puts the deadline at or before the present makes the pour cold at once" {
  var state = first_load_at(1300)
  time = each(1200, 1300)
  state.does("site-kim", ["BOND slab 1 {time}"])
  expect state.slab_has("state=cold hold=2 deadline={time}") and state.load_has("101", "do=hold")
  expect state.slab_warning() == "WARN slab level=cold deadline={time}"
  state.does("site-kim", ["OVERRIDE slab {time}"])
  state.does("pump-a", ["RESUME slab 2"])
  expect state.load_has("101", "do=discharge until={1300 + time}")
}

test "a longer bond time doesn't end a cold joint, but the override uses it" {
  var state = first_load_at(1300)
  (time, line) = each((2700, "CLOCK 2700"), (1200, "CLOCK 1300"))
  state.does("site-kim", ["BOND slab 1 {time}", line, "BOND slab 2 3000"])
  expect state.slab_has("state=cold hold=2 deadline={time} overrides=0 bond=3000 changes=2")
  expect state.send("pump-a", "RESUME slab 2") == "ERR cold"

  state.does("site-kim", ["OVERRIDE slab {time}"])
  expect state.slab_has("state=stopped deadline={state.now + 3000}")
  state.does("site-kim", ["BOND slab 3 2000"])
  expect state.slab_has("state=stopped deadline={state.now + 2000}")
}

test "a passed deadline moves as long as it stays passed, and always runs from the same concrete" {
  var state = first_load_at(2800)
  steps = [(1800, 1800), (2800, 2800), (2801, 2800), (604_800, 2800), (3000, 2800), (1, 1)]
  for i, (time, deadline) in steps {
    state.does("site-kim", ["BOND slab {i + 1} {time}"])
    expect state.slab_has("state=cold hold=2 deadline={deadline} bond={time}")
  }

  expect state.send("site-kim", "OVERRIDE slab 2700") == "ERR stale"
  state.does("site-kim", ["OVERRIDE slab 1"])
}

test "the same or a shorter bond time never makes a passed deadline later" {
  var state = first_load_at(2800)
  state.does("site-kim", ["BOND slab 1 3600", "CLOCK 4000"])
  (time, deadline) = each((3600, 2700), (3500, 2700), (2700, 2700), (2600, 2600), (3700, 2800))
  state.does("site-kim", ["BOND slab 2 {time}"])
  expect state.slab_has("state=cold deadline={deadline}")
}

test "a shorter bond time takes back what a longer one withheld before it moves the deadline" {
  var state = two_on_site()
  state.wait_until(1300)
  for i, (time, deadline) in [(180, 180), (1800, 180), (2700, 1080), (1500, 1080), (1000, 1000)] {
    state.does("site-kim", ["BOND slab {i + 1} {time}"])
    expect state.slab_has("state=cold hold=2 deadline={deadline}")
  }

  state.does("site-kim", ["OVERRIDE slab 1000"])
  state.does("pump-a", ["RESUME slab 2"])
  expect state.load_has("101", "do=discharge until=2300")
}

test "a BOND has to come from the site, for an open pour, with a time from a second to a week" {
  var state = on_the_road(loads: 3, patience: 2000)
  for sender in ["pump-a", "truck-1"] {
    expect state.send(sender, "BOND {each("slab", "deck")} 1 1800") == "ERR denied"
  }

  expect state.send("site-kim", "BOND deck 1 1800") == "ERR missing"
  for time in [0, 604_801] {
    expect state.send("site-kim", "BOND slab 1 {time}") == "ERR bad"
  }

  expect board.pour_line("slab", state.pour("slab"), 0).ends_with(" placed=0\n")

  if each(false, true) { state.does("site-kim", ["BOND slab 1 1800"]) }
  state.does("site-kim", ["CANCEL 101", "CANCEL 102", "CANCEL 103", "FINISH slab"])
  expect state.send("site-kim", "BOND slab 1 1800") == "ERR ended"
}

// ## Several pours

const three_pours: List<Text> = ["arch", "slab", "wall"]

// Each pour has a pump of its own, such as pump-arch. Load arch-1 is on that pump, with arch-2
// waiting behind it, and a load's truck is named after it.
fn three_running() -> State {
  var state = State.new()
  for pour in three_pours {
    state.does("site-kim", ["OPEN {pour} pump-{pour} 5400 2700 500 30"])
    state.does("pump-{pour}", ["RESUME {pour} 1"])
    for id in ["{pour}-1", "{pour}-2"] {
      state.does("truck-{id}", ["MIX {id} {pour} 8000 0", "DEPART {id}", "ARRIVE {id}"])
    }
  }

  state
}

// A POUR line works out holds from the time that it's given, so it would look right even if the
// saved pour had stood still. Replies and rejections come from the saved one.
test "time passes in every open pour" {
  var state = three_running()
  pour = each(three_pours)
  state.wait_until(30)
  expect state.send("pump-{pour}", "RESUME {pour} 1") == "ERR stale"

  state.wait_until(2700)
  expect state.send("pump-{pour}", "RESUME {pour} 2") == "ERR cold"

  state.wait_until(5400 - 960)
  expect state.load_has("{pour}-1", "do=leave place=pump stage=rejected reason=too_late")
  expect state.load_has("{pour}-2", "do=leave stage=rejected reason=too_late")
}

test "one pump's stop or silence doesn't hold another pour" {
  var state = three_running()
  state.wait_until(20)
  state.does("pump-arch", ["STOP arch"])
  state.does("pump-wall", ["BEAT wall"])
  state.wait_until(30)
  expect state.load_has("arch-1", "do=hold") and state.load_has("slab-1", "do=hold")
  expect state.load_has("wall-1", "do=discharge until=50")
}

test "a load's ID and its truck can't be used again in another pour" {
  var state = three_running()
  expect state.send("truck-arch-2", "MIX new wall 8000 0") == "ERR busy"
  expect state.send("truck-arch-2", "MIX arch-2 wall 8000 0") == "ERR conflict"

  state.does("truck-arch-2", ["CANCEL arch-2"])
  expect state.send("truck-arch-2", "MIX arch-2 wall 8000 0") == "ERR conflict"
  state.does("truck-arch-2", ["MIX new wall 8000 0"])
  expect state.load_has("new", "do=proceed place=2 pour=wall")
}

// Each of these would be accepted from the right client, so only its sender can get it denied.
test "each command is denied to everyone but those whom the protocol names" {
  for (line, allowed) in [
    ("OPEN roof pump-roof 5400 2700 500 30", "site-kim"),
    ("FINISH empty", "site-kim"),
    ("OVERRIDE slab 2700", "site-kim"),
    ("BOND slab 1 1800", "site-kim"),
    ("CLOCK 2701", "site-kim"),
    ("MIX new slab 8000 0", "truck-slab-1 truck-slab-2 truck-wall-1 truck-idle"),
    ("DEPART slab-2", "truck-slab-2"),
    ("ARRIVE slab-2", "truck-slab-2"),
    ("CANCEL slab-2", "site-kim truck-slab-2"),
    ("CALL slab-2", "site-kim"),
    ("RELEASE empty 1", "site-kim"),
    ("RESUME empty 1", "pump-empty"),
    ("BEAT slab", "pump-slab"),
    ("PUMPED slab-1 100 0", "pump-slab"),
    ("DONE slab-1 100 0", "site-kim pump-slab"),
    ("STOP slab", "site-kim pump-slab"),
  ] {
    var state = three_running()
    state.does("site-kim", ["OPEN empty pump-empty 5400 2700 500 30", "CLOCK 2700"])
    senders = "site-kim pump-slab pump-wall pump-empty pump-idle"
      + " truck-slab-1 truck-slab-2 truck-wall-1 truck-idle"
    for sender in senders.words() {
      var trial = copy state
      expect (trial.send(sender, line) == "ERR denied") == not allowed.words().has(sender)
    }

    state.does(allowed.words().last() else "", [line])
  }
}

test "another pump's DONE doesn't clear a second truck" {
  var state = three_running()
  expect state.send("pump-wall", "{each("PUMPED", "DONE")} slab-1 8000 0") == "ERR denied"
  expect state.load_has("slab-1", "do=discharge placed=0") and state.load_has("slab-2", "do=wait")
}
