// What the tests in scenes/ share. A scene runs the real main on a simulated network, disk and
// clock.
import server/scenarios {
  checkpoint, close, kill, power_loss, send_sigterm, start, wait, write_bytes, write_bytes_until,
}

with scenarios

pub const names: List<Text> = [
  "site-kim", "pump-a", "pump-b", "truck-1", "truck-2", "truck-3", "truck-4",
]

pub fn token_of(name: Str) -> Text { "the-secret-token-of-{name}" }

pub fn with_server(scene: fn()) { with_clock(:test, scene) }

pub fn with_clock(clock: site_clock.Kind, scene: fn()) {
  tokens = names.map(name => "{name}:{token_of(name)}").join(",")
  scenarios.run(
    main,
    settings: ["TOKENS={tokens}", "--listen", "127.0.0.1:8090", "--clock", clock.name],
    scene,
  )
}

fn replies_in(lines: Str) -> List<Text> {
  lines.lines()
    .filter(line => line.starts_with("OK") or line.starts_with("ERR"))
    .map(line => "{line}")
}

// Sends a line on the named connection, which stays open, and reads up to its reply. Returns all
// that came back, including any lines that were pushed.
pub fn send(connection: Str, line: Str) -> Text {
  received = write_bytes_until(
    connection,
    "{line}\n",
    10s,
    so_far => not replies_in(so_far.bytes().utf8_lossy()).is_empty(),
  )
  received.bytes().utf8_lossy().trim_end()
}

// Sends a line, and returns just its reply, or "" if none came.
pub fn reply_to(connection: Str, line: Str) -> Text {
  replies_in(send(connection, line)).join("\n")
}

// Sends commands that each have to get OK, after the lines that they changed.
pub fn does(connection: Str, lines: [Str]) {
  for line in lines { expect send(connection, line).lines().last() == "OK" }
}

// Sends text, and returns whatever has come back so far without waiting for any reply.
pub fn send_ahead(connection: Str, text: Str) -> Text {
  write_bytes(connection, text, 1ms).bytes().utf8_lossy()
}

// Returns the lines that have been pushed to a connection.
pub fn receive(connection: Str) -> Text { send_ahead(connection, "").trim_end() }

// Signs in on a new connection, and returns what the server says first. A client's second
// connection has a name such as "truck-1/again".
pub fn connect(connection: Str) -> Text {
  (name, _) = connection.cut('/')
  greeting = send(connection, "HELLO {token_of(name)}")
  expect greeting.contains("OK {name}")
  greeting
}

pub fn time_on(connection: Str) -> Int {
  reply_to(connection, "TIME").trim_prefix("OK time=").to_int() else panic("that isn't a time")
}

// Whether the line about a subject, such as "LOAD 101", has all of these fields.
pub fn shows(connection: Str, subject: Str, fields: Str) -> Bool {
  line = send(connection, "SHOW {subject}").lines().last_where(line => line.starts_with(subject))
  line is some(text) and fields.words().all(field => text.words().has(field))
}

// Signs everyone in, opens the slab and starts its pump. Loads are booked from 101 up, in truck-1
// and so on, and all but the late ones arrive. So 101 is left discharging unless it's late, and
// nobody has any lines left to read.
pub fn begin_pour(
  bond_time: Int = 2700,
  silence_limit: Int = 30,
  patience: Int? = none,
  loads: Int = 2,
  late: [Int] = [],
) {
  for name in names { _ = connect(name) }
  last_term = patience.map(seconds => " {seconds}") else ""
  does("site-kim", ["OPEN slab pump-a 5400 {bond_time} 500 {silence_limit}{last_term}"])
  now = time_on("site-kim")
  for id in 101..101 + loads {
    truck = "truck-{id - 100}"
    does(truck, ["MIX {id} slab 8000 {now}", "DEPART {id}"])
    if not late.has(id) { does(truck, ["ARRIVE {id}"]) }
  }

  resumed = send("pump-a", "RESUME slab 1")
  expect resumed.ends_with("\nOK") and resumed.contains("LOAD 101 do=discharge") != late.has(101)
  for name in names { _ = receive(name) }
}

pub type Shutdown = orderly | crash | power_cut

pub fn Shutdown.happen(self) {
  match self {
    :orderly => send_sigterm()
    :crash => kill()
    :power_cut => power_loss()
  }
}

// Restarts the server, and signs the site and the pump in again.
pub fn restart(shutdown: Shutdown) {
  for name in ["site-kim", "pump-a"] { close(name) }
  shutdown.happen()
  start([])
  for name in ["site-kim", "pump-a"] { _ = connect(name) }
}

test "nothing is done or shown for a client without a token" {
  with_server(() => {
    first_line = each("HELLO wrong", "HELLO", "SHOW POUR slab")
    reply = write_bytes("stranger", "{first_line}\nOPEN slab pump-a 5400 2700 500 30\n", 1s)
    expect reply.bytes() == "ERR token\n"
    expect reply.is_closed()

    _ = connect("site-kim")
    expect send("site-kim", "SHOW POUR slab") == "ERR missing"
  })
}

test "a pump has one open pour at a time, which survives a power failure" {
  with_server(() => {
    _ = connect("site-kim")
    expect reply_to("site-kim", "OPEN slab pump-a 5400 2700 500 30") == "OK"

    power_loss()
    start([])
    _ = connect("site-kim/again")
    expect send("site-kim/again", "SHOW POUR slab")
      == "POUR slab pump=pump-a state=stopped hold=1 deadline=none overrides=0 loads=0 placed=0\nOK"
    expect reply_to("site-kim/again", "OPEN wall pump-a 5400 2700 500 30") == "ERR busy"
    expect reply_to("site-kim/again", "FINISH slab") == "OK"
    expect reply_to("site-kim/again", "OPEN wall pump-a 5400 2700 500 30") == "OK"
  })
}

test "a line that isn't a command closes the connection, and the lines after it aren't run" {
  with_server(() => {
    _ = connect("site-kim")
    reply = write_bytes("site-kim", "EHLO\nOPEN slab pump-a 5400 2700 500 30\n", 1s)
    expect reply.bytes() == "ERR unknown\n"
    expect reply.is_closed()

    _ = connect("site-kim/again")
    expect send("site-kim/again", "SHOW POUR slab") == "ERR missing"
  })
}

test "a verb with the wrong arguments gets ERR bad, and leaves the connection open" {
  with_server(() => {
    begin_pour(silence_limit: 3600)
    verbs = "SHOW OPEN FINISH BEAT STOP RELEASE RESUME MIX DEPART ARRIVE CANCEL CALL PUMPED DONE"
      + " OVERRIDE BOND CLOCK"
    for line in verbs.words().list() + ["TIME 1", "SHOW TRUCK 101"] {
      expect reply_to("truck-1", line) == "ERR bad"
      expect send("truck-1", "TIME") == "OK time=0"
    }
  })
}

test "a blank line or a verb in lower case closes the connection" {
  with_server(() => {
    _ = connect("truck-1")
    reply = write_bytes("truck-1", "{each("", "   ", "time")}\n", 1s)
    expect reply.bytes() == "ERR unknown\n"
    expect reply.is_closed()
  })
}

test "a line that isn't UTF-8 closes the connection" {
  with_server(() => {
    _ = connect("site-kim")
    reply = write_bytes("site-kim", concat(["SHOW POUR ", [u8(255)], "\nTIME\n"]), 1s)
    expect reply.bytes() == "ERR unknown\n"
    expect reply.is_closed()
  })
}

test "a repeated HELLO leaves the connection open, and a line that's too long closes it" {
  with_server(() => {
    _ = connect("truck-1")
    expect send("truck-1", "HELLO {token_of(each("truck-1", "site-kim"))}") == "ERR turn"
    expect send("truck-1", "CLOCK 5") == "ERR denied"

    reply = write_bytes("truck-1", "TIME{" ".repeat(600)}\n", 1s)
    expect reply.bytes() == "BYE too_long\n"
    expect reply.is_closed()
  })
}

test "each client is pushed the lines that concern it, and only when they change" {
  with_server(() => {
    begin_pour(bond_time: 40, silence_limit: 10)
    pour = "POUR slab pump=pump-a state=running hold=1 deadline=40 overrides=0 loads=1 placed=8000"
    left =
      "LOAD 101 do=leave stage=done pour=slab truck=truck-1 litres=8000 placed=8000 expires=5400"
    cleared = "LOAD 102 do=discharge until=10 place=pump stage=discharging pour=slab truck=truck-2"
      + " litres=8000 placed=0 expires=5400"
    expect send("pump-a", "DONE 101 8000 0") == "{left}\n{pour}\n{cleared}\nOK"
    expect receive("site-kim") == "{left}\n{pour}\n{cleared}"
    expect receive("truck-1") == "{pour}\n{left}"
    expect receive("truck-2") == "{pour}\n{cleared}"
    for name in ["truck-3", "truck-4", "pump-b"] { expect receive(name) == pour }

    expect send("pump-a", "DONE 101 8000 0") == "OK"
    wait(3s)
    for name in names { expect receive(name) == "" }
  })
}

test "a pump is warned about another pump's pour, but isn't sent its loads" {
  with_server(() => {
    begin_pour(bond_time: 40, silence_limit: 10)
    if each(false, true) { does("site-kim", ["OPEN wall pump-b 5400 40 500 10"]) }
    _ = receive("pump-b")
    does("pump-a", ["STOP slab"])
    expect receive("pump-b").lines() == [
      "POUR slab pump=pump-a state=stopped hold=2 deadline=40 overrides=0 loads=0 placed=0",
      "WARN slab level=interrupted deadline=40",
    ]
  })
}

test "when a pour is finished, everyone is told and its warning is lifted" {
  with_server(() => {
    begin_pour(bond_time: 40, silence_limit: 10)
    does("site-kim", ["STOP slab", "CANCEL 102", "DONE 101 300 0"])
    _ = receive("truck-3")
    does("site-kim", ["FINISH slab"])
    expect receive("truck-3").lines() == [
      "POUR slab pump=pump-a state=finished hold=2 deadline=40 overrides=0 loads=1 placed=300",
      "WARN slab level=none",
    ]

    does("site-kim", ["CLOCK 100"])
    expect receive("truck-3") == ""
  })
}

test "SHOW gives one line about any pour or load, even one that has ended" {
  with_server(() => {
    begin_pour(bond_time: 40, silence_limit: 10)
    does("pump-a", ["DONE 101 8000 0"])
    _ = receive("truck-3")
    expect send("truck-3", "SHOW LOAD 101").lines() == [
      "LOAD 101 do=leave stage=done pour=slab truck=truck-1 litres=8000 placed=8000 expires=5400",
      "OK",
    ]
    expect send("truck-3", "SHOW LOAD 103") == "ERR missing"
    expect receive("truck-3") == ""
  })
}

test "a client that reconnects is told how things stand now" {
  with_server(() => {
    begin_pour(bond_time: 40, silence_limit: 10)
    close("truck-1")
    does("pump-a", ["STOP slab"])
    expect connect("truck-1").lines() == [
      "POUR slab pump=pump-a state=stopped hold=2 deadline=40 overrides=0 loads=0 placed=0",
      "WARN slab level=interrupted deadline=40",
      "LOAD 101 do=hold place=pump stage=discharging pour=slab truck=truck-1 litres=8000 placed=0"
        + " expires=5400",
      "OK truck-1 clock=test time=0",
    ]

    does("pump-a", ["RESUME slab 2"])
    expect receive("truck-1").starts_with("WARN slab level=none\n")
  })
}

// This is why README.md has a client forget its old lines.
test "a pump that reconnects is sent all that's current, and nothing of a load that has left" {
  with_server(() => {
    begin_pour(bond_time: 40, silence_limit: 10)
    close("pump-a")
    does("site-kim", ["DONE 101 8000 0"])
    expect connect("pump-a").lines() == [
      "POUR slab pump=pump-a state=running hold=1 deadline=40 overrides=0 loads=1 placed=8000",
      "LOAD 102 do=discharge until=10 place=pump stage=discharging pour=slab truck=truck-2"
        + " litres=8000 placed=0 expires=5400",
      "OK pump-a clock=test time=0",
    ]

    expect shows("pump-a", "LOAD 101", "do=leave stage=done")
  })
}

test "a replacement pump that signs in with the broken one's token keeps the queue and the deadline" {
  with_server(() => {
    begin_pour(bond_time: 40, silence_limit: 10)
    close("pump-a")
    does("site-kim", ["CLOCK 15"])
    expect connect("pump-a/replacement").contains("state=silent hold=2 deadline=40")
    does("pump-a/replacement", ["RESUME slab 2"])
    expect shows("site-kim", "POUR slab", "state=running deadline=40")
    expect shows("site-kim", "LOAD 101", "do=discharge")
    expect shows("site-kim", "LOAD 102", "do=wait place=1")
  })
}

test "a client that only listens is still connected, and warned, hours later" {
  with_server(() => {
    begin_pour(bond_time: 40, silence_limit: 10)
    wait(3h)
    _ = connect("site-kim/again")
    does("site-kim/again", ["CLOCK 20"])
    expect receive("truck-3").contains("WARN slab level=near")
  })
}

test "a halt outlasts a restart, and everyone is told of it and of its release" {
  with_server(() => {
    begin_pour(bond_time: 40, silence_limit: 10)
    does("site-kim", ["STOP slab"])
    for name in ["pump-a", "truck-3"] { expect receive(name).contains("state=halted hold=2") }

    each(Shutdown.all).happen()
    start([])
    for name in ["site-kim/again", "pump-a/again", "truck-1/again"] {
      expect connect(name).contains("state=halted hold=2")
    }

    expect send("pump-a/again", "RESUME slab 2") == "ERR halted"
    does("site-kim/again", ["RELEASE slab 2"])
    expect receive("truck-1/again")
      == "POUR slab pump=pump-a state=stopped hold=2 deadline=40 overrides=0 loads=0 placed=0"
    expect send("pump-a/again", "RESUME slab 2").contains("LOAD 101 do=discharge")
  })
}

// This runs many times, each with a different fault inside `simulate`: a crash, a power loss, a
// full disk or a failed sync, at each write and sync in turn.
test "whatever fails, a confirmed DONE is kept, and sending it again counts the load once" {
  with_server(() => {
    begin_pour(bond_time: 40, silence_limit: 10)
    reply = simulate(() => reply_to("pump-a", "DONE 101 8000 0"))
    if reply == "" { wait(10s) }  // A DONE whose connection was reset may still be being saved.

    _ = connect("pump-a/again")
    was_saved = shows("pump-a/again", "POUR slab", "loads=1 placed=8000")
    expect was_saved or reply != "OK"
    expect shows("pump-a/again", "LOAD 101", if was_saved { "do=leave" } else { "do=discharge" })
    expect shows("pump-a/again", "LOAD 102", if was_saved { "do=discharge" } else { "do=wait" })

    does("pump-a/again", ["DONE 101 8000 0"])
    expect shows("pump-a/again", "POUR slab", "loads=1 placed=8000")
  })
}

test "a restart keeps the patience, how much of it has gone, and who has been passed" {
  with_server(() => {
    shutdown = each(Shutdown.all)
    begin_pour(silence_limit: 3600, patience: 300, loads: 4, late: [102])
    does("site-kim", ["CLOCK 900"])
    does("pump-a", ["DONE 101 8000 900"])
    does("site-kim", ["CLOCK 1100"])
    restart(shutdown)
    does("site-kim", ["CLOCK 1199"])
    expect shows("site-kim", "LOAD 103", "do=wait")
    expect send("site-kim", "CLOCK 1200").contains("LOAD 103 do=discharge")

    restart(shutdown)
    does("site-kim", ["CLOCK 2000"])
    expect send("pump-a", "DONE 103 8000 2000").contains("LOAD 104 do=discharge until=4440")
    expect shows("site-kim", "LOAD 102", "passed=2")
    does("site-kim", ["CANCEL 102"])
    restart(shutdown)
    expect shows("site-kim", "LOAD 102", "do=leave stage=rejected reason=canceled passed=2")
  })
}

test "a restart keeps the calls, and their order" {
  with_server(() => {
    begin_pour(silence_limit: 3600, patience: 300, loads: 4)
    does("site-kim", ["CALL 104", "CALL 103", "CALL 104"])
    expect shows("site-kim", "LOAD 101", "do=discharge")
    for (id, place) in [(104, 1), (103, 2), (102, 3)] {
      expect shows("site-kim", "LOAD {id}", "place={place}")
      expect not send("site-kim", "SHOW LOAD {id}").contains("passed")
    }

    restart(each(Shutdown.all))
    does("site-kim", ["CLOCK 900"])
    expect send("pump-a", "DONE 101 8000 900").contains("LOAD 104 do=discharge")
    for id in [102, 103] { expect shows("site-kim", "LOAD {id}", "passed=1") }
    does("site-kim", ["CLOCK 1800"])
    does("pump-a", ["DONE 104 8000 1800"])
    expect shows("site-kim", "LOAD 103", "do=discharge passed=1")
    expect shows("site-kim", "LOAD 102", "do=wait place=1 passed=2")
  })
}

test "each call that's accepted is logged with its sender" {
  with_server(() => {
    begin_pour(silence_limit: 3600, patience: 300, loads: 4, late: [102, 104])
    for (load, reply) in [(103, "OK"), (103, "OK"), (102, "ERR turn")] {
      since = checkpoint()
      expect reply_to("site-kim", "CALL {load}") == reply
      expect since.was_logged("site-kim") == (reply == "OK")
      expect since.was_logged("called load") == (reply == "OK")
    }
  })
}

test "whatever fails, a confirmed CALL is kept, and sending it again counts one pass" {
  with_server(() => {
    begin_pour(silence_limit: 3600, patience: 300, loads: 4, late: [102, 104])
    does("pump-a", ["DONE 101 8000 0"])
    reply = simulate(() => reply_to("site-kim", "CALL 103"))
    if reply == "" { wait(10s) }  // A CALL whose connection was reset may still be being saved.

    _ = connect("site-kim/again")
    was_saved = shows("site-kim/again", "LOAD 103", "do=discharge")
    expect was_saved or reply != "OK"
    expect shows("site-kim/again", "LOAD 102", "passed=1") == was_saved

    does("site-kim/again", ["CALL 103"])
    expect shows("site-kim/again", "LOAD 102", "passed=1")
  })
}

test "everyone is told of a new bond time" {
  with_server(() => {
    begin_pour(silence_limit: 3600, patience: 2000, loads: 3, late: [101, 102, 103])
    pour = "POUR slab pump=pump-a state=running hold=1 deadline=none overrides=0 loads=0 placed=0"
      + " bond=1800 changes=1"
    expect send("site-kim", "BOND slab 1 1800") == "{pour}\nOK"
    for name in names.filter(name => name != "site-kim") { expect receive(name) == pour }
  })
}

test "a restart keeps the bond time, the count of changes and the terms from OPEN" {
  with_server(() => {
    begin_pour(silence_limit: 3600, patience: 2000, loads: 3, late: [101, 102, 103])
    does("truck-1", ["ARRIVE 101"])
    does("site-kim", ["CLOCK 600"])
    does("pump-a", ["PUMPED 101 4000 600"])
    does("site-kim", ["BOND slab 1 1800"])
    expect receive("truck-1").contains("LOAD 101 do=discharge until=2400")

    restart(each(Shutdown.all))
    for line in ["BOND slab 1 1800", "OPEN slab pump-a 5400 2700 500 3600 2000"] {
      expect send("site-kim", line) == "OK"
    }

    expect shows("site-kim", "POUR slab", "deadline=2400 bond=1800 changes=1")
    expect send("site-kim", "OPEN slab pump-a 5400 1800 500 3600 2000") == "ERR conflict"
    does("site-kim", ["CLOCK 900"])
    does("pump-a", ["DONE 101 8000 900"])
    expect shows("site-kim", "POUR slab", "deadline=2700")
  })
}

test "each BOND that's accepted is logged with its sender" {
  with_server(() => {
    begin_pour(silence_limit: 3600, patience: 2000, loads: 3, late: [101, 102, 103])
    for (change, reply) in [
      ("1 1800", "OK"),
      ("1 1800", "OK"),
      ("1 2000", "ERR conflict"),
      ("3 1800", "ERR stale"),
    ] {
      since = checkpoint()
      expect reply_to("site-kim", "BOND slab {change}") == reply
      expect since.was_logged("site-kim") == (reply == "OK")
      expect since.was_logged("to 1800 seconds, as change 1") == (reply == "OK")
    }
  })
}

test "whatever fails, a confirmed BOND is kept, and sending it again moves the deadline once" {
  with_server(() => {
    begin_pour(silence_limit: 300, loads: 1)
    reply = simulate(() => reply_to("site-kim", "BOND slab 1 1800"))
    if reply == "" { wait(10s) }  // A BOND whose connection was reset may still be being saved.

    _ = connect("site-kim/again")
    was_saved = shows("site-kim/again", "POUR slab", "bond=1800 changes=1")
    expect was_saved or reply != "OK"
    expect shows("site-kim/again", "POUR slab", "deadline={if was_saved { 1800 } else { 2700 }}")

    does("site-kim/again", ["BOND slab 1 1800"])
    expect shows("site-kim/again", "POUR slab", "deadline=1800 bond=1800 changes=1")
  })
}

test "each request in a batch is answered as things stood after the one before it" {
  with_server(() => {
    _ = connect("site-kim")
    expect send("site-kim", "CLOCK 10\nTIME\nCLOCK\nCLOCK 20\nTIME\nCLOCK 5\nNONSENSE").lines()
      == ["OK", "OK time=10", "ERR bad", "OK", "OK time=20", "ERR stale", "ERR unknown"]
  })
}
