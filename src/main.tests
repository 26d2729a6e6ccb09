// What the tests in scenes/ share. A scene runs the real main on a simulated network, disk and
// clock.
import server/scenarios {
  close, kill, power_loss, send_sigterm, start, wait, write_bytes, write_bytes_until,
}

with scenarios

pub const names: List<Text> = [
  "site-kim", "pump-a", "pump-b", "truck-1", "truck-2", "truck-3", "truck-4",
]

pub fn token_of(name: Str) -> Text { "the-secret-token-of-{name}" }

pub fn with_server(scene: fn()) { with_clock(:test, scene) }

pub fn with_clock(clock: site_clock.Kind, scene: fn()) {
  tokens = names.map(name => "{name}:{token_of(name)}").join(",")
  scenarios.run(
    main,
    settings: ["TOKENS={tokens}", "--listen", "127.0.0.1:8090", "--clock", clock.name],
    scene,
  )
}

fn replies_in(lines: Str) -> List<Text> {
  lines.lines()
    .filter(line => line.starts_with("OK") or line.starts_with("ERR"))
    .map(line => "{line}")
}

// Sends a line on the named connection, which stays open, and reads up to its reply. Returns all
// that came back, including any lines that were pushed.
pub fn send(connection: Str, line: Str) -> Text {
  received = write_bytes_until(
    connection,
    "{line}\n",
    10s,
    so_far => not replies_in(so_far.bytes().utf8_lossy()).is_empty(),
  )
  received.bytes().utf8_lossy().trim_end()
}

// Sends a line, and returns just its reply, or "" if none came.
pub fn reply_to(connection: Str, line: Str) -> Text {
  replies_in(send(connection, line)).join("\n")
}

// Sends commands that each have to get OK, after the lines that they changed.
pub fn does(connection: Str, lines: [Str]) {
  for line in lines { expect send(connection, line).lines().last() == "OK" }
}

// Sends text, and returns whatever has come back so far without waiting for any reply.
pub fn send_ahead(connection: Str, text: Str) -> Text {
  write_bytes(connection, text, 1ms).bytes().utf8_lossy()
}

// Returns the lines that have been pushed to a connection.
pub fn receive(connection: Str) -> Text { send_ahead(connection, "").trim_end() }

// Signs in on a new connection, and returns what the server says first. A client's second
// connection has a name such as "truck-1/again".
pub fn connect(connection: Str) -> Text {
  (name, _) = connection.cut('/')
  greeting = send(connection, "HELLO {token_of(name)}")
  expect greeting.contains("OK {name}")
  greeting
}

pub fn time_on(connection: Str) -> Int {
  reply_to(connection, "TIME").trim_prefix("OK time=").to_int() else panic("that isn't a time")
}

// Whether the line about a subject, such as "LOAD 101", has all of these fields.
pub fn shows(connection: Str, subject: Str, fields: Str) -> Bool {
  line = send(connection, "SHOW {subject}").lines().last_where(line => line.starts_with(subject))
  line is some(text) and fields.words().all(field => text.words().has(field))
}

// Signs everyone in, opens the slab and starts its pump. Loads are booked from 101 up, in truck-1
// and so on, and all but the late ones arrive. So 101 is left discharging unless it's late, and
// nobody has any lines left to read.
pub fn begin_pour(
  bond_time: Int = 2700,
  silence_limit: Int = 30,
  patience: Int? = none,
  loads: Int = 2,
  late: [Int] = [],
) {
  for name in names { _ = connect(name) }
  last_term = patience.map(seconds => " {seconds}") else ""
  does("site-kim", ["OPEN slab pump-a 5400 {bond_time} 500 {silence_limit}{last_term}"])
  now = time_on("site-kim")
  for id in 101..101 + loads {
    truck = "truck-{id - 100}"
    does(truck, ["MIX {id} slab 8000 {now}", "DEPART {id}"])
    if not late.has(id) { does(truck, ["ARRIVE {id}"]) }
  }

  resumed = send("pump-a", "RESUME slab 1")
  expect resumed.ends_with("\nOK") and resumed.contains("LOAD 101 do=discharge") != late.has(101)
  for name in names { _ = receive(name) }
}

pub type Shutdown = orderly | crash | power_cut

pub fn Shutdown.happen(self) {
  match self {
    :orderly => send_sigterm()
    :crash => kill()
    :power_cut => power_loss()
  }
}

// Restarts the server, and signs the site and the pump in again.
pub fn restart(shutdown: Shutdown) {
  for name in ["site-kim", "pump-a"] { close(name) }
  shutdown.happen()
  start([])
  for name in ["site-kim", "pump-a"] { _ = connect(name) }
}

test "nothing is done or shown for a client without a token" {
  with_server(() => {
    first_line = each("HELLO wrong", "HELLO", "SHOW POUR slab")
    reply = write_bytes("stranger", "{first_line}\nOPEN slab pump-a 5400 2700 500 30\n", 1s)
    expect reply.bytes() == "ERR token\n"
    expect reply.is_closed()

    _ = connect("site-kim")
    expect send("site-kim", "SHOW POUR slab") == "ERR missing"
  })
}

test "a line that isn't a command closes the connection, and the lines after it aren't run" {
  with_server(() => {
    _ = connect("site-kim")
    reply = write_bytes("site-kim", "EHLO\nOPEN slab pump-a 5400 2700 500 30\n", 1s)
    expect reply.bytes() == "ERR unknown\n"
    expect reply.is_closed()

    _ = connect("site-kim/again")
    expect send("site-kim/again", "SHOW POUR slab") == "ERR missing"
  })
}

test "a verb with the wrong arguments gets ERR bad, and leaves the connection open" {
  with_server(() => {
    begin_pour(silence_limit: 3600)
    verbs = "SHOW OPEN FINISH BEAT STOP RELEASE RESUME MIX DEPART ARRIVE CANCEL CALL PUMPED DONE"
      + " OVERRIDE BOND CLOCK"
    for line in verbs.words().list() + ["TIME 1", "SHOW TRUCK 101"] {
      expect reply_to("truck-1", line) == "ERR bad"
      expect send("truck-1", "TIME") == "OK time=0"
    }
  })
}

test "a blank line or a verb in lower case closes the connection" {
  with_server(() => {
    _ = connect("truck-1")
    reply = write_bytes("truck-1", "{each("", "   ", "time")}\n", 1s)
    expect reply.bytes() == "ERR unknown\n"
    expect reply.is_closed()
  })
}

test "a line that isn't UTF-8 closes the connection" {
  with_server(() => {
    _ = connect("site-kim")
    reply = write_bytes("site-kim", concat(["SHOW POUR ", [u8(255)], "\nTIME\n"]), 1s)
    expect reply.bytes() == "ERR unknown\n"
    expect reply.is_closed()
  })
}

test "a repeated HELLO leaves the connection open, and a line that's too long closes it" {
  with_server(() => {
    _ = connect("truck-1")
    expect send("truck-1", "HELLO {token_of(each("truck-1", "site-kim"))}") == "ERR turn"
    expect send("truck-1", "CLOCK 5") == "ERR denied"

    reply = write_bytes("truck-1", "TIME{" ".repeat(600)}\n", 1s)
    expect reply.bytes() == "BYE too_long\n"
    expect reply.is_closed()
  })
}

test "each client is pushed the lines that concern it, and only when they change" {
  with_server(() => {
    begin_pour(bond_time: 40, silence_limit: 10)
    pour = "POUR slab pump=pump-a state=running hold=1 deadline=40 overrides=0 loads=1 placed=8000"
    left =
      "LOAD 101 do=leave stage=done pour=slab truck=truck-1 litres=8000 placed=8000 expires=5400"
    cleared = "LOAD 102 do=discharge until=10 place=pump stage=discharging pour=slab truck=truck-2"
      + " litres=8000 placed=0 expires=5400"
    expect send("pump-a", "DONE 101 8000 0") == "{left}\n{pour}\n{cleared}\nOK"
    expect receive("site-kim") == "{left}\n{pour}\n{cleared}"
    expect receive("truck-1") == "{pour}\n{left}"
    expect receive("truck-2") == "{pour}\n{cleared}"
    for name in ["truck-3", "truck-4", "pump-b"] { expect receive(name) == pour }

    expect send("pump-a", "DONE 101 8000 0") == "OK"
    wait(3s)
    for name in names { expect receive(name) == "" }
  })
}

test "a pump is warned about another pump's pour, but isn't sent its loads" {
  with_server(() => {
    begin_pour(bond_time: 40, silence_limit: 10)
    if each(false, true) { does("site-kim", ["OPEN wall pump-b 5400 40 500 10"]) }
    _ = receive("pump-b")
    does("pump-a", ["STOP slab"])
    expect receive("pump-b").lines() == [
      "POUR slab pump=pump-a state=stopped hold=2 deadline=40 overrides=0 loads=0 placed=0",
      "WARN slab level=interrupted deadline=40",
    ]
  })
}

test "when a pour is finished, everyone is told and its warning is lifted" {
  with_server(() => {
    begin_pour(bond_time: 40, silence_limit: 10)
    does("site-kim", ["STOP slab", "CANCEL 102", "DONE 101 300 0"])
    _ = receive("truck-3")
    does("site-kim", ["FINISH slab"])
    expect receive("truck-3").lines() == [
      "POUR slab pump=pump-a state=finished hold=2 deadline=40 overrides=0 loads=1 placed=300",
      "WARN slab level=none",
    ]

    does("site-kim", ["CLOCK 100"])
    expect receive("truck-3") == ""
  })
}

test "SHOW gives one line about any pour or load, even one that has ended" {
  with_server(() => {
    begin_pour(bond_time: 40, silence_limit: 10)
    does("pump-a", ["DONE 101 8000 0"])
    _ = receive("truck-3")
    expect send("truck-3", "SHOW LOAD 101").lines() == [
      "LOAD 101 do=leave stage=done pour=slab truck=truck-1 litres=8000 placed=8000 expires=5400",
      "OK",
    ]
    expect send("truck-3", "SHOW LOAD 103") == "ERR missing"
    expect receive("truck-3") == ""
  })
}

test "a client that reconnects is told how things stand now" {
  with_server(() => {
    begin_pour(bond_time: 40, silence_limit: 10)
    close("truck-1")
    does("pump-a", ["STOP slab"])
    expect connect("truck-1").lines() == [
      "POUR slab pump=pump-a state=stopped hold=2 deadline=40 overrides=0 loads=0 placed=0",
      "WARN slab level=interrupted deadline=40",
      "LOAD 101 do=hold place=pump stage=discharging pour=slab truck=truck-1 litres=8000 placed=0"
        + " expires=5400",
      "OK truck-1 clock=test time=0",
    ]

    does("pump-a", ["RESUME slab 2"])
    expect receive("truck-1").starts_with("WARN slab level=none\n")
  })
}

// This is why README.md has a client forget its old lines.
test "a pump that reconnects is sent all that's current, and nothing of a load that has left" {
  with_server(() => {
    begin_pour(bond_time: 40, silence_limit: 10)
    close("pump-a")
    does("site-kim", ["DONE 101 8000 0"])
    expect connect("pump-a").lines() == [
      "POUR slab pump=pump-a state=running hold=1 deadline=40 overrides=0 loads=1 placed=8000",
      "LOAD 102 do=discharge until=10 place=pump stage=discharging pour=slab truck=truck-2"
        + " litres=8000 placed=0 expires=5400",
      "OK pump-a clock=test time=0",
    ]

    expect shows("pump-a", "LOAD 101", "do=leave stage=done")
  })
}

test "a replacement pump that signs in with the broken one's token keeps the queue and the deadline" {
  with_server(() => {
    begin_pour(bond_time: 40, silence_limit: 10)
    close("pump-a")
    does("site-kim", ["CLOCK 15"])
    expect connect("pump-a/replacement").contains("state=silent hold=2 deadline=40")
    does("pump-a/replacement", ["RESUME slab 2"])
    expect shows("site-kim", "POUR slab", "state=running deadline=40")
    expect shows("site-kim", "LOAD 101", "do=discharge")
    expect shows("site-kim", "LOAD 102", "do=wait place=1")
  })
}

test "a client that only listens is still connected, and warned, hours later" {
  with_server(() => {
    begin_pour(bond_time: 40, silence_limit: 10)
    wait(3h)
    _ = connect("site-kim/again")
    does("site-kim/again", ["CLOCK 20"])
    expect receive("truck-3").contains("WARN slab level=near")
  })
}

test "everyone is told of a new bond time" {
  with_server(() => {
    begin_pour(silence_limit: 3600, patience: 2000, loads: 3, late: [101, 102, 103])
    pour = "POUR slab pump=pump-a state=running hold=1 deadline=none overrides=0 loads=0 placed=0"
      + " bond=1800 changes=1"
    expect send("site-kim", "BOND slab 1 1800") == "{pour}\nOK"
    for name in names.filter(name => name != "site-kim") { expect receive(name) == pour }
  })
}

test "each request in a batch is answered as things stood after the one before it" {
  with_server(() => {
    _ = connect("site-kim")
    expect send("site-kim", "CLOCK 10\nTIME\nCLOCK\nCLOCK 20\nTIME\nCLOCK 5\nNONSENSE").lines()
      == ["OK", "OK time=10", "ERR bad", "OK", "OK time=20", "ERR stale", "ERR unknown"]
  })
}
