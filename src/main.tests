// What the tests in scenes/ share. A scene runs the real main on a simulated network, disk and
// clock.
import server/scenarios {
  close, kill, power_loss, send_sigterm, start, write_bytes, write_bytes_until,
}

with scenarios

pub const names: List<Text> = [
  "site-kim", "pump-a", "pump-b", "truck-1", "truck-2", "truck-3", "truck-4",
]

pub fn token_of(name: Str) -> Text { "the-secret-token-of-{name}" }

pub fn with_server(scene: fn()) { with_clock(:test, scene) }

pub fn with_clock(clock: site_clock.Kind, scene: fn()) {
  tokens = names.map(name => "{name}:{token_of(name)}").join(",")
  scenarios.run(
    main,
    settings: ["TOKENS={tokens}", "--listen", "127.0.0.1:8090", "--clock", clock.name],
    scene,
  )
}

fn replies_in(lines: Str) -> List<Text> {
  lines.lines()
    .filter(line => line.starts_with("OK") or line.starts_with("ERR"))
    .map(line => "{line}")
}

// Sends a line on the named connection, which stays open, and reads up to its reply. Returns all
// that came back, including any lines that were pushed.
pub fn send(connection: Str, line: Str) -> Text {
  received = write_bytes_until(
    connection,
    "{line}\n",
    10s,
    so_far => not replies_in(so_far.bytes().utf8_lossy()).is_empty(),
  )
  received.bytes().utf8_lossy().trim_end()
}

// Sends a line, and returns just its reply, or "" if none came.
pub fn reply_to(connection: Str, line: Str) -> Text {
  replies_in(send(connection, line)).join("\n")
}

// Sends commands that each have to get OK, after the lines that they changed.
pub fn does(connection: Str, lines: [Str]) {
  for line in lines { expect send(connection, line).lines().last() == "OK" }
}

// Sends text, and returns whatever has come back so far without waiting for any reply.
pub fn send_ahead(connection: Str, text: Str) -> Text {
  write_bytes(connection, text, 1ms).bytes().utf8_lossy()
}

// Returns the lines that have been pushed to a connection.
pub fn receive(connection: Str) -> Text { send_ahead(connection, "").trim_end() }

// Signs in on a new connection, and returns what the server says first. A client's second
// connection has a name such as "truck-1/again".
pub fn connect(connection: Str) -> Text {
  (name, _) = connection.cut('/')
  greeting = send(connection, "HELLO {token_of(name)}")
  expect greeting.contains("OK {name}")
  greeting
}

pub fn time_on(connection: Str) -> Int {
  reply_to(connection, "TIME").trim_prefix("OK time=").to_int() else panic("that isn't a time")
}

// Whether the line about a subject, such as "LOAD 101", has all of these fields.
pub fn shows(connection: Str, subject: Str, fields: Str) -> Bool {
  line = send(connection, "SHOW {subject}").lines().last_where(line => line.starts_with(subject))
  line is some(text) and fields.words().all(field => text.words().has(field))
}

// Signs everyone in, opens the slab and starts its pump. Loads are booked from 101 up, in truck-1
// and so on, and all but the late ones arrive. So 101 is left discharging unless it's late, and
// nobody has any lines left to read.
pub fn begin_pour(
  bond_time: Int = 2700,
  silence_limit: Int = 30,
  patience: Int? = none,
  loads: Int = 2,
  late: [Int] = [],
) {
  for name in names { _ = connect(name) }
  last_term = patience.map(seconds => " {seconds}") else ""
  does("site-kim", ["OPEN slab pump-a 5400 {bond_time} 500 {silence_limit}{last_term}"])
  now = time_on("site-kim")
  for id in 101..101 + loads {
    truck = "truck-{id - 100}"
    does(truck, ["MIX {id} slab 8000 {now}", "DEPART {id}"])
    if not late.has(id) { does(truck, ["ARRIVE {id}"]) }
  }

  resumed = send("pump-a", "RESUME slab 1")
  expect resumed.ends_with("\nOK") and resumed.contains("LOAD 101 do=discharge") != late.has(101)
  for name in names { _ = receive(name) }
}

pub type Shutdown = orderly | crash | power_cut

pub fn Shutdown.happen(self) {
  match self {
    :orderly => send_sigterm()
    :crash => kill()
    :power_cut => power_loss()
  }
}

// Restarts the server, and signs the site and the pump in again.
pub fn restart(shutdown: Shutdown) {
  for name in ["site-kim", "pump-a"] { close(name) }
  shutdown.happen()
  start([])
  for name in ["site-kim", "pump-a"] { _ = connect(name) }
}
