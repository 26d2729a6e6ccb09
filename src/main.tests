// These tests run the real main on a simulated network, disk and clock.
import server/scenarios {
  checkpoint, kill, move_clock, power_loss, send_sigterm, start, wait, write_bytes,
}

with scenarios

const names: List<Text> = ["site-kim", "pump-a", "truck-1", "truck-2", "truck-3"]

fn token_of(name: Str) -> Text { "the-secret-token-of-{name}" }

fn with_server(scene: fn()) { with_clock(:test, scene) }

fn with_clock(clock: site_clock.Kind, scene: fn()) {
  tokens = names.map(name => "{name}:{token_of(name)}").join(",")
  scenarios.run(
    main,
    settings: ["TOKENS={tokens}", "--listen", "127.0.0.1:8090", "--clock", clock.name],
    scene,
  )
}

// Sends a line on the named connection, which stays open, and returns the lines that come back.
fn send(connection: Str, line: Str) -> Text {
  write_bytes(connection, "{line}\n", 10s).bytes().utf8_lossy().trim_end()
}

// Signs in on a new connection, and returns what the server says first. A client's second
// connection has a name such as "truck-1/again".
fn connect(connection: Str) -> Text {
  (name, _) = connection.cut('/')
  greeting = send(connection, "HELLO {token_of(name)}")
  expect greeting.contains("OK {name}")
  greeting
}

test "nothing is done or shown for a client without a token" {
  with_server(() => {
    first_line = each("HELLO wrong", "HELLO", "SHOW POUR slab")
    reply = write_bytes("stranger", "{first_line}\nOPEN slab pump-a 5400 2700 500 30\n", 1s)
    expect reply.bytes() == "ERR token\n"
    expect reply.is_closed()

    _ = connect("site-kim")
    expect send("site-kim", "SHOW POUR slab") == "ERR missing"
  })
}

test "a pump has one open pour at a time, which survives a power failure" {
  with_server(() => {
    _ = connect("site-kim")
    expect send("site-kim", "OPEN slab pump-a 5400 2700 500 30") == "OK"

    power_loss()
    start([])
    _ = connect("site-kim/again")
    expect send("site-kim/again", "SHOW POUR slab")
      == "POUR slab pump=pump-a state=stopped hold=1 deadline=none overrides=0 loads=0 placed=0\nOK"
    expect send("site-kim/again", "OPEN wall pump-a 5400 2700 500 30") == "ERR busy"
    expect send("site-kim/again", "FINISH slab") == "OK"
    expect send("site-kim/again", "OPEN wall pump-a 5400 2700 500 30") == "OK"
  })
}

test "a line that isn't a command closes the connection, and the lines after it aren't run" {
  with_server(() => {
    _ = connect("site-kim")
    reply = write_bytes("site-kim", "EHLO\nOPEN slab pump-a 5400 2700 500 30\n", 1s)
    expect reply.bytes() == "ERR unknown\n"
    expect reply.is_closed()

    _ = connect("site-kim/again")
    expect send("site-kim/again", "SHOW POUR slab") == "ERR missing"
  })
}

test "a shutdown doesn't wait for an idle client" {
  with_server(() => {
    _ = connect("truck-1")
    since = checkpoint()
    send_sigterm()
    expect since.exit_codes() == [0]
    expect checkpoint().at - since.at < 1_000
  })
}

fn time_on(connection: Str) -> Int {
  send(connection, "TIME").trim_prefix("OK time=").to_int() else panic("that isn't a time")
}

test "a test clock moves only when the site moves it, and only forward" {
  with_server(() => {
    expect connect("site-kim") == "OK site-kim clock=test time=0"
    _ = connect("truck-1")
    expect send("site-kim", "CLOCK 600") == "OK"
    expect send("site-kim", "CLOCK 600") == "OK"
    expect send("site-kim", "CLOCK 599") == "ERR stale"
    expect send("truck-1", "CLOCK 700") == "ERR denied"

    wait(5s)
    start([])
    expect connect("truck-2") == "OK truck-2 clock=test time=600"
  })
}

test "the real clock can't be set, and keeps its pace when the machine's date is set back" {
  with_clock(:real, () => {
    _ = connect("site-kim")
    began = time_on("site-kim")
    expect send("site-kim", "CLOCK {began + 60}") == "ERR denied"

    move_clock(1h)
    expect 3_600 <= time_on("site-kim") - began <= 3_601
    move_clock(-2h)
    wait(10s)
    expect 3_610 <= time_on("site-kim") - began <= 3_611
  })
}

test "time carries on from where it was if the date is set back during a restart" {
  with_clock(:real, () => {
    _ = connect("site-kim")
    began = time_on("site-kim")
    expect send("site-kim", "OPEN slab pump-a 5400 2700 500 30") == "OK"
    wait(20s)
    kill()
    move_clock(-1h)
    start([])
    wait(10s)

    // It can lose the second that it hadn't yet saved, and the fraction of the one that it had.
    _ = connect("truck-1")
    expect 28 <= time_on("truck-1") - began <= 31
  })
}
