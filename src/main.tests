// These tests run the real main on a simulated network, disk and clock.
import server/scenarios { checkpoint, power_loss, send_sigterm, start, write_bytes }

with scenarios

fn with_server(scene: fn()) {
  scenarios.run(main, settings: ["--listen", "127.0.0.1:8090"], scene)
}

// Sends a line on the named connection, which stays open, and returns the lines that come back.
fn send(connection: Str, line: Str) -> Text {
  write_bytes(connection, "{line}\n", 10s).bytes().utf8_lossy().trim_end()
}

test "a pump has one open pour at a time, which survives a power failure" {
  with_server(() => {
    expect send("before", "OPEN slab pump-a 5400 2700 500 30") == "OK"

    power_loss()
    start([])
    expect send("after", "SHOW POUR slab") == "POUR slab pump=pump-a state=open\nOK"
    expect send("after", "OPEN wall pump-a 5400 2700 500 30") == "ERR busy"
    expect send("after", "FINISH slab") == "OK"
    expect send("after", "OPEN wall pump-a 5400 2700 500 30") == "OK"
  })
}

test "a line that isn't a command closes the connection, and the lines after it aren't run" {
  with_server(() => {
    reply = write_bytes("stranger", "EHLO\nOPEN slab pump-a 5400 2700 500 30\n", 1s)
    expect reply.bytes() == "ERR unknown\n"
    expect reply.is_closed()
    expect send("client", "SHOW POUR slab") == "ERR missing"
  })
}

test "a shutdown doesn't wait for an idle client" {
  with_server(() => {
    expect send("client", "SHOW POUR slab") == "ERR missing"
    since = checkpoint()
    send_sigterm()
    expect since.exit_codes() == [0]
    expect checkpoint().at - since.at < 1_000
  })
}
