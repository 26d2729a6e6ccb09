// Signing in, and the replies to lines that are malformed or come in a batch.
import server/scenarios { write_bytes }
import ../main { begin_pour, connect, reply_to, send, token_of, with_server }

with scenarios

test "nothing is done or shown for a client without a token" {
  with_server(() => {
    first_line = each("HELLO wrong", "HELLO", "SHOW POUR slab")
    reply = write_bytes("stranger", "{first_line}\nOPEN slab pump-a 5400 2700 500 30\n", 1s)
    expect reply.bytes() == "ERR token\n"
    expect reply.is_closed()

    _ = connect("site-kim")
    expect send("site-kim", "SHOW POUR slab") == "ERR missing"
  })
}

test "a line that isn't a command closes the connection, and the lines after it aren't run" {
  with_server(() => {
    _ = connect("site-kim")
    reply = write_bytes("site-kim", "EHLO\nOPEN slab pump-a 5400 2700 500 30\n", 1s)
    expect reply.bytes() == "ERR unknown\n"
    expect reply.is_closed()

    _ = connect("site-kim/again")
    expect send("site-kim/again", "SHOW POUR slab") == "ERR missing"
  })
}

test "a verb with the wrong arguments gets ERR bad, and leaves the connection open" {
  with_server(() => {
    begin_pour(silence_limit: 3600)
    verbs = "SHOW OPEN FINISH BEAT STOP RELEASE RESUME MIX DEPART ARRIVE CANCEL CALL PUMPED DONE"
      + " OVERRIDE BOND CLOCK"
    for line in verbs.words().list() + ["TIME 1", "SHOW TRUCK 101"] {
      expect reply_to("truck-1", line) == "ERR bad"
      expect send("truck-1", "TIME") == "OK time=0"
    }
  })
}

test "a blank line or a verb in lower case closes the connection" {
  with_server(() => {
    _ = connect("truck-1")
    reply = write_bytes("truck-1", "{each("", "   ", "time")}\n", 1s)
    expect reply.bytes() == "ERR unknown\n"
    expect reply.is_closed()
  })
}

test "a line that isn't UTF-8 closes the connection" {
  with_server(() => {
    _ = connect("site-kim")
    reply = write_bytes("site-kim", concat(["SHOW POUR ", [u8(255)], "\nTIME\n"]), 1s)
    expect reply.bytes() == "ERR unknown\n"
    expect reply.is_closed()
  })
}

test "a repeated HELLO leaves the connection open, and a line that's too long closes it" {
  with_server(() => {
    _ = connect("truck-1")
    expect send("truck-1", "HELLO {token_of(each("truck-1", "site-kim"))}") == "ERR turn"
    expect send("truck-1", "CLOCK 5") == "ERR denied"

    reply = write_bytes("truck-1", "TIME{" ".repeat(600)}\n", 1s)
    expect reply.bytes() == "BYE too_long\n"
    expect reply.is_closed()
  })
}

test "each request in a batch is answered as things stood after the one before it" {
  with_server(() => {
    _ = connect("site-kim")
    expect send("site-kim", "CLOCK 10\nTIME\nCLOCK\nCLOCK 20\nTIME\nCLOCK 5\nNONSENSE").lines()
      == ["OK", "OK time=10", "ERR bad", "OK", "OK time=20", "ERR stale", "ERR unknown"]
  })
}
