// What's kept through a restart or a crash, and what's logged once it's saved.
import server/scenarios { checkpoint, power_loss, start, wait }
import ../main {
  Shutdown, begin_pour, connect, does, receive, reply_to, restart, send, shows, with_server,
}

with scenarios

// ## Restarts

test "a pump has one open pour at a time, which survives a power failure" {
  with_server(() => {
    _ = connect("site-kim")
    expect reply_to("site-kim", "OPEN slab pump-a 5400 2700 500 30") == "OK"

    power_loss()
    start([])
    _ = connect("site-kim/again")
    expect send("site-kim/again", "SHOW POUR slab")
      == "POUR slab pump=pump-a state=stopped hold=1 deadline=none overrides=0 loads=0 placed=0\nOK"
    expect reply_to("site-kim/again", "OPEN wall pump-a 5400 2700 500 30") == "ERR busy"
    expect reply_to("site-kim/again", "FINISH slab") == "OK"
    expect reply_to("site-kim/again", "OPEN wall pump-a 5400 2700 500 30") == "OK"
  })
}

test "a halt outlasts a restart, and everyone is told of it and of its release" {
  with_server(() => {
    begin_pour(bond_time: 40, silence_limit: 10)
    does("site-kim", ["STOP slab"])
    for name in ["pump-a", "truck-3"] { expect receive(name).contains("state=halted hold=2") }

    each(Shutdown.all).happen()
    start([])
    for name in ["site-kim/again", "pump-a/again", "truck-1/again"] {
      expect connect(name).contains("state=halted hold=2")
    }

    expect send("pump-a/again", "RESUME slab 2") == "ERR halted"
    does("site-kim/again", ["RELEASE slab 2"])
    expect receive("truck-1/again")
      == "POUR slab pump=pump-a state=stopped hold=2 deadline=40 overrides=0 loads=0 placed=0"
    expect send("pump-a/again", "RESUME slab 2").contains("LOAD 101 do=discharge")
  })
}

test "a restart keeps the patience, how much of it has gone, and who has been passed" {
  with_server(() => {
    shutdown = each(Shutdown.all)
    begin_pour(silence_limit: 3600, patience: 300, loads: 4, late: [102])
    does("site-kim", ["CLOCK 900"])
    does("pump-a", ["DONE 101 8000 900"])
    does("site-kim", ["CLOCK 1100"])
    restart(shutdown)
    does("site-kim", ["CLOCK 1199"])
    expect shows("site-kim", "LOAD 103", "do=wait")
    expect send("site-kim", "CLOCK 1200").contains("LOAD 103 do=discharge")

    restart(shutdown)
    does("site-kim", ["CLOCK 2000"])
    expect send("pump-a", "DONE 103 8000 2000").contains("LOAD 104 do=discharge until=4440")
    expect shows("site-kim", "LOAD 102", "passed=2")
    does("site-kim", ["CANCEL 102"])
    restart(shutdown)
    expect shows("site-kim", "LOAD 102", "do=leave stage=rejected reason=canceled passed=2")
  })
}

test "a restart keeps the calls, and their order" {
  with_server(() => {
    begin_pour(silence_limit: 3600, patience: 300, loads: 4)
    does("site-kim", ["CALL 104", "CALL 103", "CALL 104"])
    expect shows("site-kim", "LOAD 101", "do=discharge")
    for (id, place) in [(104, 1), (103, 2), (102, 3)] {
      expect shows("site-kim", "LOAD {id}", "place={place}")
      expect not send("site-kim", "SHOW LOAD {id}").contains("passed")
    }

    restart(each(Shutdown.all))
    does("site-kim", ["CLOCK 900"])
    expect send("pump-a", "DONE 101 8000 900").contains("LOAD 104 do=discharge")
    for id in [102, 103] { expect shows("site-kim", "LOAD {id}", "passed=1") }
    does("site-kim", ["CLOCK 1800"])
    does("pump-a", ["DONE 104 8000 1800"])
    expect shows("site-kim", "LOAD 103", "do=discharge passed=1")
    expect shows("site-kim", "LOAD 102", "do=wait place=1 passed=2")
  })
}

test "a restart keeps the bond time, the count of changes and the terms from OPEN" {
  with_server(() => {
    begin_pour(silence_limit: 3600, patience: 2000, loads: 3, late: [101, 102, 103])
    does("truck-1", ["ARRIVE 101"])
    does("site-kim", ["CLOCK 600"])
    does("pump-a", ["PUMPED 101 4000 600"])
    does("site-kim", ["BOND slab 1 1800"])
    expect receive("truck-1").contains("LOAD 101 do=discharge until=2400")

    restart(each(Shutdown.all))
    for line in ["BOND slab 1 1800", "OPEN slab pump-a 5400 2700 500 3600 2000"] {
      expect send("site-kim", line) == "OK"
    }

    expect shows("site-kim", "POUR slab", "deadline=2400 bond=1800 changes=1")
    expect send("site-kim", "OPEN slab pump-a 5400 1800 500 3600 2000") == "ERR conflict"
    does("site-kim", ["CLOCK 900"])
    does("pump-a", ["DONE 101 8000 900"])
    expect shows("site-kim", "POUR slab", "deadline=2700")
  })
}

// ## Failures in the middle of a command

// This runs many times, each with a different fault inside `simulate`: a crash, a power loss, a
// full disk or a failed sync, at each write and sync in turn.
test "whatever fails, a confirmed DONE is kept, and sending it again counts the load once" {
  with_server(() => {
    begin_pour(bond_time: 40, silence_limit: 10)
    reply = simulate(() => reply_to("pump-a", "DONE 101 8000 0"))
    if reply == "" { wait(10s) }  // A DONE whose connection was reset may still be being saved.

    _ = connect("pump-a/again")
    was_saved = shows("pump-a/again", "POUR slab", "loads=1 placed=8000")
    expect was_saved or reply != "OK"
    expect shows("pump-a/again", "LOAD 101", if was_saved { "do=leave" } else { "do=discharge" })
    expect shows("pump-a/again", "LOAD 102", if was_saved { "do=discharge" } else { "do=wait" })

    does("pump-a/again", ["DONE 101 8000 0"])
    expect shows("pump-a/again", "POUR slab", "loads=1 placed=8000")
  })
}

test "whatever fails, a confirmed CALL is kept, and sending it again counts one pass" {
  with_server(() => {
    begin_pour(silence_limit: 3600, patience: 300, loads: 4, late: [102, 104])
    does("pump-a", ["DONE 101 8000 0"])
    reply = simulate(() => reply_to("site-kim", "CALL 103"))
    if reply == "" { wait(10s) }  // A CALL whose connection was reset may still be being saved.

    _ = connect("site-kim/again")
    was_saved = shows("site-kim/again", "LOAD 103", "do=discharge")
    expect was_saved or reply != "OK"
    expect shows("site-kim/again", "LOAD 102", "passed=1") == was_saved

    does("site-kim/again", ["CALL 103"])
    expect shows("site-kim/again", "LOAD 102", "passed=1")
  })
}

test "whatever fails, a confirmed BOND is kept, and sending it again moves the deadline once" {
  with_server(() => {
    begin_pour(silence_limit: 300, loads: 1)
    reply = simulate(() => reply_to("site-kim", "BOND slab 1 1800"))
    if reply == "" { wait(10s) }  // A BOND whose connection was reset may still be being saved.

    _ = connect("site-kim/again")
    was_saved = shows("site-kim/again", "POUR slab", "bond=1800 changes=1")
    expect was_saved or reply != "OK"
    expect shows("site-kim/again", "POUR slab", "deadline={if was_saved { 1800 } else { 2700 }}")

    does("site-kim/again", ["BOND slab 1 1800"])
    expect shows("site-kim/again", "POUR slab", "deadline=1800 bond=1800 changes=1")
  })
}

// ## The log

test "each call that's accepted is logged with its sender" {
  with_server(() => {
    begin_pour(silence_limit: 3600, patience: 300, loads: 4, late: [102, 104])
    for (load, reply) in [(103, "OK"), (103, "OK"), (102, "ERR turn")] {
      since = checkpoint()
      expect reply_to("site-kim", "CALL {load}") == reply
      expect since.was_logged("site-kim") == (reply == "OK")
      expect since.was_logged("called load") == (reply == "OK")
    }
  })
}

test "each BOND that's accepted is logged with its sender" {
  with_server(() => {
    begin_pour(silence_limit: 3600, patience: 2000, loads: 3, late: [101, 102, 103])
    for (change, reply) in [
      ("1 1800", "OK"),
      ("1 1800", "OK"),
      ("1 2000", "ERR conflict"),
      ("3 1800", "ERR stale"),
    ] {
      since = checkpoint()
      expect reply_to("site-kim", "BOND slab {change}") == reply
      expect since.was_logged("site-kim") == (reply == "OK")
      expect since.was_logged("to 1800 seconds, as change 1") == (reply == "OK")
    }
  })
}
