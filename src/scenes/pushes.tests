// The lines that clients are sent without asking, as things change and when they reconnect.
import server/scenarios { close, wait }
import ../main { begin_pour, connect, does, names, receive, send, shows, with_server }

with scenarios

test "each client is pushed the lines that concern it, and only when they change" {
  with_server(() => {
    begin_pour(bond_time: 40, silence_limit: 10)
    pour = "POUR slab pump=pump-a state=running hold=1 deadline=40 overrides=0 loads=1 placed=8000"
    left =
      "LOAD 101 do=leave stage=done pour=slab truck=truck-1 litres=8000 placed=8000 expires=5400"
    cleared = "LOAD 102 do=discharge until=10 place=pump stage=discharging pour=slab truck=truck-2"
      + " litres=8000 placed=0 expires=5400"
    expect send("pump-a", "DONE 101 8000 0") == "{left}\n{pour}\n{cleared}\nOK"
    expect receive("site-kim") == "{left}\n{pour}\n{cleared}"
    expect receive("truck-1") == "{pour}\n{left}"
    expect receive("truck-2") == "{pour}\n{cleared}"
    for name in ["truck-3", "truck-4", "pump-b"] { expect receive(name) == pour }

    expect send("pump-a", "DONE 101 8000 0") == "OK"
    wait(3s)
    for name in names { expect receive(name) == "" }
  })
}

test "a pump is warned about another pump's pour, but isn't sent its loads" {
  with_server(() => {
    begin_pour(bond_time: 40, silence_limit: 10)
    if each(false, true) { does("site-kim", ["OPEN wall pump-b 5400 40 500 10"]) }
    _ = receive("pump-b")
    does("pump-a", ["STOP slab"])
    expect receive("pump-b").lines() == [
      "POUR slab pump=pump-a state=stopped hold=2 deadline=40 overrides=0 loads=0 placed=0",
      "WARN slab level=interrupted deadline=40",
    ]
  })
}

test "when a pour is finished, everyone is told and its warning is lifted" {
  with_server(() => {
    begin_pour(bond_time: 40, silence_limit: 10)
    does("site-kim", ["STOP slab", "CANCEL 102", "DONE 101 300 0"])
    _ = receive("truck-3")
    does("site-kim", ["FINISH slab"])
    expect receive("truck-3").lines() == [
      "POUR slab pump=pump-a state=finished hold=2 deadline=40 overrides=0 loads=1 placed=300",
      "WARN slab level=none",
    ]

    does("site-kim", ["CLOCK 100"])
    expect receive("truck-3") == ""
  })
}

test "SHOW gives one line about any pour or load, even one that has ended" {
  with_server(() => {
    begin_pour(bond_time: 40, silence_limit: 10)
    does("pump-a", ["DONE 101 8000 0"])
    _ = receive("truck-3")
    expect send("truck-3", "SHOW LOAD 101").lines() == [
      "LOAD 101 do=leave stage=done pour=slab truck=truck-1 litres=8000 placed=8000 expires=5400",
      "OK",
    ]
    expect send("truck-3", "SHOW LOAD 103") == "ERR missing"
    expect receive("truck-3") == ""
  })
}

test "a client that reconnects is told how things stand now" {
  with_server(() => {
    begin_pour(bond_time: 40, silence_limit: 10)
    close("truck-1")
    does("pump-a", ["STOP slab"])
    expect connect("truck-1").lines() == [
      "POUR slab pump=pump-a state=stopped hold=2 deadline=40 overrides=0 loads=0 placed=0",
      "WARN slab level=interrupted deadline=40",
      "LOAD 101 do=hold place=pump stage=discharging pour=slab truck=truck-1 litres=8000 placed=0"
        + " expires=5400",
      "OK truck-1 clock=test time=0",
    ]

    does("pump-a", ["RESUME slab 2"])
    expect receive("truck-1").starts_with("WARN slab level=none\n")
  })
}

// This is why README.md has a client forget its old lines.
test "a pump that reconnects is sent all that's current, and nothing of a load that has left" {
  with_server(() => {
    begin_pour(bond_time: 40, silence_limit: 10)
    close("pump-a")
    does("site-kim", ["DONE 101 8000 0"])
    expect connect("pump-a").lines() == [
      "POUR slab pump=pump-a state=running hold=1 deadline=40 overrides=0 loads=1 placed=8000",
      "LOAD 102 do=discharge until=10 place=pump stage=discharging pour=slab truck=truck-2"
        + " litres=8000 placed=0 expires=5400",
      "OK pump-a clock=test time=0",
    ]

    expect shows("pump-a", "LOAD 101", "do=leave stage=done")
  })
}

test "a replacement pump that signs in with the broken one's token keeps the queue and the deadline" {
  with_server(() => {
    begin_pour(bond_time: 40, silence_limit: 10)
    close("pump-a")
    does("site-kim", ["CLOCK 15"])
    expect connect("pump-a/replacement").contains("state=silent hold=2 deadline=40")
    does("pump-a/replacement", ["RESUME slab 2"])
    expect shows("site-kim", "POUR slab", "state=running deadline=40")
    expect shows("site-kim", "LOAD 101", "do=discharge")
    expect shows("site-kim", "LOAD 102", "do=wait place=1")
  })
}

test "a client that only listens is still connected, and warned, hours later" {
  with_server(() => {
    begin_pour(bond_time: 40, silence_limit: 10)
    wait(3h)
    _ = connect("site-kim/again")
    does("site-kim/again", ["CLOCK 20"])
    expect receive("truck-3").contains("WARN slab level=near")
  })
}

test "everyone is told of a new bond time" {
  with_server(() => {
    begin_pour(silence_limit: 3600, patience: 2000, loads: 3, late: [101, 102, 103])
    pour = "POUR slab pump=pump-a state=running hold=1 deadline=none overrides=0 loads=0 placed=0"
      + " bond=1800 changes=1"
    expect send("site-kim", "BOND slab 1 1800") == "{pour}\nOK"
    for name in names.filter(name => name != "site-kim") { expect receive(name) == pour }
  })
}
