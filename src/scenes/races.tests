// Commands that come at the same time. Each scene tries many orders of the server's tasks.
import tasks
import server/scenarios
import ../main { begin_pour, connect, does, names, reply_to, shows, with_server }

with scenarios

test "when a DONE comes on three connections at once, it counts once and clears one truck" {
  with_server(() => {
    begin_pour(bond_time: 40, silence_limit: 10)
    does("truck-3", ["MIX 103 slab 8000 0", "DEPART 103", "ARRIVE 103"])
    _ = connect("pump-a/again")
    senders = ["pump-a", "pump-a/again", "site-kim"]
    replies =
      simulate(only: [], () => tasks.map(senders, name => reply_to(name, "DONE 101 8000 0")))
    expect replies == ["OK", "OK", "OK"]
    expect shows("site-kim", "POUR slab", "loads=1 placed=8000")
    expect shows("site-kim", "LOAD 102", "do=discharge")
    expect shows("site-kim", "LOAD 103", "do=wait place=1")
  })
}

test "when two trucks book the same load at once, only one gets it" {
  with_server(() => {
    for name in names { _ = connect(name) }
    does("site-kim", ["OPEN slab pump-a 5400 2700 500 30"])
    trucks = ["truck-1", "truck-2"]
    replies =
      simulate(only: [], () => tasks.map(trucks, name => reply_to(name, "MIX 101 slab 8000 0")))
    expect replies.sorted() == ["ERR conflict", "OK"]
  })
}

test "when a RESUME races with the site's STOP, the pour ends up held" {
  with_server(() => {
    begin_pour(bond_time: 40, silence_limit: 10)
    does("pump-a", ["STOP slab"])
    _ = simulate(
      only: [],
      () => tasks.all(
        () => reply_to("pump-a", "RESUME slab 2"),
        () => reply_to("site-kim", "STOP slab"),
      ),
    )
    expect shows("site-kim", "LOAD 101", "do=hold")
  })
}

test "when a RELEASE races with another STOP from the site, the pour ends up halted" {
  with_server(() => {
    begin_pour(bond_time: 40, silence_limit: 10)
    _ = connect("site-kim/again")
    does("site-kim", ["STOP slab"])
    _ = simulate(
      only: [],
      () => tasks.all(
        () => reply_to("site-kim", "RELEASE slab 2"),
        () => reply_to("pump-a", "RESUME slab 2"),
        () => reply_to("site-kim/again", "STOP slab"),
      ),
    )
    expect reply_to("pump-a", "RESUME slab 3") == "ERR halted"
    expect shows("site-kim", "LOAD 101", "do=hold")
  })
}

test "when two calls, a late truck and the end of the patience race, one truck gets the pump" {
  with_server(() => {
    begin_pour(silence_limit: 3600, patience: 300, loads: 4, late: [102])
    does("pump-a", ["DONE 101 8000 0"])
    for name in ["site-kim/again", "site-kim/clock"] { _ = connect(name) }
    moves = [
      ("site-kim", "CALL 104"),
      ("site-kim/again", "CALL 103"),
      ("site-kim/clock", "CLOCK 300"),
      ("truck-2", "ARRIVE 102"),
    ]
    replies = simulate(only: [], () => tasks.map(moves, ((name, line)) => reply_to(name, line)))
    expect replies == ["OK", "OK", "OK", "OK"]

    [cleared] = [102, 103, 104].filter(id => shows("pump-a", "LOAD {id}", "do=discharge"))[..]
      else panic("it isn't just one")
    for id in 102..=104 {
      expect shows("pump-a", "LOAD {id}", "passed=1") == (id < cleared)
    }
  })
}

test "when two changes with one number race, only one is made" {
  with_server(() => {
    begin_pour(silence_limit: 300, loads: 1)
    moves = [("site-kim/hot", 1800), ("site-kim/cool", 3000)]
    for (name, _) in moves { _ = connect(name) }
    replies = simulate(
      only: [],
      () => tasks.map(moves, ((name, time)) => reply_to(name, "BOND slab 1 {time}")),
    )

    made = if shows("pump-a", "POUR slab", "bond=1800") { 1800 } else { 3000 }
    expect shows("pump-a", "POUR slab", "deadline={made} bond={made} changes=1")
    expect replies == if made == 1800 { ["OK", "ERR conflict"] } else { ["ERR conflict", "OK"] }
  })
}
