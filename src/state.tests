// These tests edit the tables directly, to break each rule in `State.rules` on purpose, which the
// commands never do, and to fill a quota.

const terms = Terms {
  pump: "pump-a",
  mix_life: 5400,
  opening_bond_time: 2700,
  rate: 500,
  silence_limit: 30,
}

const emptied = Report { load: "one", total: 8000, at: 10 }

// Load one is on the slab's pump, load two has been canceled, and the wall is finished.
fn busy_site() -> State {
  var state = State.new()
  state.advance(10)
  state.open_pour("wall", terms)
  state.edit_pour("wall", pour => pour.finish())
  state.open_pour("slab", terms)
  state.book_load(Ticket { id: "one", pour: "slab", truck: "truck-1", litres: 8000, mixed_at: 0 })
  state.book_load(Ticket { id: "two", pour: "slab", truck: "truck-2", litres: 8000, mixed_at: 0 })
  state.edit_pour("slab", pour => {
    pour.resume(1, 10)
    pour.depart("one")
    pour.arrive("one")
    pour.cancel("two")
  })

  state
}

fn is_allowed(make_edit: fn(edit State) fails Refusal) -> Bool {
  before = busy_site()
  var after = copy before, tx = saved_state.fake_tx("", Moment.epoch())
  make_edit(edit after)
  saved_state.run_rules(before, after, edit tx)
  tx.broken_rule is none
}

test "a pour can't count litres without ending the load that they came from" {
  expect is_allowed(state => state.record_done(emptied))
  expect not is_allowed(state => state.edit_pour("slab", pour => { _ = pour.record_done(emptied) }))
}

test "a load that has ended can't be brought back" {
  expect not is_allowed(state => state.loads.remove("two"))
  expect not is_allowed(state => state.loads.put("two", LoadRow { pour: "slab" }))
}

test "a finished pour can't be changed" {
  expect not is_allowed(state => state.pours.put("wall", Pour(terms, 10)))
}

test "time can't go back" {
  expect not is_allowed(state => { state.now = 9 })
}

test "the millionth load is booked and can be repeated, and the next is refused" {
  set_time_limit(120s)
  var state = busy_site()
  for i in state.loads.size()..999_999 { state.loads.insert("old-{i}", LoadRow { pour: "wall" }) }

  last = Ticket { id: "last", pour: "slab", truck: "truck-3", litres: 8000, mixed_at: 0 }
  state.book_load(last)
  state.book_load(last)
  expect state.book_load(Ticket { ..last, id: "extra", truck: "truck-4" }) fails :full
}

test "the 100,000th pour is opened and can be repeated, and the next is refused" {
  set_time_limit(120s)
  var state = busy_site()
  finished = state.pour("wall")
  for i in state.pours.size()..99_999 { state.pours.insert("old-{i}", finished) }

  for _ in 0..2 { state.open_pour("last", Terms { ..terms, pump: "pump-b" }) }
  expect state.open_pour("extra", Terms { ..terms, pump: "pump-c" }) fails :full
}
