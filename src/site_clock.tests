import ./pour { Terms }

test "in data that was saved without a date, that date is the saved time less the clock's lead" {
  var saved = State.new()
  saved.advance(1_800_000_000)
  saved.clock_lead = each(0, 10_800)
  terms = Terms {
    pump: "pump-a",
    mix_life: 5400,
    opening_bond_time: 2700,
    rate: 500,
    silence_limit: 30,
  }

  saved.open_pour("slab", terms)

  last_date = Moment.from_seconds(1_800_000_000 - saved.clock_lead)
  expect setback_during_pour(saved, last_date - 5s) is none
  expect setback_during_pour(saved, last_date - 6s) == 6
}
