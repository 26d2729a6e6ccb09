import bytes

// A Pump as it was saved before it had `stopped_at`.
data OldPump {
  bond_time: Seconds = 2700,
  silence_limit: Seconds = 300,
  now: Time = 200,
  last_heard: Time = 100,
  flow: Flow,
  hold: Int = 2,
  deadline: Deadline? = 2700,
  overrides: Int = 0,
}

OldPump is Bytes

fn from_old_data(flow: Flow) -> Pump {
  bytes.try_decode<Pump>(bytes.encode(OldPump { flow })) else panic("old data has to open")
}

test "in a hold from old data, no report moves the deadline, and the pump can resume by itself" {
  var pump = from_old_data(each(:stopped, :silent))
  if each(false, true) { pump.stop() }
  pump.record_fresh_concrete(each(1, 100, 200))
  expect pump.deadline == 2700

  pump.resume(pump.hold, pump.now)
  pump.record_fresh_concrete(200)
  expect pump.deadline == 2900
}

test "a pump from old data takes its first change of the bond time" {
  var pump = from_old_data(each(:running, :stopped))
  pump.change_bond_time(1, 1800)
  expect pump.deadline == 1800 and pump.hold == 2
}
