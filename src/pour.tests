import bytes
import codec

// A Pour as the build of January 2027 saved it, after `OPEN slab pump-a 5400 2700 500 3600`. Load
// 101 has had the pump since time 0. At 1300, the bond time was changed to 180 and then to 1800.
const saved_cold_pour: Text =
  "889e0a674c32628ca919ce56d28be744f800a106771279640667109ef2d60df9c072e80000e0850b0f8a48d85d"
    + "4c9651d744736c616247747275636b2d32433130320019401f19181586771279640667109ef2d60df9c02a1c00"
    + "00e0850b0f8a48d85d4c9651d744736c616247747275636b2d31433130310019401f19181500e0864c1b432ae4"
    + "32e38866d044f819181519100e19f401e0198c0a4670756d702d61008b5f1f432a894ba46ea09f5dab46b206b3"
    + "10ca66d07ee40219100e18b419540600c0ac9d1914050019140519080702"

test "a pour that an earlier build saved keeps its terms, and the seconds that were withheld" {
  saved = codec.from_hex(saved_cold_pour) else panic("it isn't hex")
  var pour = bytes.try_decode<Pour>(saved) else panic("old data has to open")
  expect pour.terms == Terms {
    pump: "pump-a",
    mix_life: 5400,
    opening_bond_time: 2700,
    rate: 500,
    silence_limit: 3600,
  }

  for (change, time, deadline) in [(3, 2700, 1080), (4, 1500, 1080), (5, 1000, 1000)] {
    pour.change_bond_time(change, time)
    expect pour.pump.is_cold() and pour.pump.hold == 2 and pour.pump.deadline == deadline
  }

  pour.override(1000)
  pour.resume(2, 1300)
  expect pour.cleared_until(1300) == 2300
}
