import json
import ../values { march }

test "a saved clearance from before every sample isn't read, and nor is a picking with no clearance" {
  expect saved_with(0, none) is none
  for day in [1, 7, 8, 9] { expect saved_with(day, none)?.cleared_on == march(day) }
  expect saved_with(none, 10) is none
}

test "a saved clearance that its sample doesn't support isn't read" {
  saved = json.encode(cleared_orchard())
  expect json.try_decode<Orchard>(saved) == cleared_orchard()
  expect json.try_decode<Orchard>(saved.replace(`"dried":23.00`, `"dried":20.00`)) is none
  expect json.try_decode<Orchard>(saved.replace(`"dried":20.00`, `"dried":100.01`)) is none
  expect json.try_decode<Orchard>(saved.replace("2027-03-01", "2027-03-08")) is none
}

test "an orchard that an earlier release saved keeps its clearance, with nothing struck out or loaded" {
  saved = """
    \{"id":"ridge","details":\{"name":"Ridge","grower":"","place":"","variety":"Hass","crop":10.0},
    "buyer":\{"id":"usual","name":"Usual","limits":\{"average":23.0,"weakest":20.0,"fruit":1}},
    "samples":[\{"day":"2026-01-25","fruits":[\{"fresh":100.00,"dried":24.00}]}],
    "cleared_on":"2027-03-01"}
    """
  orchard = json.decode<Orchard>(saved)
  expect orchard.cleared_on == march(1) and orchard.struck_out.is_empty()
  expect orchard.loads.is_empty()
}
