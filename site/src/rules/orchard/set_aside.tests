import ../values { even_sample, march, orchard_with, usual_buyer }

test "samples from after today are struck out, and then don't set the orchard aside" {
  var orchard = orchard_with([even_sample(1, 19), even_sample(30, 24), even_sample(31, 24)])
  orchard.remove_wrong_entries(usual_buyer, march(5))
  expect orchard.struck_out == [
    StruckSample { sample: even_sample(30, 24), reason: :removed, struck_on: march(5) },
    StruckSample { sample: even_sample(31, 24), reason: :removed, struck_on: march(5) },
  ]
  expect not orchard.is_set_aside(march(1))
}

test "a load that's dated before its clearance, or after its picking, sets nothing aside" {
  var orchard = cleared_orchard()
  orchard.record_load("a", march(9), 1, march(9))
  orchard.record_load("b", march(14), 1, march(14))
  orchard.withdraw_clearance()
  orchard.clear(march(10))
  orchard.pick(march(11))
  expect orchard.is_set_aside(march(13)) and not orchard.is_set_aside(march(14))
}

// Its stage and number of samples once its wrong entries are removed, or none if it isn't set
// aside.
fn without_wrong_entries(cleared_on: Int?, picked_on: Int?, today: Int) -> (Stage, Size)? {
  var orchard = saved_with(cleared_on, picked_on) else panic("it can be read")
  if not orchard.is_set_aside(march(today)) { return none }
  orchard.remove_wrong_entries(usual_buyer, march(today))
  (orchard.stage(), orchard.samples.size)
}

test without_wrong_entries {
  none, none, 8 => none
  8, 8, 8       => none
  9, 10, 10     => none
  9, 10, 9      => some((:cleared, 2))
  9, 10, 8      => some((:sampled, 2))
  9, 10, 7      => some((:sampled, 1))
  9, none, 8    => some((:sampled, 2))
  none, none, 0 => some((:growing, 0))
  9, 8, 20      => some((:cleared, 2))
  9, 7, 20      => some((:cleared, 2))
  5, none, 8    => none
  5, 8, 8       => none
  5, 7, 20      => some((:cleared, 2))
  5, none, 7    => some((:sampled, 1))
  5, 6, 7       => some((:sampled, 1))
}
