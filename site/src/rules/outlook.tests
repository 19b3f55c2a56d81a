import ./sample { Day, Sample }
import ./values { even_sample, march, orchard_with, sample_on }

// The limits here are an average of 23% and a weakest fruit of 21%, on three fruit.
fn ready_and_retest(samples: [Sample]) -> (Outlook, Date?) {
  orchard = orchard_with(samples)
  today = samples[samples.size - 1].day
  (outlook_for(orchard, today), suggested_day(orchard, today))
}

test "a rising orchard is sampled again on the day that it should be ready" {
  samples = [sample_on(1, [20, 20, 20]), sample_on(15, [21.4, 21.4, 21.4])]
  expect trend_for(orchard_with(samples)) == Trend { rate: 0.7, is_measured: true }
  expect ready_and_retest(samples) == (:ripening(march(31)), march(31))
}

test "the weakest fruit sets the day, if it has further to go than the average" {
  samples = [sample_on(1, [22, 22, 22]), sample_on(8, [20, 24, 24.1])]
  expect ready_and_retest(samples) == (:ripening(march(18)), march(18))
}

test "the trend is a best fit, and not a line between the ends" {
  samples = [sample_on(1, [18, 18, 18]), sample_on(8, [20, 20, 20]), sample_on(29, [21, 21, 21])]
  expect trend_for(orchard_with(samples)).rate == 0.65
}

test "the trend leaves out small samples and old ones" {
  samples = [
    sample_on(0, [10, 10, 10]),
    sample_on(1, [17, 17, 17]),
    sample_on(30, [30]),
    sample_on(57, [21, 21, 21]),
  ]
  expect trend_for(orchard_with(samples)) == Trend { rate: 0.5, is_measured: true }
}

test "without samples a week apart, the rate is assumed and checked in two weeks" {
  samples = [sample_on(1, [18, 18, 18]), sample_on(7, [21, 21, 21])]
  expect not trend_for(orchard_with(samples)).is_measured
  expect ready_and_retest(samples) == (:ripening(march(35)), march(21))
}

test "the wait is from three days to four weeks" {
  nearly = [sample_on(1, [22, 22, 22]), sample_on(8, [22.9, 22.9, 22.9])]
  expect ready_and_retest(nearly) == (:ripening(march(9)), march(11))
  distant = [sample_on(1, [17.9, 17.9, 17.9]), sample_on(8, [18, 18, 18])]
  expect ready_and_retest(distant) == (:ripening(march(358)), march(36))
}

test "a flat or falling orchard gets no forecast, but is still sampled again" {
  first = sample_on(1, [21, 21, 21])
  expect ready_and_retest([first, sample_on(15, [21.1, 21.1, 21.1])]) == (:stalled, march(29))
  expect ready_and_retest([first, sample_on(15, [20, 20, 20])]) == (:stalled, march(29))
}

test "mature fruit in too small a sample is sampled again the next day" {
  expect ready_and_retest([sample_on(1, [25, 25])]) == (:needs_more_fruit, march(2))
}

test "a booking replaces the suggestion, unless a sample has overtaken it" {
  var orchard = orchard_with([sample_on(5, [20, 20, 20])])
  orchard.book(march(10))
  expect next_visit(orchard, march(5)) == Visit { day: march(10), is_booked: true }
  orchard.book(march(5))
  expect next_visit(orchard, march(5)) == Visit { day: march(19), is_booked: false }
  expect next_visit(orchard_with([]), march(5)) is none
}

test "a pass is due again once it's too old, unless the orchard has been cleared" {
  var orchard = orchard_with([even_sample(1, 24)])
  expect outlook_for(orchard, march(57)) == :passed and next_visit(orchard, march(57)) is none
  expect outlook_for(orchard, march(58)) == :too_old
  expect next_visit(orchard, march(400)) == Visit { day: march(58), is_booked: false }
  orchard.book(march(70))
  expect next_visit(orchard, march(58)) == Visit { day: march(70), is_booked: true }
  orchard.clear(march(57))
  expect outlook_for(orchard, march(400)) == :passed and next_visit(orchard, march(400)) is none
}

test "any samples give an outlook and a visit after the last of them" (
  samples: List<Sample>,
  today: Day,
) {
  orchard = orchard_with(Map.of(samples, sample => (sample.day, sample)).values())
  visit = next_visit(orchard, today) else return
  expect orchard.samples.all(sample => sample.day < visit.day)
}
