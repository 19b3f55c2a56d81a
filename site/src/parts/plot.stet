// Where things go on an orchard's trend chart.
import time { Date }
import ../rules/days { days_after }
import ../rules/orchard { Orchard }
import ../rules/outlook { outlook_for, trend_for }

// A distant forecast is cut off here, so that it doesn't squeeze the samples into a corner.
const most_days_projected = 70

// The forecast's lines run from the latest sample to `day`, and gain this many points.
pub data Projection { day: Date, gain: F64 }

pub fn projection_for(orchard: Orchard, today: Date) -> Projection? {
  :ripening(ready_on) = outlook_for(orchard, today) else return none
  sampled_on = (try orchard.samples.last()).day
  days = min(time.days_between(sampled_on, ready_on), most_days_projected)
  Projection {
    day: days_after(sampled_on, days),
    gain: F64(trend_for(orchard).rate) * F64(days) / 7.0,
  }
}

// The days and the whole percents that the chart covers.
pub data Frame { first_day: Date, last_day: Date, low: Int, high: Int }

pub fn frame_for(orchard: Orchard, today: Date) -> Frame? {
  first = try orchard.samples.first()
  latest = try orchard.samples.last()
  limits = orchard.buyer.limits
  var days: List<Date> = [latest.day, orchard.picked_on else today]
  var shares =
    orchard.samples.flat_map(sample => sample.fruits.map(fruit => F64(fruit.dry_matter())))
  shares.extend([F64(limits.weakest), F64(limits.average)])
  if projection_for(orchard, today) is some(projection) {
    days.push(projection.day)
    shares.push(F64(latest.average()) + projection.gain)
  }

  Frame {
    first_day: days_after(first.day, -4),
    last_day: days_after(try days.max(), 4),
    low: try ((try shares.min()) - 0.3).floor().to_int(),
    high: try ((try shares.max()) + 0.3).ceil().to_int(),
  }
}

// Positions are percents of the chart, so it fits any width while its text keeps its size.
pub fn Frame.x(self, day: Date) -> F64 {
  rounded(
    100.0 * F64(time.days_between(@first_day, day)) / F64(time.days_between(@first_day, @last_day))
  )
}

pub fn Frame.y(self, share: F64) -> F64 {
  rounded(100.0 * (F64(@high) - share) / F64(@high - @low))
}

fn rounded(position: F64) -> F64 { (position * 10.0).round() / 10.0 }

pub fn Frame.percent_ticks(self) -> List<Int> {
  step = (@high - @low).ceil_div(8)
  var ticks = List<Int>()
  for percent in @low..=@high {
    if percent % step == 0 { ticks.push(percent) }
  }

  ticks
}

// Up to five Mondays, evenly spaced.
pub fn Frame.day_ticks(self) -> List<Date> {
  step = 7 * time.days_between(@first_day, @last_day).ceil_div(35)
  var ticks = List<Date>(), day = days_after(@first_day, 7).monday()
  while day < @last_day {
    ticks.push(day)
    day = days_after(day, step)
  }

  ticks
}
