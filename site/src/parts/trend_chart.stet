// Every fruit that an orchard has had dried, against the buyer's limits, and where it's heading.
import time { Date }
import ../calendar
import ../rules/fruit { Percent }
import ../rules/orchard { Orchard }
import ../rules/sample { Sample }
import ../wording { short_day_text }
import ./avocado { ripeness_of }
import ./plot { Frame, frame_for, projection_for }

pub view TrendChart(orchard: Orchard) {
  frame = frame_for(orchard, calendar.today) else return
  limits = orchard.buyer.limits

  <figure class="trend">
    <svg role="img" aria-label="Dry matter over time. The table of samples has the figures.">
      <Axes frame={frame}/>
      <LimitLine frame={frame} kind="average" limit={limits.average}/>
      <LimitLine frame={frame} kind="weakest" limit={limits.weakest}/>
      if not orchard.is_picked() { <TodayLine frame={frame}/> }
      <Forecast orchard={orchard} frame={frame}/>
      for i in 1..orchard.samples.size {
        <Link frame={frame} from={orchard.samples[i - 1]} to={orchard.samples[i]}/>
      }
      for sample in orchard.samples {
        x = frame.x(sample.day)
        for i, fruit in sample.fruits key i {
          share = fruit.dry_matter()
          <circle
            class="fruit"
            data-ripeness={ripeness_of(share, limits)}
            cx="{x}%"
            cy="{frame.y(F64(share))}%"
            r="4"
          />
        }
        y = frame.y(F64(sample.average()))
        <circle class="mean" cx="{x}%" cy="{y}%" r="5.5"/>
        <text class="reading" x="{x}%" y="{y}%" dx="-10" dy="-7">"{sample.average()}"</text>
      }
    </svg>
    <figcaption>
      <span class="key-average">"Average"</span>
      <span class="key-weakest">"Weakest fruit"</span>
      if projection_for(orchard, calendar.today) is not none {
        <span class="key-forecast">"Forecast"</span>
      }
    </figcaption>
  </figure>
}

view Axes(frame: Frame) {
  for percent in frame.percent_ticks() {
    y = frame.y(F64(percent))
    <line class="grid" x1="0" x2="100%" y1="{y}%" y2="{y}%"/>
    <text class="percent" x="-8" y="{y}%" dy="4">"{percent}%"</text>
  }
  for day in frame.day_ticks() key day {
    <text class="day" x="{frame.x(day)}%" y="100%" dy="20">{short_day_text(day)}</text>
  }
}

view LimitLine(frame: Frame, kind: Literal, limit: Percent) {
  y = frame.y(F64(limit))

  <g class="limit {kind}">
    if kind == "average" {
      <rect x="0" y="0" width="100%" height="{y}%"/>
    }
    <line x1="0" x2="100%" y1="{y}%" y2="{y}%"/>
    <text x="100%" y="{y}%" dx="6" dy="4">"{limit}%"</text>
  </g>
}

view TodayLine(frame: Frame) {
  x = frame.x(calendar.today)

  <line class="today" x1="{x}%" x2="{x}%" y1="0" y2="100%"/>
  <text class="day" x="{x}%" y="-7">"Today"</text>
}

view Link(frame: Frame, from: Sample, to: Sample) {
  <g class="measured">
    <Segment
      frame={frame}
      kind="weakest"
      from={(from.day, F64(from.weakest()))}
      to={(to.day, F64(to.weakest()))}
    />
    <Segment
      frame={frame}
      kind="average"
      from={(from.day, F64(from.average()))}
      to={(to.day, F64(to.average()))}
    />
  </g>
}

view Forecast(orchard: Orchard, frame: Frame) {
  ahead = projection_for(orchard, calendar.today) else return
  latest = orchard.samples.last() else return
  (average, weakest) = (F64(latest.average()), F64(latest.weakest()))

  <g class="forecast">
    <Segment
      frame={frame}
      kind="weakest"
      from={(latest.day, weakest)}
      to={(ahead.day, weakest + ahead.gain)}
    />
    <Segment
      frame={frame}
      kind="average"
      from={(latest.day, average)}
      to={(ahead.day, average + ahead.gain)}
    />
  </g>
}

view Segment(frame: Frame, kind: Literal, from: (Date, F64), to: (Date, F64)) {
  <line
    class="series {kind}"
    x1="{frame.x(from.0)}%"
    y1="{frame.y(from.1)}%"
    x2="{frame.x(to.0)}%"
    y2="{frame.y(to.1)}%"
  />
}
