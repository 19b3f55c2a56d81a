// A sample's three checks against the buyer's limits, each with its figure.
import icons { Icon }
import ../rules/buyer { Limits }
import ../rules/sample { Sample, Verdict }

pub table verdict_label(verdict: Verdict) -> Str {
  :passed        => "Meets the limits"
  :too_few_fruit => "Too few fruit"
  :low_average   => "Average too low"
  :weak_fruit    => "Weakest fruit too low"
}

pub view VerdictBadge(verdict: Verdict) {
  <span class="badge" class.success={verdict == :passed} class.warning={verdict != :passed}>
    {verdict_label(verdict)}
  </span>
}

pub view Checklist(sample: Sample, limits: Limits) {
  checks = sample.checks(limits)

  <dl class="checklist">
    <Check
      label="Average"
      figure="{sample.average()}%"
      limit="{limits.average}%"
      is_met={checks.meets_average}
    />
    <Check
      label="Weakest fruit"
      figure="{sample.weakest()}%"
      limit="{limits.weakest}%"
      is_met={checks.meets_weakest}
    />
    <Check
      label="Fruit dried"
      figure="{sample.fruits.size}"
      limit="{limits.fruit}"
      is_met={checks.has_enough_fruit}
    />
  </dl>
}

view Check(label: Str, figure: Str, limit: Str, is_met: Bool) {
  <div class.met={is_met}>
    <dt>{label}</dt>
    <dd class="figure">{figure}</dd>
    <dd class="limit">
      <Icon name={if is_met { icons.circle_check } else { icons.circle_x }}/>
      if is_met { "Meets {limit}" } else { "Needs {limit}" }
    </dd>
  </div>
}
