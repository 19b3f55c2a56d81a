// A sample at a glance: a dot for each fruit, on a scale that has the buyer's two limits.
import ../rules/buyer { Limits }
import ../rules/fruit { Percent }
import ../rules/sample { Sample }
import ./avocado { ripeness_of }

pub view Spread(sample: Sample, limits: Limits) {
  live shares = sample.fruits.map(fruit => fruit.dry_matter())

  // Cards share a scale, so that they can be compared, unless a fruit would fall off it.
  live low = min(limits.weakest.units - 35, sample.weakest().units)
  live high = max(limits.average.units + 35, @shares.max()?.units else 0)

  fn x(share: Percent) -> Int { 6 + (share.units - @low) * 228 / (@high - @low) }

  <svg class="spread" viewBox="0 0 240 36" aria-hidden="true">
    <rect class="track" x="0" y="4" width="240" height="16" rx="8"/>
    for i, limit in [limits.weakest, limits.average] key i {
      <line x1={x(limit)} x2={x(limit)} y1="1" y2="23"/>
      <text x={x(limit)} y="34" text-anchor={if i == 0 { "end" } else { "start" }}>
        "{limit}"
      </text>
    }
    for i, share in @shares key i {
      // Staggered, so that fruit with much the same share don't hide each other.
      <circle cx={x(share)} cy={8 + i % 3 * 4} r="4" data-ripeness={ripeness_of(share, limits)}/>
    }
  </svg>
}
