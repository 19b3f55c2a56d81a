// Half an avocado, which stands for one fruit. Its flesh yellows as it matures.
import ../rules/buyer { Limits }
import ../rules/fruit { Percent }

pub type Ripeness = unknown | weak | fair | mature

pub fn ripeness_of(share: Percent, limits: Limits) -> Ripeness {
  if share < limits.weakest { return :weak }
  if share < limits.average { :fair } else { :mature }
}

pub view Avocado(ripeness: Ripeness = :mature) {
  <svg class="avocado" data-ripeness={ripeness} viewBox="0 0 40 52" aria-hidden="true">
    <path
      class="flesh"
      d="M20 2c6 0 8.5 5.5 10 11.5C31.5 19.5 38 24.5 38 33.5 38 43.5 30 50 20 50S2 43.5 2 33.5c0-9 6.5-14 8-20C11.5 7.5 14 2 20 2z"
    />
    <ellipse class="stone" cx="20" cy="34" rx="8" ry="9"/>
    <path class="shine" d="M15.5 32a5 5 0 0 1 3.5-3.8"/>
  </svg>
}
