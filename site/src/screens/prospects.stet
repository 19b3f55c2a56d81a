// What an orchard's samples mean, in sentences, and when to take the next one.
import ../calendar
import ../drafts
import ../parts/booking { BookingButton }
import ../parts/may_fail { MayFail }
import ../rules/agenda { visit_to_make }
import ../rules/orchard { Orchard }
import ../rules/outlook { Visit, outlook_for, trend_for }
import ../rules/sample { max_age_days }
import ../wording { day_text, limits_text, standing_text, taken_text, visit_text }

pub view Prospects(orchard: Orchard) {
  <section class="panel prospects" data-stage={orchard.stage()}>
    <div class="standing">
      <h2>{standing_text(orchard, calendar.today)}</h2>
      <p>{explanation(orchard)}</p>
      if orchard.stage() == :cleared { <MayFail id={orchard.id}/> }
    </div>
    if not orchard.has_passed(calendar.today) { <NextVisit orchard={orchard}/> }
  </section>
}

view NextVisit(orchard: Orchard) {
  <div class="visit">
    if visit_to_make(orchard, drafts.sheets, calendar.today) is some(visit) {
      <div>
        <strong class.warning={visit.day <= calendar.today}>
          {visit_text(visit, calendar.today)}
        </strong>
        <p>{reason_for(orchard, visit)}</p>
      </div>
    } else if drafts.is_started(orchard.id) {
      <div>
        <strong>"A sample is being dried"</strong>
        <p>"{taken_text(drafts.sheet_for(orchard.id)?.day, calendar.today)}."</p>
      </div>
    }
    <BookingButton orchard={orchard}/>
  </div>
}

fn reason_for(orchard: Orchard, visit: Visit) -> Str {
  if visit.is_booked { return "You booked this visit." }
  match outlook_for(orchard, calendar.today) {
    :ripening(day) if day == visit.day => "That's the first day that it's likely to pass."
    :ripening(day) if day < visit.day => "The fruit needs a few days to change."
    :too_old => "Only a new sample can clear it."
    :needs_more_fruit => "Take a full sample this time."
    else => "This visit is to check the trend."
  }
}

fn explanation(orchard: Orchard) -> Text {
  limits = orchard.buyer.limits
  if orchard.is_picked() {
    return "Its samples are kept with the limits that it was picked under."
  }

  if orchard.is_cleared() {
    return "It may be picked. The clearance is withdrawn if a later sample fails, or if the buyer's limits rise above this one."
  }

  match outlook_for(orchard, calendar.today) {
    :unsampled => "To be cleared, it needs one day's sample of {limits_text(limits)}."
    :too_old => "Its latest sample is more than {max_age_days} days old, so it can't clear the orchard or give a forecast."
    :passed => "The latest sample has enough fruit and meets both of the buyer's limits, so you can clear it."
    :needs_more_fruit => "The fruit meets both limits, but the buyer asks for {limits.fruit} from one day. Fruit from other days can't make up the number."
    :stalled => "Recent samples are flat or falling. Check that the fruit was dried fully, and taken from the same trees."
    :ripening(day) => "{pace(orchard)} At that rate it meets both limits on {day_text(day, calendar.today)}. Only a new sample can clear it."
  }
}

fn pace(orchard: Orchard) -> Text {
  trend = trend_for(orchard)
  if trend.is_measured { return "Dry matter is rising by {trend.rate} points a week." }
  "Until it has two recent, full samples a week apart, a rise of {trend.rate} points a week is assumed."
}
