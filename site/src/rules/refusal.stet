// Why the board turned a change down.
pub table Refusal | message: Str {
  no_sample       | "An orchard can't be cleared until it has been sampled."
  not_passed      | "Its latest sample doesn't meet the buyer's limits, so it can't be cleared."
  too_old         | "Its latest sample is more than 56 days old, so it can't be cleared without a new one."
  not_cleared     | "An orchard has to be cleared before it's picked."
  already_picked  | "This orchard has been picked, so its samples and clearance can't change."
  future_day      | "A sample can't be dated after today."
  picked_early    | "It can't be picked before its clearance or its latest sample. Check this device's date."
  loaded_early    | "A load can't be dated before the orchard's clearance."
  not_passed_then | "The latest sample from that day or earlier doesn't meet the buyer's limits, so a load can't have that day."
  future_load     | "A load can't be dated after today."
  loads_closed    | "This orchard has been picked, so its loads can't change."
  nothing_to_pick | "This orchard has been picked, so it can't be marked to pick first."
  day_taken       | "This orchard already has a sample from that day. Correct that one to add fruit."
  changed_since   | "This has been changed since you opened it. Cancel, and open it again to see how."
  orchard_changed | "This orchard has changed since you were asked, so nothing was done. Check it, and try again."
  limits_changed  | "Its buyer's limits have changed since you were asked, so nothing was done. Check them, and try again."
  sheet_changed   | "Its sheet has changed since you were asked, so nothing was done. Check it, and try again."
  orchard_gone    | "That orchard is no longer on the board."
  buyer_gone      | "That buyer is no longer on the board."
  buyer_in_use    | "A buyer can't be removed while they have orchards on the board."
}
