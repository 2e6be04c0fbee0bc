// The log, which says who did what to each cutter.
import ../share/measures { Gears, Grind }
import ./cutter { Cutter, Details, Figures, Reason }

pub type Event =
  | registered(Details)
  | taken
  | put_back
  | handed_in(Gears)
  | sharpened(Grind)
  | recounted(was: Gears, now: Gears)
  | corrected(ordinal: Int, was: Figures, now: Figures)
  | edited(was: Details, now: Details)
  | scrapped(Reason)
  | restored

pub data Entry { event: Event, user_id: Text, at: Moment }

// Whether this is what happened, with the right figures. `was` is none for a new cutter.
pub spec fn Event.describes(self, was: Cutter?, now: Cutter) -> Bool {
  before = was else return self == :registered(now.details)
  match self {
    :registered(_) => false
    :taken => before.place is :cabinet and now.place is :out(_)
    :put_back => before.place is :out(_) and now.place is :cabinet
    :handed_in(gears) => before.place is :out(_) and gears_waiting(now) == gears
    :sharpened(ground) =>
      now.sharpenings.size > before.sharpenings.size and now.sharpenings.last()?.ground == ground
    :recounted(from, to) => gears_waiting(before) == from and gears_waiting(now) == to
    :corrected(ordinal, from, to) => before.sharpenings.get(ordinal - 1)?.figures() == from
      and now.sharpenings.get(ordinal - 1)?.figures() == to
    :edited(from, to) => before.details == from and now.details == to
    :scrapped(reason) => before.scrapped_for is none and now.scrapped_for == reason
    :restored => before.scrapped_for is not none and now.scrapped_for is none
  }
}

spec fn gears_waiting(saved: Cutter) -> Gears? {
  if saved.place is :waiting(run) { run.gears } else { none }
}
