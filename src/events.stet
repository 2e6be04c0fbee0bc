// The log, which says who did what to each cutter.
import ../share/measures { Gears, Grind }
import ./cutter { Cutter, Details, Figures, Reason }
import ./meaning { jobs_on_edge }

pub type Event =
  | registered(Details)
  | taken
  | put_back
  | handed_in(Gears)
  | sharpened(Grind)
  | recounted(was: Gears, now: Gears)
  | corrected(ordinal: Int, was: Figures, now: Figures)
  | edited(was: Details, now: Details)
  | scrapped(Reason)
  | restored

pub data Entry { event: Event, user_id: Text, at: Moment }

// Whether this is what happened, with the right figures. `was` is none for a new cutter.
pub spec fn Event.describes(self, was: Cutter?, now: Cutter) -> Bool {
  before = was else return self == :registered(now.details)
  match self {
    :registered(_) => false
    :taken => before.place is :cabinet and now.place is :out(_)
    :put_back => before.place is :out(_) and now.place is :cabinet and now.edge == before.edge
    :handed_in(gears) =>
      before.place is :out(_) and now.place is :waiting(_) and gains_job(before, now, gears)
    :sharpened(ground) =>
      now.sharpenings.size > before.sharpenings.size and now.sharpenings.last()?.ground == ground
    :recounted(from, to) => before.edge?.gears == from and now.edge?.gears == to
    :corrected(ordinal, from, to) => before.sharpenings.get(ordinal - 1)?.figures() == from
      and now.sharpenings.get(ordinal - 1)?.figures() == to
    :edited(from, to) => before.details == from and now.details == to
    :scrapped(reason) => before.scrapped_for is none and now.scrapped_for == reason
    :restored => before.scrapped_for is not none and now.scrapped_for is none
  }
}

spec fn gains_job(before: Cutter, now: Cutter, gears: Gears) -> Bool {
  jobs_on_edge(now).size > jobs_on_edge(before).size and jobs_on_edge(now).last()?.gears == gears
}
