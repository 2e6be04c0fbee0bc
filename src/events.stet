// The log, which says who did what to each cutter.
import ../share/measures { Gears, Grind }
import ./cutter { Details, Figures, Reason }

pub type Event =
  | registered(Details)
  | taken
  | put_back
  | handed_in(Gears)
  | sharpened(Grind)
  | recounted(was: Gears, now: Gears)
  | corrected(ordinal: Int, was: Figures, now: Figures)
  | edited(was: Details, now: Details)
  | scrapped(Reason)
  | restored

pub data Entry { event: Event, user_id: Text, at: Moment }
