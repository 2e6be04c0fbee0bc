// The log, which says who did what to each cutter.
import ../share/measures { Gears, Grind }
import ./cutter { Details }

pub type Event = registered(Details) | taken | put_back | handed_in(Gears) | sharpened(Grind)

pub data Entry { event: Event, user_id: Text, at: Moment }
