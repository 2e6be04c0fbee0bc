// The log, which says who did what to each cutter.
import ../share/measures { Gears, Grind }
import ./cutter { Cutter, Details, Figures, JobPosition, Reason }
import ./meaning { gears_on_edge, job_at, jobs_on_edge }

pub type Event =
  | registered(Details)
  | taken
  | put_back
  | put_back_sharp(Gears)
  | handed_in(Gears)
  | called_in(Gears)
  | sharpened(Grind)
  | recounted(was: Gears, now: Gears)  // Only logged by earlier releases, when a run was one job.
  | job_recounted(Recount)
  | corrected(ordinal: Int, was: Figures, now: Figures)
  | edited(was: Details, now: Details)
  | scrapped(Reason)
  | restored

pub data Recount { at: JobPosition, operator_id: Text, was: Gears, now: Gears }

pub data Entry { event: Event, user_id: Text, at: Moment }

// Whether this is what happened, with the right figures. `was` is none for a new cutter.
pub spec fn Event.describes(self, was: Cutter?, now: Cutter) -> Bool {
  before = was else return self == :registered(now.details)
  match self {
    :registered(_) | :recounted(_, _) => false
    :taken => before.place is :cabinet and now.place is :out(_)
    :put_back => before.place is :out(_) and now.place is :cabinet and now.edge == before.edge
    :put_back_sharp(gears) =>
      before.place is :out(_) and now.place is :cabinet and gains_job(before, now, gears)
    :handed_in(gears) =>
      before.place is :out(_) and now.place is :waiting(_) and gains_job(before, now, gears)
    :called_in(gears) =>
      before.place is :cabinet and now.place is :waiting(_) and gears_on_edge(now) == gears
    :sharpened(ground) =>
      now.sharpenings.size > before.sharpenings.size and now.sharpenings.last()?.ground == ground
    :job_recounted(it) => job_at(before, it.at)?.loan.operator_id == it.operator_id
      and job_at(before, it.at)?.gears == it.was
      and job_at(now, it.at)?.gears == it.now
    :corrected(ordinal, from, to) => before.sharpenings.get(ordinal - 1)?.figures() == from
      and now.sharpenings.get(ordinal - 1)?.figures() == to
    :edited(from, to) => before.details == from and now.details == to
    :scrapped(reason) => before.scrapped_for is none and now.scrapped_for == reason
    :restored => before.scrapped_for is not none and now.scrapped_for is none
  }
}

spec fn gains_job(before: Cutter, now: Cutter, gears: Gears) -> Bool {
  jobs_on_edge(now).size > jobs_on_edge(before).size and jobs_on_edge(now).last()?.gears == gears
}
