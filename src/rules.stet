// What `State.rules` asks of each row that a change touches. `was` is none for a row that's being
// added, and `now` for one that's being removed. The mutations don't call these, so a slip in one
// of them isn't repeated here.
import unicode
import ./cutter { Cutter, Job }
import ./events { Entry }
import ./state { State }

pub fn is_own_name(member_id: Str, user_id: Str) -> Bool { member_id == user_id }

// Nothing that a cutter's thickness or its minimum comes from has changed.
pub fn leaves_thickness(was: Cutter?, now: Cutter?) -> Bool {
  was?.details == now?.details and was?.sharpenings == now?.sharpenings
}

pub fn leaves_scrapping(was: Cutter?, now: Cutter?) -> Bool {
  was?.scrapped_for == now?.scrapped_for
}

// A loan only begins on a cutter that was ready, and it's the caller's.
pub fn is_taken_fairly(was: Cutter?, now: Cutter?, user_id: Str) -> Bool {
  if now?.place is not some(:out(loan)) { return true }
  before = was else return false
  match before.place {
    :cabinet =>
      loan.operator_id == user_id and not before.is_worn_out() and not before.is_scrapped()
    :out(same) => same == loan
    :waiting(_) => false
  }
}

// The change doesn't end someone else's loan, or alter a job of theirs that's on the edge.
pub fn leaves_others_jobs(was: Cutter?, now: Cutter?, user_id: Str) -> Bool {
  (some(before), some(after)) = (was, now) else return true
  if before.place is :out(loan) and loan.operator_id != user_id and after.place != before.place {
    return false
  }

  earlier = before.edge else return true
  later = after.edge else return false
  every i, job in earlier.jobs { job.loan.operator_id == user_id or later.jobs.get(i) == job }
}

// A cutter that was waiting still is, or it has one more sharpening, which is for that run.
pub fn waits_until_sharpened(was: Cutter?, now: Cutter?) -> Bool {
  (some(before), some(after)) = (was, now) else return true
  if not ends_wait(before, after) {
    return after.place == before.place or before.place is not :waiting(_)
  }

  after.sharpenings.size == before.sharpenings.size + 1
    and after.sharpenings.last()?.run == before.edge
}

// The edge keeps its jobs until a sharpening takes them all. It only gains one as a loan ends, and
// that's the loan's.
pub fn keeps_edge(was: Cutter?, now: Cutter?) -> Bool {
  after = now else return true
  before = was else return after.edge is none and after.place is not :waiting(_)
  if ends_wait(before, after) { return after.edge is none }

  (earlier, later) = (before.edge_jobs(), after.edge_jobs())
  is_put_back_sharp = after.place is :cabinet and later.size > earlier.size
  if before.place is :out(loan) and (after.place is :waiting(_) or is_put_back_sharp) {
    return later.last()?.loan == loan and are_same_jobs(earlier, later[..later.size - 1])
  }

  are_same_jobs(earlier, later)
}

// A job only leaves its cutter in the cabinet if it cut something, and the cutter isn't worn out.
pub fn is_put_back_fairly(was: Cutter?, now: Cutter?) -> Bool {
  (some(before), some(after)) = (was, now) else return true
  if after.place is not :cabinet or after.edge_jobs().size <= before.edge_jobs().size {
    return true
  }

  after.edge_jobs().last()?.gears != 0 and not after.is_worn_out()
}

// A cutter only goes from the cabinet to the queue if it's in service, with gears on its edge.
pub fn is_called_in_fairly(was: Cutter?, now: Cutter?, is_toolroom: Bool) -> Bool {
  (some(before), some(after)) = (was, now) else return true
  if before.place is not :cabinet or after.place is not :waiting(_) { return true }
  is_toolroom and before.edge_gears() > 0 and not before.is_scrapped()
}

// Each sharpening is still for the same jobs. There's only one more if it ends a wait.
pub fn keeps_past_runs(was: Cutter?, now: Cutter?) -> Bool {
  after = now else return true
  before = was else return after.sharpenings.is_empty()
  after.sharpenings.size == before.sharpenings.size + Int(ends_wait(before, after))
    and every i, past in before.sharpenings {
      are_same_jobs(past.run.jobs, after.sharpenings[i].run.jobs)
    }
}

fn ends_wait(before: Cutter, after: Cutter) -> Bool {
  before.place is :waiting(_) and after.place is not :waiting(_)
}

// Only their counts may differ.
fn are_same_jobs(earlier: [Job], later: [Job]) -> Bool {
  later.size == earlier.size
    and every i, job in earlier { later[i] == Job { ..job, gears: later[i].gears } }
}

pub fn is_not_deleted(_was: Cutter?, now: Cutter?) -> Bool { now is not none }

pub fn is_logged(before: State, after: State, cutter_id: Str) -> Bool {
  after.log.count_under(cutter_id) > before.log.count_under(cutter_id)
}

pub fn is_own_new_entry(was: Entry?, now: Entry?, user_id: Str) -> Bool {
  was is none and now?.user_id == user_id
}

// Any white space inside a number or a type is a single ordinary space.
pub fn has_no_extra_spaces(name: Str) -> Bool {
  var follows_space = false
  for c in unicode.trim(name).chars {
    if c.is_space() and (c != ' ' or follows_space) { return false }
    follows_space = c.is_space()
  }

  true
}

// White space is left to the rule above.
pub fn has_no_format_or_control(name: Str) -> Bool {
  for c in name.chars {
    if unicode.category(c) is :format | :control and not c.is_space() { return false }
  }

  true
}
