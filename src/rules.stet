// What `State.rules` asks of each cutter that a change touches. `was` is none for a cutter that's
// being added. The mutations don't call these, so a slip in one of them isn't repeated here.
import unicode
import ./cutter { Cutter }

// Nothing that a cutter's thickness or its minimum comes from has changed.
pub fn leaves_thickness(was: Cutter?, now: Cutter?) -> Bool {
  was?.details == now?.details and was?.sharpenings == now?.sharpenings
}

// A loan only begins on a cutter that was ready, and it's the caller's.
pub fn is_taken_fairly(was: Cutter?, now: Cutter?, user_id: Str) -> Bool {
  if now?.place is not some(:out(loan)) { return true }
  before = was else return false
  match before.place {
    :cabinet =>
      loan.operator_id == user_id and not before.is_worn_out() and not before.is_scrapped()
    :out(same) => same == loan
    :waiting(_) => false
  }
}

// The change leaves the cutter where it was, or the run that it touches is the caller's own.
pub fn leaves_others_runs(was: Cutter?, now: Cutter?, user_id: Str) -> Bool {
  was?.place == now?.place or (is_own_or_none(was, user_id) and is_own_or_none(now, user_id))
}

fn is_own_or_none(saved: Cutter?, user_id: Str) -> Bool {
  match saved?.place {
    some(:out(loan)) => loan.operator_id == user_id
    some(:waiting(run)) => run.loan.operator_id == user_id
    some(:cabinet) | none => true
  }
}

// A cutter that was waiting still is, or it has one more sharpening, which is for that run.
pub fn waits_until_sharpened(was: Cutter?, now: Cutter?) -> Bool {
  (some(before), some(after)) = (was, now) else return true
  if before.place is not :waiting(run) or after.place is :waiting(_) { return true }
  after.sharpenings.size == before.sharpenings.size + 1 and after.sharpenings.last()?.run == run
}

// A run that's waiting was out or waiting before, with the same id, operator and start.
pub fn keeps_loan(was: Cutter?, now: Cutter?) -> Bool {
  if now?.place is not some(:waiting(run)) { return true }
  match was?.place {
    some(:out(loan)) => run.loan == loan
    some(:waiting(earlier)) => run.loan == earlier.loan
    some(:cabinet) | none => false
  }
}

// Each sharpening is still for the same loan. There's only one more if it ends a run's wait.
pub fn keeps_past_runs(was: Cutter?, now: Cutter?) -> Bool {
  after = now else return true
  before = was else return after.sharpenings.is_empty()
  added = if before.place is :waiting(_) and after.place is not :waiting(_) { 1 } else { 0 }
  after.sharpenings.size == before.sharpenings.size + added
    and every i, past in before.sharpenings { after.sharpenings[i].run.loan == past.run.loan }
}

// Any white space inside a number or a type is a single ordinary space.
pub fn has_no_extra_spaces(name: Str) -> Bool {
  var follows_space = false
  for c in unicode.trim(name).chars {
    if c.is_space() and (c != ' ' or follows_space) { return false }
    follows_space = c.is_space()
  }

  true
}
