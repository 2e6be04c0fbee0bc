// What the server saves, and the rules that it follows. Rows are held in memory, and each change is
// synced to a log on disk before the reply is sent.
import server/members
import server/saved_state
import server/store
import ./cutter { Cutter }
import ./events { Entry, Event }
import ./roles { Role }
import ./rules
import ./wearing_out { Agreement }

// A form shows the message that follows each `where`.
pub type UserName = Text
  where not it.is_blank() and it.char_count() <= 100, "Enter a name of up to 100 characters."

// Who last sent an invitation that hasn't been accepted, and who last gave it its role.
pub data Sponsors { sender_id: Text, role_giver_id: Text }

pub data CutterIndexes { number: store.Index<Text>, type_name: store.Index<Text> }

pub CutterIndexes is store.Indexes<Text, Cutter> {
  fn add_keys(edit self, _id: Text, saved: Cutter) {
    @number.add_unique(saved.details.number_key())
    @type_name.add(saved.details.type_key())
  }
}

// Everyone who is signed in may see all of these rows, so none of them is private.
pub type State {
  // By user id. Show these to others, and not email addresses.
  pub names: store.Table<Text, UserName> = store.Table(),
  pub invitations: store.Table<Text, Sponsors> = store.Table(),  // by the invited member's id
  pub cutters: store.Table<Text, Cutter, store.InMemory, CutterIndexes> = store.Table(),  // by id
  // By the cutter's id and then the entry's, which sorts after earlier ones. Only `record` can add
  // to it, so a change can't be logged without a proof that its event is right.
  pub readonly log: store.Table<(Text, Text), Entry> = store.Table(),
}

pub State is store.Tables

// Saves a cutter, and logs what happened to it. `agreed` is for a change that may wear it out, and
// has to come from the person who made it.
pub fn State.record(
  edit self,
  edit tx: saved_state.Tx,
  id: Str,
  take saved: Cutter,
  take event: Event,
  agreed: Agreement? = none,
) {
  proved require event.describes(@cutters.row(id), saved)
  proved require not wearing_out.is_worn_out_unasked(@cutters.row(id), saved, agreed)

  @cutters.put(id, saved)
  @log.insert((id, tx.new_id()), Entry { event, user_id: tx.user_id, at: tx.now })
}

// For a mutation's claims: the cutter `id` is `now`, and every other is as it was `before`.
pub spec fn State.saved_only(self, before: State, id: Str, now: Cutter) -> Bool {
  @cutters.row(id) == now and @cutters.differs_only_at(before.cutters, id)
}

pub const database = saved_state.Database<State>.new()

// Users sign in with an email address that they've shown is theirs. Their session is in a cookie.
pub const store_options: saved_state.Options = saved_state.Options {
  members: members.Options {
    token_transport: :cookie,
    names: :confirmed_emails,
    // This lets one lead remove another who has left.
    top_role: Role.lead.rank(),
  },
}

pub State is saved_state.Stored {
  keeps_members = true
  keeps_jobs = true
  staff_role = Role.toolroom.rank()  // The lowest rank for an export that takes `Staff`.

  // This runs after every change. If a rule is broken, nothing is saved. The rules are named here,
  // and rules.stet has the test for each.
  //
  // A `proved require` has `stet prove` show that no mutation can break the rule, including any
  // that's added later. That line never runs, so it can't make the call itself, and each rule needs
  // a name and a line of its own. A helper's lines only reach the mutations if this function has
  // one too, which is why the first rule is here.
  fn rules(before: State, after: State, edit tx: saved_state.Tx) {
    State { names, invitations: _, cutters: _, log: _ } = after  // A new table has to be listed.

    is_own_name = tx.keeps_rule(
      "only the toolroom can set someone else's name",
      names.all_changes(before.names, (member_id, _, _) => rules.is_own_name(member_id, tx.user_id))
        or roles.is_toolroom(tx.role),
    )
    proved require is_own_name

    keep_rights(before, after, edit tx)
    keep_jobs_and_runs(before, after, edit tx)
    keep_log(before, after, edit tx)
    guard_text(before, after, edit tx)
  }

  // These are about what a row holds, and not how it changed, so a release also tests them on the
  // rows that it starts with. Each is one comparison, which is written in place.
  fn invariants(before: State, after: State, edit checks: saved_state.Checks) {
    State { cutters, .. } = after

    has_metal = checks.keeps_rule(
      "a cutter always has some metal left",
      cutters.all_new_values(before.cutters, it => it.thickness(), mm => mm > 0),
    )
    proved require has_metal

    number_is_unique = checks.keeps_rule(
      "no two cutters have the same number",
      cutters.all_new_values(
        before.cutters,
        it => it.details.number_key(),
        number => { cutters.count_by(it => it.number, number) == 1 },
      ),
    )
    proved require number_is_unique

    minimum_is_within_start = checks.keeps_rule(
      "a minimum is never more than the starting thickness",
      cutters.all_new_values(
        before.cutters,
        it => it.details,
        details => { details.minimum_thickness <= details.starting_thickness },
      ),
    )
    proved require minimum_is_within_start

    scrapped_is_not_out = checks.keeps_rule(
      "a scrapped cutter is never out",
      cutters.all_new_values(
        before.cutters,
        it => it.place is :out(_) and it.scrapped_for is not none,
        is_out_and_scrapped => not is_out_and_scrapped,
      ),
    )
    proved require scrapped_is_not_out
  }
}

// Whether a test from rules.stet holds for each cutter that the change touched.
fn each_cutter(before: State, after: State, holds: fn(Cutter?, Cutter?) -> Bool) -> Bool {
  after.cutters.all_changes(before.cutters, (_, was, now) => holds(was, now))
}

fn keep_rights(before: State, after: State, edit tx: saved_state.Tx) {
  is_toolroom = roles.is_toolroom(tx.role)

  leaves_thickness = tx.keeps_rule(
    "only the toolroom records thickness",
    each_cutter(before, after, rules.leaves_thickness) or is_toolroom,
  )
  proved require leaves_thickness

  leaves_scrapping = tx.keeps_rule(
    "only the toolroom scraps or restores a cutter",
    each_cutter(before, after, rules.leaves_scrapping) or is_toolroom,
  )
  proved require leaves_scrapping

  is_taken_fairly = tx.keeps_rule(
    "a cutter is only taken when it's ready, and in one's own name",
    each_cutter(before, after, (was, now) => rules.is_taken_fairly(was, now, tx.user_id)),
  )
  proved require is_taken_fairly

  leaves_others_jobs = tx.keeps_rule(
    "only its operator or the toolroom can change a job",
    each_cutter(before, after, (was, now) => rules.leaves_others_jobs(was, now, tx.user_id))
      or is_toolroom,
  )
  proved require leaves_others_jobs
}

fn keep_jobs_and_runs(before: State, after: State, edit tx: saved_state.Tx) {
  is_toolroom = roles.is_toolroom(tx.role)

  waits_until_sharpened = tx.keeps_rule(
    "a used cutter waits until it's sharpened",
    each_cutter(before, after, rules.waits_until_sharpened),
  )
  proved require waits_until_sharpened

  keeps_edge = tx.keeps_rule(
    "a job on the edge is never made up, lost or given to another",
    each_cutter(before, after, rules.keeps_edge),
  )
  proved require keeps_edge

  is_put_back_fairly = tx.keeps_rule(
    "a cutter is only put back still sharp if it cut gears and isn't worn out",
    each_cutter(before, after, rules.is_put_back_fairly),
  )
  proved require is_put_back_fairly

  is_called_in_fairly = tx.keeps_rule(
    "only the toolroom calls a cutter in, and only with gears on its edge",
    each_cutter(before, after, (was, now) => rules.is_called_in_fairly(was, now, is_toolroom)),
  )
  proved require is_called_in_fairly

  keeps_past_runs = tx.keeps_rule(
    "a past run is never made up, removed or given to another",
    each_cutter(before, after, rules.keeps_past_runs),
  )
  proved require keeps_past_runs
}

fn keep_log(before: State, after: State, edit tx: saved_state.Tx) {
  is_not_deleted =
    tx.keeps_rule("a cutter is never deleted", each_cutter(before, after, rules.is_not_deleted))
  proved require is_not_deleted

  is_logged = tx.keeps_rule(
    "every change to a cutter is logged",
    after.cutters.all_changes(before.cutters, (id, _, _) => rules.is_logged(before, after, id)),
  )
  proved require is_logged

  is_own_new_entry = tx.keeps_rule(
    "the log is only added to, and in one's own name",
    after.log.all_changes(
      before.log,
      (_, was, now) => rules.is_own_new_entry(was, now, tx.user_id),
    ),
  )
  proved require is_own_new_entry
}

// These are only checked, and not proved. They aren't invariants, since an earlier release's rows
// may break them until they're edited.
fn guard_text(before: State, after: State, edit tx: saved_state.Tx) {
  tx.guard_rule(
    "no number or type is newly saved with extra spaces",
    each_new_text(before, after, rules.has_no_extra_spaces),
  )
  tx.guard_rule(
    "no number or type is newly saved with a format or control character",
    each_new_text(before, after, rules.has_no_format_or_control),
  )
}

// Whether a test holds for the number and the type of each cutter whose details are new.
fn each_new_text(before: State, after: State, holds: fn(Str) -> Bool) -> Bool {
  after.cutters.all_new_values(
    before.cutters,
    it => it.details,
    details => holds(details.number) and holds(details.type_name),
  )
}
