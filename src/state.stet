// What the server saves, and the rules that it follows. Rows are held in memory, and each change is
// synced to a log on disk before the reply is sent.
import server/members
import server/saved_state
import server/store
import ./cutter { Cutter }
import ./events { Entry, Event }
import ./roles { Role }
import ./rules
import ./wearing_out { Agreement }

// A form shows the message that follows each `where`.
pub type UserName = Text
  where not it.is_blank() and it.char_count() <= 100, "Enter a name of up to 100 characters."

// Who last sent an invitation that hasn't been accepted, and who last gave it its role.
pub data Sponsors { sender_id: Text, role_giver_id: Text }

pub data CutterIndexes { number: store.Index<Text>, type_name: store.Index<Text> }

pub CutterIndexes is store.Indexes<Text, Cutter> {
  fn add_keys(edit self, _id: Text, saved: Cutter) {
    @number.add_unique(saved.details.number_key())
    @type_name.add(saved.details.type_key())
  }
}

// Everyone who is signed in may see all of these rows, so none of them is private.
pub type State {
  // By user id. Show these to others, and not email addresses.
  pub names: store.Table<Text, UserName> = store.Table(),
  pub invitations: store.Table<Text, Sponsors> = store.Table(),  // by the invited member's id
  pub cutters: store.Table<Text, Cutter, store.InMemory, CutterIndexes> = store.Table(),  // by id
  // By the cutter's id and then the entry's, which sorts after earlier ones. Only `record` can add
  // to it, so a change can't be logged without a proof that its event is right.
  pub readonly log: store.Table<(Text, Text), Entry> = store.Table(),
}

pub State is store.Tables

// Saves a cutter, and logs what happened to it. `agreed` is for a change that may wear it out, and
// has to come from the person who made it.
pub fn State.record(
  edit self,
  edit tx: saved_state.Tx,
  id: Str,
  take saved: Cutter,
  take event: Event,
  agreed: Agreement? = none,
) {
  proved require event.describes(@cutters.row(id), saved)
  proved require not wearing_out.is_worn_out_unasked(@cutters.row(id), saved, agreed)

  @cutters.put(id, saved)
  @log.insert((id, tx.new_id()), Entry { event, user_id: tx.user_id, at: tx.now })
}

// For a mutation's claims: the cutter `id` is `now`, and every other is as it was `before`.
pub spec fn State.saved_only(self, before: State, id: Str, now: Cutter) -> Bool {
  @cutters.row(id) == now and @cutters.differs_only_at(before.cutters, id)
}

pub const database = saved_state.Database<State>.new()

// Users sign in with an email address that they've shown is theirs. Their session is in a cookie.
pub const store_options: saved_state.Options = saved_state.Options {
  members: members.Options {
    token_transport: :cookie,
    names: :confirmed_emails,
    // This lets one lead remove another who has left.
    top_role: Role.lead.rank(),
  },
}

pub State is saved_state.Stored {
  keeps_members = true
  keeps_jobs = true
  staff_role = Role.toolroom.rank()  // The lowest rank for an export that takes `Staff`.

  // This runs after every change. If a rule is broken, nothing is saved. `proved require` has
  // `stet prove` show that no mutation can break one, including any that's added later. A
  // `guard_rule` is only checked.
  fn rules(before: State, after: State, edit tx: saved_state.Tx) {
    State { names, invitations: _, cutters, log } = after
    is_toolroom = roles.is_toolroom(tx.role)

    only_own_name = names.all_changes(before.names, (member_id, _, _) => member_id == tx.user_id)
    kept_names =
      tx.keeps_rule("only the toolroom can set someone else's name", only_own_name or is_toolroom)
    proved require kept_names

    same_thickness =
      cutters.all_changes(before.cutters, (_, was, now) => { rules.leaves_thickness(was, now) })
    kept_thickness =
      tx.keeps_rule("only the toolroom records thickness", same_thickness or is_toolroom)
    proved require kept_thickness

    // These two aren't invariants, since an earlier release's rows may break them until edited.
    is_single_spaced = cutters.all_new_values(
      before.cutters,
      it => it.details,
      details => {
        rules.has_no_extra_spaces(details.number) and rules.has_no_extra_spaces(details.type_name)
      },
    )

    tx.guard_rule("no number or type is newly saved with extra spaces", is_single_spaced)

    is_plain = cutters.all_new_values(
      before.cutters,
      it => it.details,
      details => {
        rules.has_no_format_or_control(details.number)
          and rules.has_no_format_or_control(details.type_name)
      },
    )

    tx.guard_rule("no number or type is newly saved with a format or control character", is_plain)

    same_scrapping = cutters.all_changes(before.cutters, (_, was, now) => {
      was?.scrapped_for == now?.scrapped_for
    })

    kept_scrapping =
      tx.keeps_rule("only the toolroom scraps or restores a cutter", same_scrapping or is_toolroom)
    proved require kept_scrapping

    taken_fairly = cutters.all_changes(before.cutters, (_, was, now) => {
      rules.is_taken_fairly(was, now, tx.user_id)
    })

    kept_taking =
      tx.keeps_rule("a cutter is only taken when it's ready, and in one's own name", taken_fairly)
    proved require kept_taking

    only_own_jobs = cutters.all_changes(before.cutters, (_, was, now) => {
      rules.leaves_others_jobs(was, now, tx.user_id)
    })

    kept_jobs = tx.keeps_rule(
      "only its operator or the toolroom can change a job",
      only_own_jobs or is_toolroom,
    )
    proved require kept_jobs

    is_sharpened = cutters.all_changes(before.cutters, (_, was, now) => {
      rules.waits_until_sharpened(was, now)
    })

    kept_sharpening = tx.keeps_rule("a used cutter waits until it's sharpened", is_sharpened)
    proved require kept_sharpening

    same_edge = cutters.all_changes(before.cutters, (_, was, now) => rules.keeps_edge(was, now))
    kept_edge =
      tx.keeps_rule("a job on the edge is never made up, lost or given to another", same_edge)
    proved require kept_edge

    put_back_fairly =
      cutters.all_changes(before.cutters, (_, was, now) => rules.is_put_back_fairly(was, now))
    kept_sharp = tx.keeps_rule(
      "a cutter is only put back still sharp if it cut gears and isn't worn out",
      put_back_fairly,
    )
    proved require kept_sharp

    called_in_fairly = cutters.all_changes(before.cutters, (_, was, now) => {
      rules.is_called_in_fairly(was, now, is_toolroom)
    })

    kept_calling = tx.keeps_rule(
      "only the toolroom calls a cutter in, and only with gears on its edge",
      called_in_fairly,
    )
    proved require kept_calling

    same_past =
      cutters.all_changes(before.cutters, (_, was, now) => rules.keeps_past_runs(was, now))
    kept_past = tx.keeps_rule("a past run is never made up, removed or given to another", same_past)
    proved require kept_past

    none_deleted = cutters.all_changes(before.cutters, (_, _, now) => now is not none)
    kept_cutters = tx.keeps_rule("a cutter is never deleted", none_deleted)
    proved require kept_cutters

    is_logged = cutters.all_changes(before.cutters, (id, _, _) => {
      log.count_under(id) > before.log.count_under(id)
    })

    kept_logging = tx.keeps_rule("every change to a cutter is logged", is_logged)
    proved require kept_logging

    only_added =
      log.all_changes(before.log, (_, was, now) => { was is none and now?.user_id == tx.user_id })
    kept_log = tx.keeps_rule("the log is only added to, and in one's own name", only_added)
    proved require kept_log
  }

  // A release also tests this on the rows that it starts with.
  fn invariants(before: State, after: State, edit checks: saved_state.Checks) {
    State { cutters, .. } = after

    has_metal = cutters.all_new_values(before.cutters, it => it.thickness(), mm => mm > 0)
    kept_metal = checks.keeps_rule("a cutter always has some metal left", has_metal)
    proved require kept_metal

    is_unique = cutters.all_new_values(
      before.cutters,
      it => it.details.number_key(),
      number => { cutters.count_by(it => it.number, number) == 1 },
    )

    kept_numbers = checks.keeps_rule("no two cutters have the same number", is_unique)
    proved require kept_numbers

    has_room = cutters.all_new_values(
      before.cutters,
      it => it.details,
      details => { details.minimum_thickness <= details.starting_thickness },
    )

    kept_minimum =
      checks.keeps_rule("a minimum is never more than the starting thickness", has_room)
    proved require kept_minimum

    is_back = cutters.all_new_values(
      before.cutters,
      it => it.place is :out(_) and it.scrapped_for is not none,
      is_out_and_scrapped => not is_out_and_scrapped,
    )

    kept_back = checks.keeps_rule("a scrapped cutter is never out", is_back)
    proved require kept_back
  }
}
