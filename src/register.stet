// Registering a cutter, and editing its details.
import calls { Edit }
import unicode
import server/backend { Tx, User }
import ./access
import ./cutter { Cutter, Details, Number, TypeName }
import ./cutter_types
import ./meaning
import ./numbering { is_free }
import ./state { State }
import ./tidying { tidy }
import ./wearing_out { Agreement, may_leave }

// Returns the new cutter's id.
export mutation add(edit db: State, edit tx: Tx, details: Details) -> Text {
  claim succeeds == (meaning.is_toolroom(tx) and is_valid(old db, none, details))
  claim if succeeds {
    old db.cutters.row(result) is none
      and db.cutters.row(result) is some(now)
      and is_tidied(now.details, details)
      and db.saved_only(old db, result, Cutter { details: now.details })
  }

  // The proof that no two cutters have the same number goes by this.
  claim if succeeds and db.cutters.row(result) is some(now) {
    db.cutters.count_by(it => it.number, now.details.number_key()) == 1
  }

  access.check_is_toolroom(tx.role)
  id = tx.new_id()
  if db.cutters.has(id) { panic("a new id is never in use") }
  tidied = checked(db, none, details)
  db.record(edit tx, id, Cutter { details: tidied }, :registered(tidied))
  id
}

export mutation update(
  edit db: State,
  edit tx: Tx,
  id: Text,
  change: Edit<Details>,
  agreed: Agreement? = none,
) -> Details {
  spec earlier = old db.cutters.row(id)
  claim if earlier is none { fails }

  // `State.invariants` says that a saved cutter has some metal.
  claim if earlier is some(it) and it.thickness() > 0 {
    ground = it.sharpenings.sum(past => past.ground.units)
    succeeds
      == (meaning.is_toolroom(tx)
        and change.over(it.details) returns typed
        and is_valid(old db, id, typed)
        and ground < typed.starting_thickness.units
        and (it.is_worn_out()
          or may_leave(agreed, typed.starting_thickness.units - ground, typed.minimum_thickness)))
  }

  claim if succeeds and earlier is some(it) {
    is_tidied(result, change.over(it.details))
      and db.saved_only(old db, id, Cutter { ..it, details: result })
  }

  // The proof that no two cutters have the same number goes by this.
  claim if succeeds {
    db.cutters.count_by(it => it.number, result.number_key()) == 1
  }

  access.check_is_toolroom(tx.role)
  var saved = access.cutter(db, id)
  was = copy saved.details
  now = checked(db, id, change.over(was))
  if now == was { return now }

  was_worn_out = saved.is_worn_out()
  saved.details = now
  if saved.thickness() <= 0 {
    fail calls.invalid("Its sharpenings would leave no metal at all.", field: "starting_thickness")
  }

  if not was_worn_out { wearing_out.check_agreed(agreed, saved) }
  db.record(edit tx, id, saved, :edited(was: was, now: now), agreed: agreed)
  now
}

// The form suggests these, so that a type isn't split in two by its spelling.
export query type_names(user: User, db: State) -> List<Text> {
  access.check_is_toolroom(user.role)
  cutter_types.all(db, user).map(it => it.name)
}

// Returns the details as they should be saved, or says what's wrong with them. `id` is none for a
// new cutter.
fn checked(db: State, id: Str?, typed: Details) -> Details {
  claim succeeds == is_valid(db, id, typed)
  claim if succeeds { is_tidied(result, typed) }
  claim if succeeds { numbering.is_indexed_only_for(db, id, result.number_key()) }

  number = Number.of(tidy(typed.number)) else fail calls.invalid("Enter a number.", field: "number")
  type_name =
    TypeName.of(tidy(typed.type_name)) else fail calls.invalid("Enter a type.", field: "type_name")

  if not numbering.may_give(db, id, number) {
    fail calls.invalid("Another cutter already has that number.", field: "number")
  }

  if typed.minimum_thickness > typed.starting_thickness {
    fail calls.invalid(
      "The minimum can't be more than the starting thickness.",
      field: "minimum_thickness",
    )
  }

  Details { ..typed, number, type_name: cutter_types.usual_spelling(db, id, type_name) }
}

// The rest says what the claims mean.
spec fn is_valid(db: State, id: Str?, typed: Details) -> Bool {
  opaque
  Number.of(tidy(typed.number)) is not none
    and TypeName.of(tidy(typed.type_name)) is not none
    and is_free(db, id, tidy(typed.number))
    and typed.minimum_thickness <= typed.starting_thickness
}

spec fn is_tidied(saved: Details, typed: Details) -> Bool {
  saved.number == tidy(typed.number)
    and saved.type_key() == unicode.name_key(tidy(typed.type_name))
    and saved.starting_thickness == typed.starting_thickness
    and saved.minimum_thickness == typed.minimum_thickness
}
