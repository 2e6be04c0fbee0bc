// The toolroom's upkeep of the register.
import calls { Edit }
import unicode
import server/backend { Tx, User }
import ./access
import ./cutter { Cutter, Details, Number, TypeName }
import ./cutter_types
import ./meaning
import ./state { State }
import ./wearing_out { Agreement, may_leave }

// Returns the new cutter's id.
export mutation add(edit db: State, edit tx: Tx, details: Details) -> Text {
  claim succeeds
    == (meaning.is_toolroom(tx)
      and is_sensible(details)
      and every (_, other) in old db.cutters.entries() {
        not clashes(details, other) and not looks_like(details, other)
      })

  claim if succeeds {
    old db.cutters.row(result) is none
      and db.cutters.row(result) is some(now)
      and is_tidied(now.details, details)
      and db.saved_only(old db, result, Cutter { details: now.details })
  }

  access.check_is_toolroom(tx.role)
  id = tx.new_id()
  if db.cutters.has(id) { panic("a new id is never in use") }
  tidied = checked(db, id, details)
  spec number = tidied.number_key()
  prove db.cutters.row(id) is none and db.cutters.count_by(it => it.number, number) == 0
  db.record(edit tx, id, Cutter { details: tidied }, :registered(tidied))
  prove db.cutters.row(id) is some(it) and it.details.number_key() == number
  prove db.cutters.count_by(it => it.number, number) == 1
  id
}

export mutation update(
  edit db: State,
  edit tx: Tx,
  id: Text,
  change: Edit<Details>,
  agreed: Agreement? = none,
) -> Details {
  spec earlier = old db.cutters.row(id)
  claim if earlier is none { fails }

  // `State.invariants` says that a saved cutter has some metal.
  claim if earlier is some(it) and it.thickness() > 0 {
    ground = it.sharpenings.sum(past => past.ground.units)
    succeeds
      == (meaning.is_toolroom(tx)
        and change.over(it.details) returns typed
        and is_sensible(typed)
        and is_free(old db, id, typed)
        and ground < typed.starting_thickness.units
        and (it.is_worn_out()
          or may_leave(agreed, typed.starting_thickness.units - ground, typed.minimum_thickness)))
  }

  claim if succeeds and earlier is some(it) {
    is_tidied(result, change.over(it.details))
      and db.saved_only(old db, id, Cutter { ..it, details: result })
  }

  access.check_is_toolroom(tx.role)
  var saved = access.cutter(db, id)
  was = copy saved.details
  now = checked(db, id, change.over(was))
  prove is_tidied(now, change.over(was))
  prove now.starting_thickness == change.over(was).starting_thickness
  prove earlier is some(it) and identical(it.details, was)
  if now == was { return now }

  was_worn_out = saved.is_worn_out()
  saved.details = now
  if saved.thickness() <= 0 {
    fail calls.invalid("Its sharpenings would leave no metal at all.", field: "starting_thickness")
  }

  if not was_worn_out { wearing_out.check_agreed(agreed, saved) }

  // Only this cutter can have had the number, so it stays unique.
  spec number = now.number_key()
  spec had_it = was.number_key() == number
  prove db.cutters.row(id) is some(it) and (it.details.number_key() == number) == had_it
  prove db.cutters.count_by(it => it.number, number) == Int(had_it)
  db.record(edit tx, id, saved, :edited(was: was, now: now), agreed: agreed)
  prove db.cutters.row(id) is some(it) and it.details.number_key() == number
  prove db.cutters.count_by(it => it.number, number) == 1 by { cases had_it }
  now
}

// The form suggests these, so that a type isn't split in two by its spelling.
export query type_names(user: User, db: State) -> List<Text> {
  access.check_is_toolroom(user.role)
  cutter_types.all(db, user).map(it => it.name)
}

// Returns the details as they should be saved for the cutter `id`, or says what's wrong with them.
fn checked(db: State, id: Str, typed: Details) -> Details {
  claim succeeds == (is_sensible(typed) and is_free(db, id, typed))
  claim if succeeds {
    db.cutters.count_by(it => it.number, result.number_key())
      == if db.cutters.row(id)?.details.number_key() == result.number_key() { 1 } else { 0 }
  }

  claim if succeeds {
    is_tidied(result, typed) and result.number_key() == plain_key(typed)
  }

  number = Number.of(single_spaced(typed.number))
    else fail calls.invalid("Enter a number.", field: "number")
  type_name = TypeName.of(single_spaced(typed.type_name))
    else fail calls.invalid("Enter a type.", field: "type_name")

  number_key = unicode.name_key(number)
  prove number_key == plain_key(typed)
  if is_taken(db, id, number_key) or is_new_look_alike(db, id, number_key) {
    fail calls.invalid("Another cutter already has that number.", field: "number")
  }

  if typed.minimum_thickness > typed.starting_thickness {
    fail calls.invalid(
      "The minimum can't be more than the starting thickness.",
      field: "minimum_thickness",
    )
  }

  Details { ..typed, number, type_name: usual_spelling(db, id, type_name) }
}

fn is_taken(db: State, id: Str, number_key: Str) -> Bool {
  claim result == any (other_id, other) in db.cutters.entries() {
    other_id != id and other.details.number_key() == number_key
  }

  claim result
    or db.cutters.count_by(it => it.number, number_key)
      == if db.cutters.row(id)?.details.number_key() == number_key { 1 } else { 0 }

  db.cutters.find(it => it.number, number_key) is some((other_id, _)) and other_id != id
}

// An earlier release may have saved this number with extra spaces, where the index won't find it.
// A cutter that's already one of such a pair isn't refused for that.
fn is_new_look_alike(db: State, id: Str, number_key: Str) -> Bool {
  claim result
    == (not (db.cutters.row(id) is some(own) and plain_key(own.details) == number_key)
      and any (_, other) in db.cutters.entries() { plain_key(other.details) == number_key })

  alike = db.cutters.all().to_list().filter(((_, saved)) => {
    unicode.name_key(single_spaced(saved.details.number)) == number_key
  })

  prove every row in alike {
    db.cutters.entries().has(row) and plain_key(row.1.details) == number_key
  }

  prove every row in db.cutters.entries() {
    if plain_key(row.1.details) == number_key { alike.has(row) }
  }

  not alike.is_empty() and not alike.any(it => it.0 == id)
}

// Drops the white space around `text`, and makes each stretch inside it one ordinary space.
fn single_spaced(text: Str) -> Text { unicode.words(text).join(" ") }

// Every cutter of a type spells it in the same way, so that the cabinet's filter finds them all.
fn usual_spelling(db: State, id: Str, typed: TypeName) -> TypeName {
  claim unicode.name_key(result) == unicode.name_key(typed)

  for (other_id, other) in access.cutters_of_type(db, unicode.name_key(typed)) {
    if other_id != id { return other.details.type_name }
  }

  typed
}

// The rest says what the claims mean. A number or a type is saved without its extra spaces.
// These take `single_spaced` on trust, so `State.rules` checks what it gives on every save.
spec fn is_sensible(typed: Details) -> Bool {
  opaque
  Number.of(single_spaced(typed.number)) is not none
    and TypeName.of(single_spaced(typed.type_name)) is not none
    and typed.minimum_thickness <= typed.starting_thickness
}

spec fn plain_key(details: Details) -> Text {
  opaque
  unicode.name_key(single_spaced(details.number))
}

spec fn clashes(typed: Details, other: Cutter) -> Bool {
  other.details.number_key() == plain_key(typed)
}

spec fn looks_like(typed: Details, other: Cutter) -> Bool {
  plain_key(other.details) == plain_key(typed)
}

spec fn is_free(db: State, id: Str, typed: Details) -> Bool {
  has_it = db.cutters.row(id) is some(own) and looks_like(typed, own)
  every (other_id, other) in db.cutters.entries() {
    other_id == id or (not clashes(typed, other) and (has_it or not looks_like(typed, other)))
  }
}

spec fn is_tidied(saved: Details, typed: Details) -> Bool {
  saved.number == single_spaced(typed.number)
    and saved.type_key() == unicode.name_key(single_spaced(typed.type_name))
    and saved.starting_thickness == typed.starting_thickness
    and saved.minimum_thickness == typed.minimum_thickness
}
