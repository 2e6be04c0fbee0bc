// The toolroom's upkeep of the register.
import calls { Edit }
import unicode
import server/backend { Tx, User }
import ./access
import ./cutter { Cutter, Details, Number, TypeName }
import ./cutter_types
import ./state { State }

// Returns the new cutter's id.
export mutation add(edit db: State, edit tx: Tx, details: Details) -> Text {
  access.check_is_toolroom(tx.role)
  id = tx.new_id()
  if db.cutters.has(id) { panic("a new id is never in use") }
  tidied = checked(db, id, details)
  db.record(edit tx, id, Cutter { details: tidied }, :registered(tidied))
  id
}

export mutation update(edit db: State, edit tx: Tx, id: Text, change: Edit<Details>) -> Details {
  access.check_is_toolroom(tx.role)
  var saved = access.cutter(db, id)
  was = copy saved.details
  now = checked(db, id, change.over(was))
  if now == was { return now }

  saved.details = now
  if saved.thickness() <= 0 {
    fail calls.invalid("Its sharpenings would leave no metal at all.", field: "starting_thickness")
  }

  db.record(edit tx, id, saved, :edited(was: was, now: now))
  now
}

// The form suggests these, so that a type isn't split in two by its spelling.
export query type_names(user: User, db: State) -> List<Text> {
  access.check_is_toolroom(user.role)
  cutter_types.all(db, user).map(it => it.name)
}

// Returns the details as they should be saved for the cutter `id`, or says what's wrong with them.
fn checked(db: State, id: Str, typed: Details) -> Details {
  number = Number.of(unicode.trim(typed.number))
    else fail calls.invalid("Enter a number.", field: "number")
  type_name = TypeName.of(unicode.trim(typed.type_name))
    else fail calls.invalid("Enter a type.", field: "type_name")

  if db.cutters.find(it => it.number, unicode.name_key(number)) is some((other_id, _))
      and other_id != id {
    fail calls.invalid("Another cutter already has that number.", field: "number")
  }

  if typed.minimum_thickness > typed.starting_thickness {
    fail calls.invalid(
      "The minimum can't be more than the starting thickness.",
      field: "minimum_thickness",
    )
  }

  Details { ..typed, number, type_name: usual_spelling(db, id, type_name) }
}

// Every cutter of a type spells it in the same way, so that the cabinet's filter finds them all.
fn usual_spelling(db: State, id: Str, typed: TypeName) -> TypeName {
  for (other_id, other) in access.cutters_of_type(db, unicode.name_key(typed)) {
    if other_id != id { return other.details.type_name }
  }

  typed
}
