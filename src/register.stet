// The toolroom's upkeep of the register.
import calls
import unicode
import server/backend { Tx }
import ./access
import ./cutter { Cutter, Details, Number, TypeName }
import ./state { State }

// Returns the new cutter's id.
export mutation add(edit db: State, edit tx: Tx, details: Details) -> Text {
  access.check_is_toolroom(tx.role)
  id = tx.new_id()
  if db.cutters.has(id) { panic("a new id is never in use") }
  tidied = checked(db, id, details)
  db.record(edit tx, id, Cutter { details: tidied }, :registered(tidied))
  id
}

// Returns the details as they should be saved for the cutter `id`, or says what's wrong with them.
fn checked(db: State, id: Str, typed: Details) -> Details {
  number = Number.of(unicode.trim(typed.number))
    else fail calls.invalid("Enter a number.", field: "number")
  type_name = TypeName.of(unicode.trim(typed.type_name))
    else fail calls.invalid("Enter a type.", field: "type_name")

  if db.cutters.find(it => it.number, typed.number_key()) is some((other_id, _))
      and other_id != id {
    fail calls.invalid("Another cutter already has that number.", field: "number")
  }

  if typed.minimum_thickness > typed.starting_thickness {
    fail calls.invalid(
      "The minimum can't be more than the starting thickness.",
      field: "minimum_thickness",
    )
  }

  Details { ..typed, number, type_name }
}
