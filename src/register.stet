// The toolroom's upkeep of the register.
import calls { Edit }
import unicode
import server/backend { Tx, User }
import ./access
import ./cutter { Cutter, Details, Number, TypeName }
import ./cutter_types
import ./meaning
import ./state { State }
import ./wearing_out { Agreement, may_leave }

// Returns the new cutter's id.
export mutation add(edit db: State, edit tx: Tx, details: Details) -> Text {
  claim succeeds == (meaning.is_toolroom(tx) and is_sensible(details) and is_new(old db, details))
  claim if succeeds {
    old db.cutters.row(result) is none
      and db.cutters.row(result) is some(now)
      and is_tidied(now.details, details)
      and db.saved_only(old db, result, Cutter { details: now.details })
  }

  // The proof that no two cutters have the same number goes by this.
  claim if succeeds and db.cutters.row(result) is some(now) {
    db.cutters.count_by(it => it.number, now.details.number_key()) == 1
  }

  access.check_is_toolroom(tx.role)
  id = tx.new_id()
  if db.cutters.has(id) { panic("a new id is never in use") }
  tidied = checked(db, id, details)
  spec number = tidied.number_key()
  prove db.cutters.row(id) is none and db.cutters.count_by(it => it.number, number) == 0
  db.record(edit tx, id, Cutter { details: tidied }, :registered(tidied))
  prove db.cutters.row(id) is some(it) and it.details.number_key() == number
  prove db.cutters.count_by(it => it.number, number) == 1
  id
}

export mutation update(
  edit db: State,
  edit tx: Tx,
  id: Text,
  change: Edit<Details>,
  agreed: Agreement? = none,
) -> Details {
  spec earlier = old db.cutters.row(id)
  claim if earlier is none { fails }

  // `State.invariants` says that a saved cutter has some metal.
  claim if earlier is some(it) and it.thickness() > 0 {
    ground = it.sharpenings.sum(past => past.ground.units)
    succeeds
      == (meaning.is_toolroom(tx)
        and change.over(it.details) returns typed
        and is_sensible(typed)
        and is_free(old db, id, typed)
        and ground < typed.starting_thickness.units
        and (it.is_worn_out()
          or may_leave(agreed, typed.starting_thickness.units - ground, typed.minimum_thickness)))
  }

  claim if succeeds and earlier is some(it) {
    is_tidied(result, change.over(it.details))
      and db.saved_only(old db, id, Cutter { ..it, details: result })
  }

  access.check_is_toolroom(tx.role)
  var saved = access.cutter(db, id)
  was = copy saved.details
  now = checked(db, id, change.over(was))
  prove is_tidied(now, change.over(was))
  prove now.starting_thickness == change.over(was).starting_thickness
  prove earlier is some(it) and identical(it.details, was)
  if now == was { return now }

  was_worn_out = saved.is_worn_out()
  saved.details = now
  if saved.thickness() <= 0 {
    fail calls.invalid("Its sharpenings would leave no metal at all.", field: "starting_thickness")
  }

  if not was_worn_out { wearing_out.check_agreed(agreed, saved) }

  // Only this cutter can have had the number, so it stays unique.
  spec number = now.number_key()
  spec had_it = was.number_key() == number
  prove db.cutters.row(id) is some(it) and (it.details.number_key() == number) == had_it
  prove db.cutters.count_by(it => it.number, number) == Int(had_it)
  db.record(edit tx, id, saved, :edited(was: was, now: now), agreed: agreed)
  prove db.cutters.row(id) is some(it) and it.details.number_key() == number
  prove db.cutters.count_by(it => it.number, number) == 1 by { cases had_it }
  now
}

// The form suggests these, so that a type isn't split in two by its spelling.
export query type_names(user: User, db: State) -> List<Text> {
  access.check_is_toolroom(user.role)
  cutter_types.all(db, user).map(it => it.name)
}

// Returns the details as they should be saved for the cutter `id`, or says what's wrong with them.
fn checked(db: State, id: Str, typed: Details) -> Details {
  claim succeeds == (is_sensible(typed) and is_free(db, id, typed))
  claim if succeeds {
    db.cutters.count_by(it => it.number, result.number_key())
      == if db.cutters.row(id)?.details.number_key() == result.number_key() { 1 } else { 0 }
  }

  claim if succeeds {
    is_tidied(result, typed) and result.number_key() == plain_key(typed)
  }

  number = Number.of(tidy(typed.number)) else fail calls.invalid("Enter a number.", field: "number")
  type_name =
    TypeName.of(tidy(typed.type_name)) else fail calls.invalid("Enter a type.", field: "type_name")

  number_key = unicode.name_key(number)
  prove number_key == plain_key(typed)
  if is_taken(db, id, number_key) or is_new_look_alike(db, id, number_key, typed) {
    fail calls.invalid("Another cutter already has that number.", field: "number")
  }

  if typed.minimum_thickness > typed.starting_thickness {
    fail calls.invalid(
      "The minimum can't be more than the starting thickness.",
      field: "minimum_thickness",
    )
  }

  Details { ..typed, number, type_name: usual_spelling(db, id, type_name) }
}

fn is_taken(db: State, id: Str, number_key: Str) -> Bool {
  claim result == any (other_id, other) in db.cutters.entries() {
    other_id != id and other.details.number_key() == number_key
  }

  claim result
    or db.cutters.count_by(it => it.number, number_key)
      == if db.cutters.row(id)?.details.number_key() == number_key { 1 } else { 0 }

  db.cutters.find(it => it.number, number_key) is some((other_id, _)) and other_id != id
}

// The index won't find a number that was saved with extra spaces or invisible characters. A cutter
// that's already one of such a pair may keep the number that it has.
fn is_new_look_alike(db: State, id: Str, number_key: Str, typed: Details) -> Bool {
  claim result
    == (db.cutters.row(id)?.details.number_key() != number_key
      and any (other_id, other) in db.cutters.entries() {
        other_id != id and looks_like(typed, other)
      })

  if db.cutters.get(id)?.details.number_key() == number_key { return false }
  look = look_of(typed.number)
  db.cutters.all()
    .to_list()
    .any(((other_id, other)) => { other_id != id and look_of(other.details.number) == look })
}

// Numbers that a person couldn't tell apart have the same look. This also leaves out the invisible
// characters that are saved, such as a variation selector.
fn look_of(number: Str) -> Text {
  unicode.name_key(tidy(without(number, unicode.is_default_ignorable)))
}

// A number or a type as it's saved. Spaces go last, since dropping a character may join two.
fn tidy(text: Str) -> Text {
  single_spaced(without(text, c => unicode.category(c) is :format | :control and not c.is_space()))
}

fn without(text: Str, is_dropped: fn(Char) -> Bool) -> Text {
  unicode.split_where(text, c => is_dropped(c)).join("")
}

// Drops the white space around `text`, and makes each stretch inside it one ordinary space.
fn single_spaced(text: Str) -> Text { unicode.words(text).join(" ") }

// Every cutter of a type spells it in the same way, so that the cabinet's filter finds them all.
fn usual_spelling(db: State, id: Str, typed: TypeName) -> TypeName {
  claim unicode.name_key(result) == unicode.name_key(typed)

  for (other_id, other) in access.cutters_of_type(db, unicode.name_key(typed)) {
    if other_id != id { return other.details.type_name }
  }

  typed
}

// The rest says what the claims mean. These take `tidy` and `look_of` on trust, so `State.rules`
// checks what `tidy` gives on every save, and the tests try both with every invisible character.
spec fn is_sensible(typed: Details) -> Bool {
  opaque
  Number.of(tidy(typed.number)) is not none
    and TypeName.of(tidy(typed.type_name)) is not none
    and typed.minimum_thickness <= typed.starting_thickness
}

spec fn plain_key(details: Details) -> Text {
  opaque
  unicode.name_key(tidy(details.number))
}

spec fn clashes(typed: Details, other: Cutter) -> Bool {
  other.details.number_key() == plain_key(typed)
}

spec fn looks_like(typed: Details, other: Cutter) -> Bool {
  look_of(other.details.number) == look_of(typed.number)
}

spec fn is_new(db: State, typed: Details) -> Bool {
  opaque
  every (_, other) in db.cutters.entries() {
    not clashes(typed, other) and not looks_like(typed, other)
  }
}

spec fn is_free(db: State, id: Str, typed: Details) -> Bool {
  has_it = db.cutters.row(id) is some(own) and clashes(typed, own)
  every (other_id, other) in db.cutters.entries() {
    other_id == id or (not clashes(typed, other) and (has_it or not looks_like(typed, other)))
  }
}

spec fn is_tidied(saved: Details, typed: Details) -> Bool {
  saved.number == tidy(typed.number)
    and saved.type_key() == unicode.name_key(tidy(typed.type_name))
    and saved.starting_thickness == typed.starting_thickness
    and saved.minimum_thickness == typed.minimum_thickness
}
