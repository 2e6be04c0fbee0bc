// Whether a cutter may be given a number. Numbers are compared in two ways, and both ignore case:
//
// - A number's *key* says whose it is. The store's index goes by that, so no two cutters share one.
// - Its *look* also ignores extra spaces and invisible characters, so that two cutters can't be
//   mistaken for each other. It can't be the key, since an earlier release may have saved twins.
import unicode
import ./state { State }
import ./tidying

// `number` has been tidied, and `id` is none for a new cutter.
pub fn may_give(db: State, id: Str?, number: Str) -> Bool {
  claim result == is_free(db, id, number)
  claim if result { is_indexed_only_for(db, id, unicode.name_key(number)) }

  match owner_of(db, unicode.name_key(number)) {
    // A cutter may keep the key that it has, even if it's one of an earlier release's twins.
    some(owner_id) => id == owner_id
    none => not has_look_alike(db, id, number)
  }
}

fn owner_of(db: State, number_key: Str) -> Text? {
  claim every (id, saved) in db.cutters.entries() {
    (result == id) == (saved.details.number_key() == number_key)
  }

  claim if result is some(id) { db.cutters.row(id)?.details.number_key() == number_key }
  claim db.cutters.count_by(it => it.number, number_key) == Int(result is not none)

  db.cutters.find(it => it.number, number_key)?.0
}

fn has_look_alike(db: State, id: Str?, number: Str) -> Bool {
  claim result == any (other_id, other) in db.cutters.entries() {
    id != other_id and look_of(other.details.number) == look_of(number)
  }

  look = look_of(number)
  db.cutters.all()
    .to_list()
    .any(((other_id, other)) => { id != other_id and look_of(other.details.number) == look })
}

fn look_of(number: Str) -> Text { unicode.name_key(tidying.visible(number)) }

// The rest says what the claims mean. A number is free if no other cutter has its key, and none has
// its look unless this cutter has that key already.
pub spec fn is_free(db: State, id: Str?, number: Str) -> Bool {
  number_key = unicode.name_key(number)
  has_it = id is some(own_id) and db.cutters.row(own_id)?.details.number_key() == number_key
  every (other_id, other) in db.cutters.entries() {
    id == other_id
      or (other.details.number_key() != number_key
        and (has_it or look_of(other.details.number) != look_of(number)))
  }
}

// No other cutter has the key, in the terms that `State.invariants` uses.
pub spec fn is_indexed_only_for(db: State, id: Str?, number_key: Str) -> Bool {
  has_it = id is some(own_id) and db.cutters.row(own_id)?.details.number_key() == number_key
  db.cutters.count_by(it => it.number, number_key) == Int(has_it)
}
