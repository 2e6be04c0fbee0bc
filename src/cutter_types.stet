// The cutters, grouped by their type. A type isn't saved, and exists while some cutter names it.
import unicode
import extra/text_order
import server/backend { User }
import ./access
import ./cutter { Cutter, Sharpening, TypeName }
import ./meaning { rows_of_type, sharpenings_of_type }
import ./state { State }

pub data CutterType { type_key: Text, name: Text, cutters: List<Cutter> = [] }

pub fn CutterType.sharpenings(self) -> List<Sharpening> { @cutters.flat_map(it => it.sharpenings) }

pub spec fn CutterType.has_its_cutters(self, register: [(Text, Cutter)]) -> Bool {
  @type_key == unicode.name_key(@name)
    and identical(@cutters, rows_of_type(register, @type_key).map(it => it.1))
}

// In the order of their names.
pub fn all(db: State, user: User) -> List<CutterType> {
  spec register = db.cutters.entries()
  claim every group in result { group.has_its_cutters(register) }
  claim every group in result {
    identical(
      group.cutters.flat_map(it => it.sharpenings),
      sharpenings_of_type(register, group.type_key),
    )
  } by {
    rows = rows_of_type(register, group.type_key)
    flat_map_same(group.cutters, it => it.sharpenings, rows, it => it.1.sharpenings)
  }

  claim every (_, saved) in register {
    result.count(group => group.type_key == saved.details.type_key()) == 1
  }

  cutters = access.all_cutters(db, user)
  var by_key = Map<Text, CutterType>()
  for done, (_, saved) in cutters {
    invariant every key, group in by_key {
      group.type_key == key and group.has_its_cutters(cutters[..done])
    }

    invariant every key: Text {
      by_key.has(key) or rows_of_type(cutters[..done], key).is_empty()
    }

    invariant every i in 0..done { by_key.has(cutters[i].1.details.type_key()) }

    type_key = saved.details.type_key()
    edit group =
      by_key.get_or_insert(type_key, CutterType { type_key, name: saved.details.type_name })
    group.cutters.push(saved)
  }

  var types = by_key.values()
  prove every key: Text {
    types.count(group => group.type_key == key) == by_key.keys().count(it => it == key)
  }

  prove every key: Text {
    if by_key.has(key) { types.count(group => group.type_key == key) == 1 }
  }

  sort_by_name(edit types)
  types
}

fn sort_by_name(edit types: List<CutterType>) {
  claim is_permutation(types, old types)

  text_order.sort_by(edit types, it => it.name)
}

// Every cutter of a type spells it in the same way, so that the cabinet's filter finds them all.
// `id` is the cutter that's being edited, if one is.
pub fn usual_spelling(db: State, id: Str?, typed: TypeName) -> TypeName {
  claim unicode.name_key(result) == unicode.name_key(typed)

  for (other_id, other) in access.cutters_of_type(db, unicode.name_key(typed)) {
    if id != other_id { return other.details.type_name }
  }

  typed
}
