// The cutters, grouped by their type. A type isn't saved, and exists while some cutter names it.
import extra/text_order
import server/backend { User }
import ./access
import ./cutter { Cutter, Sharpening }
import ./state { State }

pub data CutterType { type_key: Text, name: Text, cutters: List<Cutter> = [] }

pub fn CutterType.sharpenings(self) -> List<Sharpening> { @cutters.flat_map(it => it.sharpenings) }

// In the order of their names.
pub fn all(db: State, user: User) -> List<CutterType> {
  var by_key = Map<Text, CutterType>()
  for _, saved in access.all_cutters(db, user) {
    type_key = saved.details.type_key()
    edit group =
      by_key.get_or_insert(type_key, CutterType { type_key, name: saved.details.type_name })
    group.cutters.push(saved)
  }

  var types = by_key.values()
  text_order.sort_by(edit types, it => it.name)
  types
}
