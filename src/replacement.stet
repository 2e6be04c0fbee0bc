// Which cutter an operator gets when they swap a dull one.
import extra/text_order
import ./access
import ./state { State }

// The cutter to fetch from the cabinet.
pub data Replacement { id: Text, number: Text }

// The freshest edge goes first, so that it doesn't soon need changing again, and then the least
// metal to spare, so that old cutters are used up. Returns none if no cutter of the type is ready.
pub fn choose(db: State, type_key: Str) -> Replacement? {
  ready = access.cutters_of_type(db, type_key).filter(it => it.1.status() is :ready)
  (id, best) = try ready.min_by(((_, it)) => {
    spare = it.thickness() - it.details.minimum_thickness
    (it.edge_gears(), spare, text_order.sort_key(it.details.number))
  })

  Replacement { id, number: best.details.number }
}
