// Which cutter an operator gets when they swap a dull one.
import extra/text_order
import ./access
import ./cutter { Cutter }
import ./meaning { gears_on_edge, is_ready_of_type, spare_microns }
import ./state { State }

// The cutter to fetch from the cabinet.
pub data Replacement { id: Text, number: Text }

// The freshest edge goes first, so that it doesn't soon need changing again, and then the least
// metal to spare, so that old cutters are used up. Returns none if no cutter of the type is ready.
pub fn choose(db: State, type_key: Str) -> Replacement? {
  claim (result is not none) == any_is_ready(db, type_key)
  claim if result is some(next) { next.is_best_in(db, type_key) }

  ready = access.cutters_of_type(db, type_key).filter(it => it.1.status() is :ready)
  (id, best) = try ready.min_by(((_, it)) => {
    spare = it.thickness() - it.details.minimum_thickness
    (it.edge_gears(), spare, text_order.sort_key(it.details.number))
  })

  Replacement { id, number: best.details.number }
}

pub spec fn any_is_ready(db: State, type_key: Str) -> Bool {
  any (_, saved) in db.cutters.entries() { is_ready_of_type(saved, type_key) }
}

// It's a ready cutter of the type, under its own number, and no other should go before it.
pub spec fn Replacement.is_best_in(self, db: State, type_key: Str) -> Bool {
  chosen = db.cutters.row(@id) else return false
  chosen.details.number == @number
    and is_ready_of_type(chosen, type_key)
    and every (_, other) in db.cutters.entries() {
      not (is_ready_of_type(other, type_key) and goes_before(other, chosen))
    }
}

spec fn goes_before(a: Cutter, b: Cutter) -> Bool {
  if gears_on_edge(a) != gears_on_edge(b) { return gears_on_edge(a) < gears_on_edge(b) }
  if spare_microns(a) != spare_microns(b) { return spare_microns(a) < spare_microns(b) }
  text_order.sort_key(a.details.number) < text_order.sort_key(b.details.number)
}
