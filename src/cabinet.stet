// The lists of cutters: the whole cabinet, and the toolroom's bench.
import server/backend { User }
import ./access
import ./listing { Listed }
import ./meaning { gears_among }
import ./state { State }

// `gears_left` leaves out the cutters that have no estimate, which `unestimated` counts.
pub data Cabinet { cutters: List<Listed>, gears_left: Int, unestimated: Int }

export query list(user: User, db: State) -> Cabinet {
  spec register = db.cutters.entries()

  // Each cutter has one row, with its own figures, and the total is the sum of the rows.
  claim succeeds and result.cutters.size == register.size
  claim succeeds and every (id, saved) in register {
    result.cutters.any(row => row.id == id and row.describes(saved))
  }

  claim succeeds and every row in result.cutters { row.is_estimated_from(db) }
  claim succeeds and result.gears_left == result.cutters.sum(it => it.gears_left else 0)

  // No saved cutter is counted twice, or left out without saying so.
  claim succeeds and result.gears_left == register.sum(it => gears_among(it.1, register) else 0)
  claim succeeds and result.unestimated == register.count(it => gears_among(it.1, register) is none)

  cutters = listing.all(db, user)
  Cabinet {
    gears_left: cutters.sum(it => it.gears_left else 0),
    unestimated: cutters.count(it => it.gears_left is none),
    cutters,
  }
}

// The cutters that are away from the cabinet, with those that left or came back first at the top.
// `part_used` has those that can be called in, by most gears and then by number.
pub data Bench { waiting: List<Listed>, out: List<Listed>, part_used: List<Listed> }

export query bench(user: User, db: State) -> Bench {
  access.check_is_toolroom(user.role)
  cutters = listing.all(db, user)
  Bench {
    waiting: cutters
      .filter(it => it.status is :waiting)
      .sorted_by(it => it.wait?.since else Moment.epoch()),
    out: cutters
      .filter(it => it.status is :out)
      .sorted_by(it => it.loan?.since else Moment.epoch()),
    part_used: cutters
      .filter(it => it.can_be_called_in)
      .sorted_by(it => -Int(it.edge?.gears else 0)),
  }
}
