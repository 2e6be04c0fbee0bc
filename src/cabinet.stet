// The lists of cutters: the whole cabinet, and the toolroom's bench.
import server/backend { User }
import ./access
import ./listing { Listed }
import ./state { State }

// `gears_left` leaves out the cutters that have no estimate, which `unestimated` counts.
pub data Cabinet { cutters: List<Listed>, gears_left: Int, unestimated: Int }

export query list(user: User, db: State) -> Cabinet {
  cutters = listing.all(db, user)
  Cabinet {
    gears_left: cutters.sum(it => it.gears_left else 0),
    unestimated: cutters.count(it => it.gears_left is none),
    cutters,
  }
}

// The cutters that are away from the cabinet, with those that left or came back first at the top.
pub data Bench { waiting: List<Listed>, out: List<Listed> }

export query bench(user: User, db: State) -> Bench {
  access.check_is_toolroom(user.role)
  cutters = listing.all(db, user).sorted_by(it => it.run?.since else Moment.epoch())
  Bench {
    waiting: cutters.filter(it => it.status is :waiting),
    out: cutters.filter(it => it.status is :out),
  }
}
