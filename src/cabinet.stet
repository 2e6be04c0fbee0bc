// The list of every cutter.
import extra/text_order
import server/backend { User }
import ./access
import ./listing { Listed }
import ./state { State }

pub data Cabinet { cutters: List<Listed> }

export query list(user: User, db: State) -> Cabinet { Cabinet { cutters: all_listed(db, user) } }

// The cutters that are away from the cabinet, with those that left or came back first at the top.
pub data Bench { waiting: List<Listed>, out: List<Listed> }

export query bench(user: User, db: State) -> Bench {
  access.check_is_toolroom(user.role)
  cutters = all_listed(db, user).sorted_by(it => it.run?.since else Moment.epoch())
  Bench {
    waiting: cutters.filter(it => it.status is :waiting),
    out: cutters.filter(it => it.status is :out),
  }
}

fn all_listed(db: State, user: User) -> List<Listed> {
  var cutters = access.all_cutters(db, user).map((id, saved) => listing.listed(db, user, id, saved))
  text_order.sort_by(edit cutters, it => it.number)
  cutters
}
