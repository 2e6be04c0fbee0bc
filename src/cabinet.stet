// The list of every cutter.
import extra/text_order
import server/backend { User }
import ./access
import ./listing { Listed }
import ./state { State }

pub data Cabinet { cutters: List<Listed> }

export query list(user: User, db: State) -> Cabinet {
  var cutters = access.all_cutters(db, user).map((id, saved) => listing.listed(db, user, id, saved))
  text_order.sort_by(edit cutters, it => it.number)
  Cabinet { cutters }
}
