// The list of every cutter.
import fields
import extra/text_order
import server/backend { User }
import ../share/measures { Mm }
import ./access
import ./cutter { Cutter }
import ./state { State }

// A cutter as the page shows it.
pub data Listed { key id: Text, number: Text, type_name: Text, thickness: Mm, minimum: Mm }

pub Listed is fields.Fields

pub data Cabinet { cutters: List<Listed> }

export query list(user: User, db: State) -> Cabinet {
  var cutters = access.all_cutters(db, user).map((id, saved) => listed(id, saved))
  text_order.sort_by(edit cutters, it => it.number)
  Cabinet { cutters }
}

fn listed(id: Str, saved: Cutter) -> Listed {
  Listed {
    id,
    number: saved.details.number,
    type_name: saved.details.type_name,
    thickness: saved.details.starting_thickness,
    minimum: saved.details.minimum_thickness,
  }
}
