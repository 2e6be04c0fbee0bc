// What the wear chart shows. Cutters of different types wear at very different rates, so a chart of
// them all together would compare the types and not the runs.
import unicode
import server/backend { User }
import ./access
import ./cutter_types { CutterType }
import ./state { State }
import ./trend { Band, Verdict }

// One run on the chart.
pub data Point {
  key run_id: Text,
  number: Text,
  gears: Int,
  microns_per_gear: F64,
  was_damaged: Bool,
}

pub data Chart { type_name: Text, points: List<Point>, bands: List<Band>, verdict: Verdict }
pub data TypeVerdict { key name: Text, verdict: Verdict }

// `chart` is none if there are no cutters.
pub data Report { types: List<TypeVerdict>, chart: Chart? }

// If no type has this name, it charts the first that has been sharpened.
export query report(user: User, db: State, type_name: Text) -> Report {
  types = cutter_types.all(db, user)
  chosen = types.find_where(it => it.type_key == unicode.name_key(type_name))
    else types.find_where(it => not it.sharpenings().is_empty())
    else 0

  Report {
    types: types.map(it => TypeVerdict {
      name: it.name,
      verdict: trend.verdict(trend.bands(it.sharpenings())),
    }),
    chart: types.get(chosen).map(it => chart_of(it)),
  }
}

fn chart_of(group: CutterType) -> Chart {
  var points = List<Point>()
  for saved in group.cutters {
    for sharpening in saved.sharpenings {
      microns_per_gear = sharpening.microns_per_gear() else continue
      points.push(Point {
        run_id: sharpening.run.id(),
        number: saved.details.number,
        gears: sharpening.run.gears,
        microns_per_gear,
        was_damaged: sharpening.was_damaged,
      })
    }
  }

  bands = trend.bands(group.sharpenings())
  Chart { type_name: group.name, points, verdict: trend.verdict(bands), bands }
}

// The runs that an operator should aim for, if longer ones are known to cost more.
export query cheapest_runs(_user: User, db: State, type_name: Text) -> Band? {
  bands = trend.bands(access.sharpenings_of_type(db, unicode.name_key(type_name)))
  if trend.verdict(bands) is :costs_more(comparison) { comparison.shorter } else { none }
}
