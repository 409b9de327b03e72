// A made-up laboratory for the first visit. Its dates count back from the current week.
import random
import time { Date }
import ./dates { add_days }
import ./history { Filter, History }
import ./logbook { Logbook }
import ./plan { Limits, MaxPressure, MaxWeeks }
import ./plant { FilterType, Grade, Handler, Housing, Money }
import ./readings { Reading, Tenths }

// `clean` is the drop across a new filter, and `doubling` is how many weeks that takes to double.
table Product | title: Str | grade: Grade | price: Money | limit: MaxPressure | weeks: MaxWeeks
    | clean: F64 | doubling: F64 {
  panel     | "Pleated panel"   | :coarse | 11  | 150 | 26  | 60.0  | 14.0
  short_bag | "Short bag"       | :coarse | 24  | 150 | 52  | 42.0  | 20.0
  synthetic | "Synthetic bag"   | :epm1   | 38  | 250 | 52  | 92.0  | 28.0
  glass     | "Glass fiber bag" | :epm1   | 64  | 250 | 52  | 74.0  | 31.0
  v_bank    | "Compact V-bank"  | :epm1   | 135 | 250 | 104 | 58.0  | 46.0
  hepa      | "H14 box"         | :hepa   | 640 | 450 | 208 | 250.0 | 90.0
}

// `dust` is how dirty the air is, where 1 is usual. `changes` says how many weeks ago each was.
data Story { housing: Housing, dust: F64, changes: List<(Int, Product)> }

const stories: List<Story> = [
  Story {
    housing: Housing {
      name: "AHU-1 prefilter",
      serves: "Chemistry wing",
      cells: 6,
      common_flow: 20_400,
      labor: 60,
    },
    dust: 1.0,
    changes: [(43, :panel), (27, :panel), (13, :panel)],
  },
  Story {
    housing: Housing {
      name: "AHU-1 final",
      serves: "Chemistry wing",
      cells: 6,
      common_flow: 20_400,
      labor: 120,
    },
    dust: 1.1,
    changes: [(99, :synthetic), (61, :glass), (19, :synthetic)],
  },
  Story {
    housing: Housing {
      name: "AHU-2 prefilter",
      serves: "Biology wing",
      cells: 4,
      common_flow: 13_600,
      labor: 50,
    },
    dust: 0.9,
    changes: [(47, :panel), (29, :short_bag), (1, :short_bag)],
  },
  Story {
    housing: Housing {
      name: "AHU-2 final",
      serves: "Biology wing",
      cells: 4,
      common_flow: 13_600,
      labor: 90,
    },
    dust: 0.9,
    changes: [(75, :glass), (33, :v_bank)],
  },
  Story {
    housing: Housing {
      name: "AHU-3 final",
      serves: "Offices",
      cells: 2,
      common_flow: 6000,
      weekly_hours: 60,
      labor: 70,
    },
    dust: 0.45,
    changes: [(95, :synthetic), (44, :glass)],
  },
  Story {
    housing: Housing {
      name: "AHU-4 final",
      serves: "Teaching labs",
      cells: 4,
      common_flow: 12_000,
      weekly_hours: 100,
      labor: 90,
    },
    dust: 0.8,
    changes: [(68, :synthetic), (21, :synthetic)],
  },
  Story {
    housing: Housing {
      name: "Cleanroom HEPA",
      serves: "Microfabrication",
      cells: 3,
      common_flow: 5400,
      labor: 450,
    },
    dust: 1.0,
    changes: [(49, :hepa)],
  },
  Story {
    housing: Housing {
      name: "Vivarium extract",
      serves: "Animal unit",
      cells: 2,
      common_flow: 6400,
      labor: 140,
    },
    dust: 1.3,
    changes: [(56, :short_bag), (29, :panel), (15, :panel)],
  },
]

// Its years of readings have to be on days that a log can hold, however wrong the device's date is.
pub fn example_logbook(today: Date) -> Logbook {
  last_day = if 2000 <= today.year <= 2199 { today } else { Date { year: 2000, month: 1, day: 3 } }
  build(last_day.monday()) catch _ { panic("the example breaks a rule") }
}

fn build(monday: Date) -> Logbook {
  var logbook = Logbook()
  logbook.is_example = true
  type_ids = Product.all.map(product => logbook.add_type(product.filter_type()))
  for story in stories {
    filters = story.changes.map(((weeks_ago, product)) => Filter {
      fitted: add_days(monday, 1 - 7 * weeks_ago),
      type_id: type_ids[Int(product)],
    })

    id = logbook.add_bank(story.housing, filters[0])
    logbook.edit_history(id, history => story.play(edit history, filters, monday))
  }

  // These come last, so that the banks have the ids that a saved round knows them by.
  for name in ["AHU-1", "AHU-2"] {
    handler_id = logbook.add_handler(Handler { name, shutdown_cost: 150 })
    for id, bank in copy logbook.banks {
      if not bank.housing.name.starts_with(name) { continue }
      logbook.edit_housing(id, Housing { ..bank.housing, handler_id })
    }
  }

  logbook
}

fn Product.filter_type(self) -> FilterType {
  limits = Limits { pressure: @limit, weeks: @weeks }
  FilterType {
    name: @title,
    grade: @grade,
    cell_price: @price,
    limits,
    exponent: @grade.usual_exponent,
  }
}

// Each filter is read every week, from the day it's fitted.
fn Story.play(self, edit history: History, filters: [Filter], monday: Date) {
  for index, filter in filters {
    if index > 0 { history.fit(filter) }
    removed = filters.get(index + 1)?.fitted else monday
    for age in 0..time.days_between(filter.fitted, removed) by 7 {
      history.add_reading(@reading_of(@changes[index].1, filter, age))
    }
  }
}

// The fan runs at any speed above half, and is sometimes stopped. The gauge is up to 3% out.
fn Story.reading_of(self, product: Product, filter: Filter, age: Int) -> Reading {
  var chance = random.new(@housing.common_flow + 1000 * Int(product) + age)
  day = add_days(filter.fitted, age)
  if age > 0 and chance.below(16) == 0 {
    return Reading { day, pressure: 1, flow: 0, note: "Shut down for a fire alarm test" }
  }

  flow = @housing.common_flow / 100 * (60 + chance.below(41))
  clogged = product.clean * (@dust * F64(age) / 7.0 / product.doubling).exp2()
  slowed = (F64(flow) / F64(@housing.common_flow)).pow(F64(product.grade.usual_exponent))
  shown = clogged * slowed * (0.97 + 0.06 * chance.float())
  Reading { day, pressure: Tenths.units(10 * shown.round().to_int_clamped(0, 5000)), flow }
}
