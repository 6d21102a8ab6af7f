// Small schemes for the tests to start from.
import time
import ./scheme { Area, Day, Depth, Field, Hours, Outlet, Rate, Scheme, Stage, Supply }

// Day 0 is the first of June.
pub fn june(day: Int) -> time.Date {
  time.Date.read("2027-06-01")?.plus_days(day) else panic("a test's dates are near 2027")
}

// A field that loses nothing, on which a millimetre is a cubic metre.
pub fn paddy(name: Str, start: Depth, outlets: List<Outlet> = [], gate: Bool = false) -> Field {
  Field {
    name,
    area: 1000,
    bund: 150,
    start,
    seepage: 0,
    planted: june(0),
    has_canal_gate: gate,
    outlets,
  }
}

pub fn weather(day: Int, rain: Depth = 0, evaporation: Depth = 0, supply: Supply = 0) -> Day {
  Day { date: june(day), rain, evaporation, supply }
}

// The same field, with a canal gate that passes so many cubic metres an hour.
pub fn fed_at(rate: Rate, field: Field) -> Field {
  Field { ..field, has_canal_gate: true, canal_rate: rate }
}

// The same field, with this rate for each of its outlets.
pub fn drained_at(rate: Rate, field: Field) -> Field {
  Field { ..field, outlet_rates: Map.of(field.outlets, outlet => (outlet, rate)) }
}

pub fn emptied_on(day: Int, field: Field) -> Field { Field { ..field, empty_on: june(day) } }

// The crop wants 40 to 80 mm throughout.
pub fn scheme_of(fields: List<Field>, days: List<Day>) -> Scheme {
  Scheme { fields, stages: [Stage { name: "growing", days: 100, low: 40, high: 80 }], days }
}

pub fn with_hours(take scheme: Scheme, hours: [Hours]) -> Scheme {
  for today, edit day in scheme.days { day.gate_hours = hours[today] }
  scheme
}

pub fn with_ditch(take scheme: Scheme, limits: [Supply?]) -> Scheme {
  for today, edit day in scheme.days { day.ditch_limit = limits[today] }
  scheme
}

// A scheme whose seedlings want exactly 30 mm for 14 days, and whose fields lose 8 mm a day.
pub fn seedlings(fields: List<Field>, supplies: [Supply]) -> Scheme {
  days = List.filled_by(supplies.size, day => weather(day, evaporation: 8, supply: supplies[day]))
  Scheme { fields, stages: [Stage { name: "seedling", days: 14, low: 30, high: 30 }], days }
}

// As `seedlings`, but they want 20 to 40 mm, and then 30 to 70.
pub fn with_ranges(fields: List<Field>, supplies: [Supply]) -> Scheme {
  stages: List<Stage> = [
    Stage { name: "seedling", days: 14, low: 20, high: 40 },
    Stage { name: "tillering", days: 30, low: 30, high: 70 },
  ]

  Scheme { ..seedlings(fields, supplies), stages }
}

// A dry field that's planted on the fourth day. A millimetre on it is two cubic metres.
pub fn upper(outlets: List<Outlet> = [:field(1)]) -> Field {
  Field { ..paddy("upper", 0, outlets, gate: true), area: 2000, bund: 200, planted: june(3) }
}

pub fn lower(planted: Int = -3) -> Field {
  Field { ..paddy("lower", 30, [:ditch]), planted: june(planted) }
}

// A field that's dry until it's planted on this day.
pub fn planting(area: Area, day: Int, gate: Bool = false) -> Field {
  Field { ..paddy("new", 0, gate: gate), area, planted: june(day) }
}

// A field of 1,000 m2 that seeps 3 mm a day, and was planted two days before the forecast.
pub fn growing(name: Str, start: Depth, outlets: List<Outlet> = [], bund: Depth = 150) -> Field {
  Field { ..paddy(name, start, outlets), bund, seepage: 3, planted: june(-2) }
}

// A scheme with one stage, this rain on each day, 5 mm of evaporation, and a closed canal.
pub fn rained_on(fields: List<Field>, low: Depth, high: Depth, rains: [Depth]) -> Scheme {
  days = List.filled_by(rains.size, day => weather(day, rains[day], evaporation: 5))
  Scheme { fields, stages: [Stage { name: "growing", days: 30, low, high }], days }
}
