// Small schemes for the tests to start from.
import time
import ./scheme { Day, Depth, Field, Outlet, Rate, Scheme, Stage, Supply }

// Day 0 is the first of June.
pub fn june(day: Int) -> time.Date {
  time.Date.read("2027-06-01")?.plus_days(day) else panic("a test's dates are near 2027")
}

// A field that loses nothing, on which a millimetre is a cubic metre.
pub fn paddy(name: Str, start: Depth, outlets: List<Outlet> = [], gate: Bool = false) -> Field {
  Field {
    name,
    area: 1000,
    bund: 150,
    start,
    seepage: 0,
    planted: june(0),
    has_canal_gate: gate,
    outlets,
  }
}

pub fn weather(day: Int, rain: Depth = 0, evaporation: Depth = 0, supply: Supply = 0) -> Day {
  Day { date: june(day), rain, evaporation, supply }
}

// The same field, with a canal gate that passes so many cubic metres an hour.
pub fn fed_at(rate: Rate, field: Field) -> Field {
  Field { ..field, has_canal_gate: true, canal_rate: rate }
}

// The same field, with this rate for each of its outlets.
pub fn drained_at(rate: Rate, field: Field) -> Field {
  Field { ..field, outlet_rates: Map.of(field.outlets, outlet => (outlet, rate)) }
}

pub fn emptied_on(day: Int, field: Field) -> Field { Field { ..field, empty_on: june(day) } }

// The crop wants 40 to 80 mm throughout.
pub fn scheme_of(fields: List<Field>, days: List<Day>) -> Scheme {
  Scheme { fields, stages: [Stage { name: "growing", days: 100, low: 40, high: 80 }], days }
}
