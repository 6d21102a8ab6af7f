// An irrigation scheme: its fields, their connections, the crop's stages and the forecast.
import time

pub type Millimetres = Decimal(2)

// Cubic metres. A hundredth of a millimetre on a square metre is the last decimal place, so turning
// a depth into a volume never rounds. Water is always counted as a volume.
pub type Volume = Decimal(5)

// These ranges are far beyond any real paddy. They keep the arithmetic from overflowing.
pub type Depth = Millimetres where 0 <= it <= 10_000
pub type Area = Int where 1 <= it <= 10_000_000  // square metres
pub type Supply = Volume where 0 <= it <= 1_000_000_000

pub type CubicMetresPerHour = Decimal(2)

// What a gate passes when it's fully open.
pub type Rate = CubicMetresPerHour where 0 < it <= 1_000_000
pub type Hours = Int where 0 <= it <= 24

// A field is identified by its position in `Scheme.fields`.
pub type Source = canal | field(Size)
pub type Outlet = ditch | field(Size)

pub data Field {
  name: Text,
  area: Area,
  bund: Depth,
  start: Depth,
  seepage: Depth,  // each day
  planted: time.Date,
  has_canal_gate: Bool,
  outlets: List<Outlet>,
  canal_rate: Rate? = none,
  outlet_rates: Map<Outlet, Rate> = Map(),  // for those that have one
  empty_on: time.Date? = none,
}

pub data Stage { name: Text, days: Size, low: Depth, high: Depth } where low <= high

pub data Day {
  date: time.Date,
  rain: Depth,
  evaporation: Depth,
  supply: Supply,
  gate_hours: Hours = 24,
  ditch_limit: Supply? = none,  // the most that the ditch takes, counting spills
}

// The fields are in downhill order, so an outlet always leads to a later field.
pub data Scheme { fields: List<Field>, stages: List<Stage>, days: List<Day> }

// The volume that covers this field to the given depth.
pub fn Field.volume(self, depth: Depth) -> Volume { Volume.units(@area * depth.units) }

pub fn Field.capacity(self) -> Volume { @volume(@bund) }

// Where water that overtops the bund goes. The ditch stands for anywhere outside the scheme.
pub fn Field.spillway(self) -> Outlet { @outlets.first() else :ditch }

pub fn gate_rate(fields: [Field], from: Source, to: Outlet) -> Rate? {
  match (from, to) {
    (:field(at), _) => fields[at].outlet_rates.get(to)
    (:canal, :field(at)) => fields[at].canal_rate
    (:canal, :ditch) => none
  }
}

pub fn has_rates(fields: [Field]) -> Bool {
  fields.any(field => field.canal_rate is not none or not field.outlet_rates.is_empty())
}

// Whether any gate or the ditch is limited on any day. Fewer hours alone limit no gate.
pub fn Scheme.has_limits(self) -> Bool {
  has_rates(@fields) or @days.any(day => day.gate_hours == 0 or day.ditch_limit is not none)
}

// The most that a gate of this rate passes that day, or none if it passes any amount.
pub fn Day.gate_limit(self, rate: Rate?) -> Volume? {
  if @gate_hours == 0 { return 0 }
  rate.map(hourly => Volume.units(hourly.units * 1000 * @gate_hours))
}

pub fn spill_downhill(fields: [Field]) -> Bool {
  claim result == every at, field in fields {
    if field.spillway() is :field(below) { at < below < fields.size }
  }

  for at, field in fields {
    if field.spillway() is :field(below) and not (at < below < fields.size) { return false }
  }

  true
}

spec fn days_in(stages: [Stage]) -> Int { stages.sum(stage => stage.days) }

// The position in `stages` of the field's stage, or none before planting and after the last stage.
pub fn Field.stage_on(self, date: time.Date, stages: [Stage]) -> Size? {
  spec days_old = time.days_between(@planted, date)
  claim (result is none) == not (0 <= days_old < days_in(stages))
  claim if result is some(at) {
    at < stages.size and days_in(stages[..at]) <= days_old < days_in(stages[..at + 1])
  }

  var age = time.days_between(@planted, date)
  if age < 0 { return none }
  for at, stage in stages {
    if age < stage.days { return at }
    age -= stage.days
  }

  none
}

// The least and the most water that a field should hold at the end of a day.
pub data Target { low: Volume, high: Volume }

// A field with no crop may hold anything that fits under its bund.
pub fn Field.stage_target_on(self, date: time.Date, stages: [Stage]) -> Target {
  claim match @stage_on(date, stages) {
    some(at) => result.low.units == @area * stages[at].low.units
      and result.high.units == @area * stages[at].high.units
    none => result.low == 0 and result.high.units == @area * @bund.units
  }

  at = @stage_on(date, stages) else return Target { low: 0, high: @capacity() }
  Target { low: @volume(stages[at].low), high: @volume(stages[at].high) }
}

pub fn Field.is_emptied_on(self, date: time.Date) -> Bool { @empty_on == date }

// An emptying takes the place of the stage's range, for that day alone.
pub fn Field.target_on(self, date: time.Date, stages: [Stage]) -> Target {
  claim if @empty_on == date { result.low == 0 and result.high == 0 }
  claim if @empty_on != date {
    result == Field { ..self, empty_on: none }.stage_target_on(date, stages)
  }

  if @is_emptied_on(date) { Target { low: 0, high: 0 } } else { @stage_target_on(date, stages) }
}
