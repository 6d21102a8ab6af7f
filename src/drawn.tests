// Random schemes for the tests to plan.
import random
import ./samples { june, paddy, weather }
import ./scheme { Day, Depth, Field, Outlet, Rate, Scheme, Stage, Supply, Volume }

pub fn depth_below(edit rng: random.Rng, millimetres: Int) -> Depth {
  Depth.units(rng.below(millimetres * 100))
}

fn random_field(edit rng: random.Rng, at: Int, field_count: Int) -> Field {
  var outlets = List<Outlet>()
  for _ in 0..rng.below(3) {
    below = at + 1 + rng.below(field_count - at)
    outlets.push_unique(if below == field_count { :ditch } else { :field(below) })
  }

  Field {
    ..paddy("f{at}", depth_below(edit rng, 100), outlets, gate: rng.below(2) == 0),
    area: 1 + rng.below(2000),
    bund: 100 + depth_below(edit rng, 60),
    seepage: depth_below(edit rng, 8),
    planted: june(rng.below(6) - 4),
  }
}

pub fn random_day(edit rng: random.Rng, day: Int) -> Day {
  rain: Depth = if rng.below(3) == 0 { depth_below(edit rng, 130) } else { 0 }
  supply = Volume(if rng.below(3) == 0 { 0 } else { rng.below(120) })
  weather(day, rain, depth_below(edit rng, 12), supply)
}

fn random_stage(edit rng: random.Rng) -> Stage {
  low: Depth = if rng.below(4) == 0 { 0 } else { depth_below(edit rng, 110) }
  width: Depth = if rng.below(5) == 0 { 0 } else { depth_below(edit rng, 60) }
  Stage { name: "stage", days: 1 + rng.below(4), low, high: low + width }
}

pub fn random_scheme(edit rng: random.Rng, max_fields: Int, max_days: Int) -> Scheme {
  field_count = 1 + rng.below(max_fields)
  day_count = 1 + rng.below(max_days)
  fields = List.filled_by(field_count, at => random_field(edit rng, at, field_count))
  stages = List.filled_by(4, _ => random_stage(edit rng))
  Scheme { fields, stages, days: List.filled_by(day_count, day => random_day(edit rng, day)) }
}

// The fields are planted on different days, most of them dry, and the canal is often closed.
pub fn rota_scheme(edit rng: random.Rng, max_fields: Int, max_days: Int) -> Scheme {
  var scheme = random_scheme(edit rng, max_fields, max_days)
  for edit field in scheme.fields {
    field.planted = june(rng.below(max_days + 3) - 3)
    if rng.below(4) > 0 { field.start = 0 }
  }

  for edit day in scheme.days {
    day.supply = Volume(if rng.below(3) == 0 { rng.below(600) } else { 0 })
    if rng.below(4) > 0 { day.rain = 0 }
  }

  scheme
}

pub const quick_crop: List<Stage> = [
  Stage { name: "seedling", days: 14, low: 20, high: 40 },
  Stage { name: "tillering", days: 10, low: 30, high: 70 },
]

// Terraces of very different sizes that the canal reaches on some days, with no rain. So many of
// the fields are dry until they're planted. The others have crops, of which some are soon
// harvested.
pub fn dry_season(edit rng: random.Rng, max_fields: Int, max_days: Int, plantings: Int) -> Scheme {
  var scheme = random_scheme(edit rng, max_fields, max_days)
  scheme.stages = quick_crop

  for at, edit field in scheme.fields {
    field.area = 500 + rng.below(4500)
    field.bund = 50 + depth_below(edit rng, 100)
    field.start = 20 + depth_below(edit rng, 20)
    field.planted = june(-rng.below(24))
    if at == 0 { field.has_canal_gate = true }
  }

  for at in 1..scheme.fields.size {
    if scheme.fields[at].has_canal_gate { continue }
    scheme.fields[rng.below(at)].outlets.push_unique(:field(at))
  }

  for _ in 0..plantings {
    edit field = scheme.fields[rng.below(scheme.fields.size)]
    field.start = 0
    field.planted = june(rng.below(scheme.days.size))
  }

  for today, edit day in scheme.days {
    is_open = today == 0 or rng.below(2) == 0
    day.rain = 0
    day.supply = Volume(if is_open { rng.below(100 * scheme.fields.size) } else { 0 })
  }

  scheme
}

// A dry season in which every field has a crop from the first day to the last.
pub fn growing_season(edit rng: random.Rng, max_fields: Int, max_days: Int) -> Scheme {
  var scheme = dry_season(edit rng, max_fields, max_days, plantings: 0)
  crop_days = scheme.stages.sum(stage => stage.days)
  for edit field in scheme.fields { field.planted = june(-rng.below(crop_days - max_days)) }
  scheme
}

// A dry season in which so many fields are planted within a few days of each other.
pub fn close_plantings(
  edit rng: random.Rng,
  max_fields: Int,
  max_days: Int,
  plantings: Int,
) -> Scheme {
  var scheme = dry_season(edit rng, max_fields, max_days, plantings: 0)
  var order = List.filled_by(scheme.fields.size, at => Size(at))
  rng.shuffle(edit order)
  first = rng.below(scheme.days.size)
  for at in order.first_items(plantings) {
    scheme.fields[at].start = 0
    scheme.fields[at].planted = june(first + rng.below(4))
  }

  for edit day in scheme.days { day.supply *= 2 }
  scheme
}

// A run of terraces with no way out. They're nearly dry until a storm on the third day, and a
// smaller one comes on the last.
pub fn two_storms(edit rng: random.Rng, field_count: Int) -> Scheme {
  fields = List.filled_by(field_count, at => {
    is_last = at == field_count - 1
    Field {
      ..paddy("f{at}", depth_below(edit rng, if is_last { 5 } else { 30 })),
      bund: 120 + depth_below(edit rng, 30),
      seepage: depth_below(edit rng, if is_last { 10 } else { 3 }),
      planted: june(if is_last { 3 + rng.below(5) } else { rng.below(4) }),
      outlets: if is_last { [] } else { [:field(at + 1)] },
    }
  })

  var days = List.filled_by(6 + rng.below(4), day => weather(day))
  days[2].rain = 80 + depth_below(edit rng, 20)
  days[days.size - 1].rain = depth_below(edit rng, 40)
  Scheme { fields, stages: List.filled_by(4, _ => random_stage(edit rng)), days }
}

// Fields in round numbers that all have an outlet, though the last may not. Most have a crop. The
// weather is dry but for a few showers and storms, and there's a storm on the last day.
pub fn terraces(edit rng: random.Rng, max_fields: Int, max_days: Int) -> Scheme {
  field_count = 2 + rng.below(max_fields - 1)
  day_count = 2 + rng.below(max_days - 1)
  gates = rng.below(3)
  fields = List.filled_by(field_count, at => {
    var outlets = List<Outlet>()
    for _ in 0..1 + rng.below(4) / 3 {
      below = at + 1 + rng.below(min(field_count - at, 3))
      if below < field_count { outlets.push_unique(:field(below)) }
    }

    if rng.below(if outlets.is_empty() { 2 } else { 6 }) == 0 { outlets.push(:ditch) }
    Field {
      ..paddy("f{at}", Depth(10 * rng.below(8)), outlets, gate: rng.below(4) < gates),
      area: 1000 << rng.below(3),
      bund: Depth(90 + 10 * rng.below(8)),
      seepage: Depth(1 + rng.below(5)),
      planted: june([-2, -2, -2, -100, rng.below(day_count + 2)][rng.below(5)]),
    }
  })

  var days = List.filled_by(day_count, day => {
    rain = if day == day_count - 1 or rng.below(8) == 0 {
      50 + 10 * rng.below(6)
    } else {
      10 * max(rng.below(8) - 5, 0)
    }

    weather(day, Depth(rain), 5, Volume(rng.below(2) * 60 * rng.below(8)))
  })

  low = Depth(20 + 10 * rng.below(3))
  high = low + Depth(10 * rng.below(5))
  Scheme { fields, stages: [Stage { name: "growing", days: 30, low, high }], days }
}

// The same as it is, with emptyings, and with limits too.
pub fn terraced_seasons(edit rng: random.Rng, max_fields: Int, max_days: Int) -> List<Scheme> {
  scheme = terraces(edit rng, max_fields, max_days)
  emptied = with_emptyings(edit rng, scheme)
  [scheme, copy emptied, with_limits(edit rng, emptied)]
}

fn rounded(depth: Depth) -> Depth { Depth.units(depth.units / 500 * 500) }

// The same in round numbers, so that fields tie, lose nothing, or end exactly full or exactly dry.
// Some bunds are lower than the rain, or than the crop wants.
pub fn with_ties(take scheme: Scheme) -> Scheme {
  for at, edit field in scheme.fields {
    field.area = 1000 * (1 + field.area % 2)
    field.bund = rounded(if at % 4 == 3 { field.start } else { field.bund })
    field.start = rounded(field.start)
    field.seepage = rounded(field.seepage)
  }

  scheme.stages = scheme.stages.map(stage => Stage {
    ..stage,
    low: rounded(stage.low),
    high: rounded(stage.high),
  })

  for edit day in scheme.days {
    day.rain = rounded(day.rain)
    day.evaporation = rounded(day.evaporation)
    day.supply = Volume.units(day.supply.units / 500_000 * 500_000)
  }

  scheme
}

// With a day of 0, 10 or 20 hours, a round rate passes a multiple of 5 m3, as `with_ties` moves.
fn random_rate(edit rng: random.Rng, is_round: Bool) -> Rate {
  Rate.units(if is_round { 50 * (1 + rng.below(6)) } else { 1 + rng.below(400) })
}

// The same with small gates, short days and a slow ditch. It has from none to all of each kind.
pub fn with_limits(edit rng: random.Rng, take scheme: Scheme) -> Scheme {
  is_round = rng.below(2) == 0
  (rates, short_days, slow_days) = (rng.below(4), rng.below(3), rng.below(4))
  for edit field in scheme.fields {
    if field.has_canal_gate and rng.below(3) < rates {
      field.canal_rate = random_rate(edit rng, is_round)
    }

    for outlet in field.outlets {
      if rng.below(3) < rates { field.outlet_rates[outlet] = random_rate(edit rng, is_round) }
    }
  }

  for edit day in scheme.days {
    if is_round { day.gate_hours = 20 }
    if rng.below(3) < short_days {
      day.gate_hours = if is_round { 10 * rng.below(2) } else { rng.below(13) }
    }

    if rng.below(3) < slow_days {
      day.ditch_limit = if is_round {
        Supply(5 * rng.below(12))
      } else {
        Supply.units(rng.below(9_000_000))
      }
    }
  }

  scheme
}

fn dry_from(take scheme: Scheme, first: Size) -> Scheme {
  for edit day in scheme.days[first..] { day.rain = 0 }
  scheme
}

// Some schemes of each kind. Small ones meet ties and edge cases more often than large ones.
pub fn seasons(seed: u64) -> List<Scheme> {
  var rng = random.new(seed), schemes = List<Scheme>()
  for (fields, days) in [(4, 4), (4, 8), (8, 6), (12, 14), (24, 20)] {
    for scheme in [random_scheme(edit rng, fields, days), rota_scheme(edit rng, fields, days)] {
      schemes += [copy scheme, with_ties(scheme), dry_from(scheme, rng.below(scheme.days.size))]
    }
  }

  for (fields, days) in [(4, 5), (8, 10), (12, 14)] {
    scheme = dry_season(edit rng, fields, days, plantings: fields / 2)
    schemes += [copy scheme, with_ties(scheme)]
  }

  schemes
}

pub fn limited_seasons(seed: u64) -> List<Scheme> {
  var rng = random.new(~seed)
  seasons(seed).map(scheme => with_limits(edit rng, scheme))
}

// The same with from a third to all of its fields emptied, in some schemes all on one day.
pub fn with_emptyings(edit rng: random.Rng, take scheme: Scheme) -> Scheme {
  (share, is_one_day) = (1 + rng.below(3), rng.below(4) == 0)
  var day = rng.below(scheme.days.size)
  for edit field in scheme.fields {
    if not is_one_day { day = rng.below(scheme.days.size) }
    if rng.below(3) < share { field.empty_on = june(day) }
  }

  scheme
}

// Half of them have limits.
pub fn emptied_seasons(seed: u64) -> List<Scheme> {
  var rng = random.new(~seed)
  seasons(seed).map(scheme => {
    emptied = with_emptyings(edit rng, scheme)
    if rng.below(2) == 0 { emptied } else { with_limits(edit rng, emptied) }
  })
}
