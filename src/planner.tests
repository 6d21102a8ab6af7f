import ./plans { meets_every_target, outcome, spills, spills_by_field, turn_volumes }
import ./samples {
  drained_at, emptied_on, fed_at, growing, june, lower, paddy, planting, rained_on, scheme_of,
  seedlings, upper, weather, with_hours, with_ranges,
}
import ./scheme { Area, Stage, Supply }

// The depths of a dry field that's planted on the last day, and loses 5 mm a day once it's wet.
fn depths_before_planting(supplies: [Supply]) -> List<Volume> {
  field = Field { ..paddy("a", 0, gate: true), planted: june(supplies.size - 1) }
  days = List.filled_by(supplies.size, day => weather(day, evaporation: 5, supply: supplies[day]))
  outcome(scheme_of([field], days)).map(day => day[0])
}

test "a dry field is flooded before planting only as early as it has to be" {
  expect depths_before_planting([99, 99, 99, 45]) == [0, 0, 0, 40]
  expect depths_before_planting([99, 99, 99, 0]) == [0, 0, 45, 40]
  expect depths_before_planting([99, 99, 0, 0]) == [0, 50, 45, 40]
  expect depths_before_planting([20, 20, 20, 20]) == [0, 10, 25, 40]
}

test "a dry field isn't given water that would be gone by planting" {
  field = Field { ..paddy("a", 0, gate: true), planted: june(2) }
  days = [0, 1, 2].map(day => weather(day, evaporation: 5, supply: if day == 0 { 10 } else { 0 }))
  expect schedule(scheme_of([field], days)) == [[], [], []]
}

test "water that's stored for a planting serves the crop below, and enough is taken for both" {
  scheme = seedlings([upper(), lower()], [500, 0, 0, 0])
  expect turn_volumes(scheme) == [[156, 8], [8], [8], [8]]
  expect outcome(scheme) == [[132, 30], [108, 30], [84, 30], [60, 30]]
}

test "stored water reaches a crop through a dry field" {
  middle = Field { ..paddy("middle", 0, [:field(2)]), area: 500, planted: june(19) }
  scheme = seedlings([upper(), middle, lower()], [156, 0, 0, 0])
  expect turn_volumes(scheme) == [[156, 8, 8], [8, 8], [8, 8], [8, 8]]
  expect outcome(scheme) == [[132, 0, 30], [108, 0, 30], [84, 0, 30], [60, 0, 30]]
}

test "if the canal hasn't enough for both, the earlier days come before the planting" {
  scheme = seedlings([upper(), lower(planted: -11)], [120, 0, 0, 0])
  expect turn_volumes(scheme) == [[120, 8], [8], [8], []]
  expect outcome(scheme) == [[96, 30], [72, 30], [48, 30], [32, 22]]
}

test "if the bund can't hold enough for both, the earlier days come before the planting" {
  fields = [Field { ..upper(), bund: 65 }, Field { ..lower(planted: -11), has_canal_gate: true }]
  scheme = seedlings(fields, [500, 0, 0, 0])
  expect turn_volumes(scheme) == [[130, 8], [8], [8], []]
  expect outcome(scheme) == [[114, 30], [90, 30], [66, 30], [50, 22]]
}

test "stored water serves two crops, and less is taken if rain is coming" {
  fields = [upper([:field(1), :field(2)]), lower(), Field { ..lower(), area: 500 }]
  var scheme = seedlings(fields, [500, 0, 0, 0])
  scheme.days[2].rain = 8
  expect turn_volumes(scheme) == [[144, 8, 4], [8, 4], [], [8, 4]]
  expect outcome(scheme) == [[116, 30, 15], [88, 30, 15], [88, 30, 15], [60, 30, 15]]
}

test "stored water isn't passed to a crop that has enough" {
  stages: List<Stage> = [
    Stage { name: "seedling", days: 14, low: 20, high: 40 },
    Stage { name: "tillering", days: 30, low: 30, high: 70 },
  ]

  fields = [upper(), Field { ..lower(planted: -21), start: 70 }]
  scheme = Scheme { ..seedlings(fields, [500, 0, 0, 0]), stages }
  expect turn_volumes(scheme) == [[104], [], [], []]
  expect outcome(scheme) == [[88, 62], [72, 54], [56, 46], [40, 38]]
}

test "two crops share the last of the stored water, even if that leaves none for the planting" {
  fields = [upper([:field(1), :field(2)]), lower(), Field { ..lower(), area: 500 }]
  expect outcome(seedlings(fields, [62, 0, 0, 0]))
    == [[34, 30, 15], [6, 30, 15], [0, 26, 13], [0, 18, 9]]
}

test "a field isn't flooded early if the one above can store the water for both plantings" {
  fields = [upper(), Field { ..lower(planted: 3), start: 0 }]
  expect outcome(seedlings(fields, [162, 0, 0, 0])) == [[146, 0], [130, 0], [114, 0], [60, 30]]
}

test "flooding starts earlier if a later turn of the canal hasn't enough for both" {
  expect outcome(seedlings([upper(), lower()], [500, 0, 110, 0])).map(day => day[1])
    == [30, 30, 30, 30]
}

test "flooding starts earlier if a crop uses up the stored water before the canal returns" {
  fields = [Field { ..upper(), planted: june(4) }, Field { ..lower(), area: 4000 }]
  expect outcome(seedlings(fields, [500, 70, 0, 170, 0])).map(day => day[1])
    == [120, 120, 120, 120, 120]
}

test "flooding starts earlier if refilling a dry crop would leave no room to store enough" {
  fields = [Field { ..upper(), bund: 100, planted: june(7) }, lower()]
  var scheme = seedlings(fields, [500, 0, 0, 500, 0, 0, 0, 0])
  for day in 1..3 { scheme.days[day].evaporation = 20 }
  expect outcome(scheme).map(day => day[1]) == List.filled(8, Volume(30))
  expect outcome(scheme)[7] == [60, 30]
}

test "a shower before planting doesn't stop a field from being flooded ahead of it" {
  var scheme = seedlings([upper([])], [500, 0, 0, 0])
  scheme.days[2].rain = 20
  expect outcome(scheme) == [[68], [52], [76], [60]]
}

test "flooding starts early enough for the planting and the crop that its water passes through" {
  fields = [paddy("top", 20, [:field(1)], gate: true), planting(3300, 2)]
  scheme = with_ranges(fields, [500, 500, 0])
  expect outcome(scheme).all(day => 20 <= day[0] <= 40)
  expect outcome(scheme)[2] == [20, 66]
}

test "flooding starts early enough for the planting and a crop that shares the canal with it" {
  // With 35.5, the two are under a millimetre short in all.
  supplies: List<Supply> = each([500, 40, 8], [500, 8, 35.5])
  fields = [planting(1000, 2, gate: true), paddy("old", 20, gate: true)]
  var scheme = with_ranges(fields, supplies)
  scheme.stages[0].high = 20
  expect outcome(scheme)[2] == [20, 20]
}

// A tillering crop with a canal gate, at its minimum of 30 mm.
fn old_crop(planted: Int = -21) -> Field {
  Field { ..paddy("old", 30, gate: true), area: 5000, planted: june(planted) }
}

test "a top-up gives way to a planting" {
  scheme = with_ranges([old_crop(), planting(1000, 1, gate: true)], [116, 0])
  expect turn_volumes(scheme) == [[80, 36], []]
  expect outcome(scheme) == [[190, 28], [150, 20]]
}

test "a top-up gives up its room under a bund to a planting's water" {
  top = Field { ..paddy("top", 28, [:field(1)], gate: true), bund: 140 }
  var scheme = with_ranges([top, Field { ..planting(3000, 2), bund: 32 }], [28, 120, 0])
  expect turn_volumes(scheme) == [[28, 28], [120, 92], [12]]

  // The top-up and the planting's water both have to pass through the narrow field.
  narrow = Field { ..planting(800, 9, gate: true), bund: 145, outlets: [:field(1), :field(2)] }
  below = Field { ..old_crop(), has_canal_gate: false }
  scheme = with_ranges([narrow, below, planting(1000, 1)], [500, 0])
  expect turn_volumes(scheme) == [[116, 80, 36], []]
}

test "a top-up gives way even if it would have dried up after a harvest, before the planting" {
  fields = [old_crop(planted: -43), planting(1000, 7, gate: true)]
  scheme = with_ranges(fields, [124, 0, 0, 0, 0, 0, 0, 0])
  expect turn_volumes(scheme)[0] == [40, 84]
  expect outcome(scheme)[7] == [0, 20]
}

test "a harvested field's water is moved early to a planting below that loses less" {
  top = Field { ..old_crop(planted: -43), outlets: [:field(1)] }
  expect outcome(with_ranges([top, planting(2500, 5)], [100, 0, 0, 0, 0, 0]))[5] == [0, 50]
}

test "a planting doesn't take what an earlier day's target needs" {
  scheme = with_ranges([old_crop(), planting(1000, 2, gate: true)], [80, 0, 0])
  expect turn_volumes(scheme) == [[80], [], []]
}

test "flooding starts early enough for a crop that's only short the day after the planting" {
  top = Field { ..planting(2000, 1, gate: true), outlets: [:field(1)] }
  below = Field { ..paddy("below", 30), seepage: 3, planted: june(-12) }
  expect meets_every_target(with_ranges([top, below], [380, 80, 0]))
}

// The first field is harvested on the second day, and is dry a week later. The one beside it loses
// a millimetre a day, and is down to its minimum on day 16. The canal only runs on the first day.
fn long_after_a_harvest(supply: Supply, below: List<Field>) -> Scheme {
  beside = Field { ..old_crop(), area: 2000, start: 47, outlets: [:field(2)] }
  fields: List<Field> = [Field { ..old_crop(planted: -43), seepage: 7 }, beside]
  var scheme = with_ranges(fields + below, [supply] + List.filled(16, Supply(0)))
  for edit day in scheme.days { day.evaporation = 1 }
  scheme
}

test "a top-up gives way to a planting even if it dried up over a week before" {
  expect meets_every_target(long_after_a_harvest(61, [planting(1000, 16)]))
}

test "a top-up that would dry up is spare for flooding, if the way is too narrow for one day" {
  narrow = Field { ..planting(100, 30), outlets: [:field(3)] }
  expect meets_every_target(long_after_a_harvest(62, [narrow, planting(1000, 16)]))
}

test "a top-up that would dry up after a harvest gives way to a growing crop" {
  fields = [
    Field { ..old_crop(planted: -43), seepage: 12 },
    Field { ..old_crop(), area: 1000, start: 62 },
  ]
  expect meets_every_target(with_ranges(fields, [116, 0, 0, 0, 0, 0]))
}

test "flooding starts early enough if the crop above needs water from over a week before" {
  top = Field { ..paddy("top", 30, [:field(1)], gate: true), area: 3000, planted: june(-7) }
  var scheme = with_ranges([top, planting(3000, 8)], [500, 0, 50, 100, 0, 0, 0, 0, 0])
  for edit day in scheme.days { day.evaporation = 2 }
  expect meets_every_target(scheme)
}

test "water isn't left to dry up in a field that's weeks from planting, above a crop that needs it" {
  fields = [Field { ..paddy("empty", 10, [:field(1)]), planted: june(30) }, paddy("low", 36)]
  expect meets_every_target(with_ranges(fields, [0, 0, 0]))
}

// The canal feeds a field that's planted on the third day, which feeds one that's planted on the
// second.
fn neighbours(upper_area: Area, lower_area: Area, supplies: [Supply]) -> Scheme {
  top = Field { ..planting(upper_area, 2, gate: true), outlets: [:field(1)] }
  with_ranges([top, planting(lower_area, 1)], supplies)
}

// The same scheme, with seedlings that want exactly 20 mm.
fn exactly(take scheme: Scheme) -> Scheme {
  scheme.stages[0].high = 20
  scheme
}

test "a planting is flooded earlier, to leave room in the field above for that one's own water" {
  expect meets_every_target(neighbours(500, 2000, [150, 250, 0]))
  expect turn_volumes(exactly(neighbours(500, 2000, [31, 250, 0]))) == [[31, 31], [75, 41], [16]]
}

test "a planting isn't flooded ahead if the water only lasts for both in the field above" {
  expect meets_every_target(neighbours(500, 1000, [60, 0, 0]))
  expect turn_volumes(exactly(neighbours(500, 1000, [58, 0, 0]))) == [[58], [28], [8]]
}

test "two plantings are flooded together though another crop is short anyway" {
  var scheme = exactly(neighbours(500, 1000, [58, 0, 0]))
  scheme.fields[1].has_canal_gate = true
  scheme.fields.push(Field { ..paddy("hill", 28), planted: june(-2) })
  expect turn_volumes(scheme) == [[58], [28], [8]]
  expect outcome(scheme) == [[54, 0, 20], [22, 20, 12], [10, 20, 4]]
}

test "a field that needs no flooding for itself stores water for a planting below" {
  expect turn_volumes(exactly(neighbours(1000, 4000, [138, 0, 50]))) == [[138], [112], [50, 32]]
}

test "two plantings are flooded together with a crop between them" {
  var scheme = exactly(neighbours(500, 1000, [74, 0, 0]))
  scheme.fields.insert(1, Field { ..paddy("middle", 28, [:field(2)]), planted: june(-2) })
  expect turn_volumes(scheme) == [[74], [36, 28], [16, 8]]
}

test "a field that's weeks from planting isn't flooded to store water for a crop below" {
  top = Field { ..planting(1000, 24, gate: true), outlets: [:field(1)] }
  scheme = exactly(with_ranges([top, Field { ..paddy("low", 20), planted: june(-11) }], [500, 0]))
  expect turn_volumes(scheme) == [[8, 8], []]
}

test "if there isn't enough for two plantings, the earlier day comes first" {
  expect outcome(exactly(neighbours(500, 1000, [40, 0, 0]))) == [[0, 28], [0, 20], [0, 12]]
  expect outcome(exactly(neighbours(1000, 4000, [138, 0, 0])))[1] == [10, 80]
}

// An empty field above a crop that's short on the second day, unless water is stored for it. The
// crop has been in the ground for so many days by then.
fn empty_above_a_crop(days_to_planting: Int, crop_age: Int) -> Scheme {
  top = Field { ..planting(1000, days_to_planting, gate: true), outlets: [:field(1)] }
  crop = Field { ..paddy("crop", 20), planted: june(1 - crop_age) }
  exactly(with_ranges([top, crop], [500, 0]))
}

test "a field stores water for a planting only in its own last week, and the planting's first" {
  expect turn_volumes(empty_above_a_crop(7, crop_age: 6)) == [[24, 8], [8]]
  expect turn_volumes(empty_above_a_crop(8, crop_age: 6)) == [[8, 8], []]
  expect turn_volumes(empty_above_a_crop(7, crop_age: 7)) == [[8, 8], []]
}

// The planting loses nothing but evaporation, so it has enough without the empty field's help.
test "a field stores water for an older crop only if that shares its water with a planting" {
  (outlets, stored): (List<Outlet>, Volume) = each(([], 0), ([:field(2)], 8))
  top = Field { ..planting(1000, 7, gate: true), outlets: [:field(2)] }
  new = Field { ..paddy("new", 36, outlets, gate: true), bund: 36 }
  crop = Field { ..paddy("crop", 20), seepage: 20, planted: june(-9) }
  expect outcome(with_ranges([top, new, crop], [500, 0]))[0][0] == stored
}

test "two plantings are flooded together among 198 crops that use up the canal" {
  var scheme = exactly(neighbours(500, 1000, [58, 0, 0].map(own => Supply(own + 198 * 8))))
  scheme.fields += List.filled(198, Field { ..paddy("crop", 20, gate: true), planted: june(-8) })
  expect meets_every_target(scheme)
}

test "each of a hundred pairs is flooded together, if they don't compete" {
  var scheme = exactly(neighbours(500, 2000, [15_000, 25_000, 0]))
  pair = copy scheme.fields
  for top in 2..200 by 2 {
    scheme.fields += [Field { ..pair[0], outlets: [:field(top + 1)] }, copy pair[1]]
  }

  expect meets_every_target(scheme)
}

test "a flooding starts earlier through a small gate, but no more than seven days ahead" {
  supplies = List.filled(10, Supply(500))
  enough = seedlings([fed_at(0.75, planting(1000, 9))], supplies)
  expect outcome(enough).map(day => day[0]) == [0, 0, 0, 0, 0, 0, 0, 10, 20, 30]

  too_small = seedlings([fed_at(0.38, planting(1000, 9))], supplies)
  expect outcome(too_small).map(day => day[0])[..3] == [0, 0, 1.12]
  expect outcome(too_small)[9] == [8.96]
}

test "a flooding starts before the days on which no gate opens" {
  scheme = seedlings([planting(1000, 3, gate: true)], [500, 500, 500, 500])
  expect outcome(with_hours(scheme, [24, 24, 0, 0])) == [[0], [46], [38], [30]]
}

// The gate passes just enough for the planting day, and is shut the day after.
test "a flooding through a small gate takes water that the canal had over a week before" {
  top = drained_at(1.03, paddy("top", 60, [:field(1)], gate: true))
  days =
    List.filled_by(12, day => weather(day, evaporation: 1, supply: if day == 0 { 99 } else { 0 }))
  var scheme = scheme_of([top, planting(500, 10)], days)
  scheme.days[10].gate_hours = 20
  scheme.days[11].gate_hours = 0
  expect meets_every_target(scheme)
}

test "an emptying takes the room under a bund before a field that's deeper" {
  fields = [
    paddy("deep", 150, [:field(2)]),
    emptied_on(0, paddy("emptied", 40, [:field(2)])),
    paddy("low", 100, [:ditch]),
  ]
  expect outcome(scheme_of(fields, [weather(0)])) == [[140, 0, 80]]
}

test "an emptying takes the ditch's room before a field that's deeper" {
  fields = [paddy("deep", 150, [:ditch]), emptied_on(0, paddy("emptied", 40, [:ditch]))]
  expect outcome(scheme_of(fields, [Day { ..weather(0), ditch_limit: 50 }])) == [[140, 0]]
}

test "a deep field doesn't use up the range that an emptying needs in the one below" {
  fields = [
    paddy("deep", 150, [:field(2)]),
    emptied_on(0, paddy("emptied", 50, [:field(2)])),
    paddy("low", 10),
  ]
  expect outcome(scheme_of(fields, [weather(0)])) == [[130, 0, 80]]
}

test "an emptying stops at the bund below" {
  fields = [emptied_on(0, paddy("top", 80, [:field(1)])), paddy("low", 80)]
  expect outcome(scheme_of(fields, [weather(0, rain: 10)])) == [[30, 150]]
}

test "the fields at an emptied one's outlets end up equally too deep" {
  top = emptied_on(0, paddy("top", 60, [:field(1), :field(2)]))
  expect outcome(scheme_of([top, paddy("a", 90), paddy("b", 70)], [weather(0)])) == [[0, 110, 110]]
}

test "a field passes on an emptying's water only as far as the next one's maximum" {
  fields = [
    emptied_on(0, paddy("top", 60, [:field(1)])),
    paddy("middle", 80, [:field(2)]),
    paddy("low", 70),
  ]
  expect outcome(scheme_of(fields, [weather(0)])) == [[0, 130, 80]]
}

test "water passes through an emptied field" {
  fields = [emptied_on(0, paddy("top", 10, [:field(1)], gate: true)), paddy("low", 0)]
  expect outcome(scheme_of(fields, [weather(0, supply: 30)])) == [[0, 40]]
}

test "an emptied field keeps what it will lose, if the canal has enough for the crop below" {
  fields = [emptied_on(0, paddy("top", 20, [:field(1)])), paddy("low", 10, gate: true)]
  expect schedule(scheme_of(fields, [weather(0, evaporation: 5, supply: 20)])) == [
    [
      Turn { from: :canal, to: :field(1), volume: 20 },
      Turn { from: :field(0), to: :field(1), volume: 15 },
    ],
  ]
}

test "a field is lowered ahead of its emptying through a small gate, but not below its range" {
  fields = [emptied_on(2, drained_at(1, paddy("a", 80, [:ditch])))]
  expect outcome(scheme_of(fields, [weather(0), weather(1), weather(2)])) == [[64], [40], [16]]
}

test "a field below takes an emptying's water early, but is only too deep from that day" {
  fields = [emptied_on(1, drained_at(2, paddy("top", 80, [:field(1)]))), paddy("low", 60)]
  expect outcome(scheme_of(fields, [weather(0), weather(1)])) == [[60, 80], [12, 128]]
}

test "a field isn't lowered early into a dry one for an emptying" {
  low = Field { ..paddy("low", 0), seepage: 5, planted: june(30) }
  fields = [emptied_on(1, drained_at(2, paddy("top", 80, [:field(1)]))), low]
  expect outcome(scheme_of(fields, [weather(0), weather(1)])) == [[80, 0], [32, 43]]
}

test "two emptyings share the room that there is" {
  fields = [
    emptied_on(0, paddy("a", 60, [:field(2)])),
    emptied_on(0, paddy("b", 40, [:field(2)])),
    paddy("low", 80),
  ]
  expect outcome(scheme_of(fields, [weather(0)])) == [[15, 15, 150]]
}

test "one emptied field drains through another, but isn't emptied at its cost" {
  (outlets, ends): (List<Outlet>, List<Volume>) = each(([:ditch], [0, 0]), ([], [60, 40]))
  fields = [emptied_on(0, paddy("top", 60, [:field(1)])), emptied_on(0, paddy("low", 40, outlets))]
  expect outcome(scheme_of(fields, [weather(0)])) == [ends]
}

// A dry field that's planted on the last of five days, and loses 5 mm on each.
fn planting_emptied_on(day: Int, supplies: [Supply]) -> Scheme {
  field = Field { ..emptied_on(day, paddy("a", 0, [:ditch], gate: true)), planted: june(4) }
  scheme_of([field], List.filled_by(5, at => weather(at, evaporation: 5, supply: supplies[at])))
}

test "a field is flooded for its planting only after it's been emptied" {
  expect outcome(planting_emptied_on(1, [99, 99, 99, 0, 0])) == [[0], [0], [50], [45], [40]]
}

test "a field isn't flooded if that water would only be let out again" {
  expect schedule(planting_emptied_on(2, [99, 99, 99, 0, 0])).all(turns => turns.is_empty())
}

test "what would dry up on an emptying day goes to a crop that's short later" {
  top = Field { ..emptied_on(0, paddy("top", 5, [:field(1)])), planted: june(each(-200, 5)) }
  days = [0, 1].map(day => weather(day, evaporation: 5))
  expect outcome(scheme_of([top, paddy("low", 45)], days)) == [[0, 45], [0, 40]]
}

test "an emptied crop shares the next day's water like any other, and isn't a planting" {
  harvested = Field { ..paddy("top", 10, [:field(1)]), seepage: 10, planted: june(-200) }
  fields = [
    harvested,
    paddy("middle", 40, [:field(2), :field(3)]),
    emptied_on(0, paddy("emptied", 0)),
    Field { ..paddy("leaky", 80), seepage: 40 },
  ]
  expect outcome(scheme_of(fields, [weather(0), weather(1)])) == [[0, 45, 0, 45], [0, 40, 5, 5]]
}

test "an emptying gives way to a bund that later rain would overtop, but no further" {
  fields = [emptied_on(0, paddy("top", 60, [:field(1)])), paddy("low", 60)]
  expect outcome(scheme_of(fields, [weather(0), weather(1, rain: 50)])) == [[20, 100], [70, 150]]
}

test "a storm's water is held in any other field before an emptied one" {
  fields = [
    emptied_on(0, paddy("top", 60, [:field(1)])),
    Field { ..paddy("middle", 80, [:field(2)]), bund: 200 },
    Field { ..paddy("low", 40), bund: 100 },
  ]
  expect outcome(scheme_of(fields, [weather(0), weather(1, rain: 50)]))[0] == [0, 130, 50]
}

test "a field that drains beside an emptied one holds a storm's water back in its place" {
  fields = [
    emptied_on(0, paddy("emptied", 30, [:field(2)])),
    paddy("other", 100, [:field(2)]),
    Field { ..paddy("low", 30), bund: 100 },
  ]
  expect outcome(scheme_of(fields, [weather(0), weather(1, rain: 40)]))[0] == [0, 100, 60]
}

test "a crop takes water that's soon to be let out anyway, rather than an emptied field's losses" {
  fields = [
    Field { ..emptied_on(0, paddy("emptied", 10, [:field(2)])), seepage: 10 },
    emptied_on(1, paddy("next", 80, [:field(2)])),
    Field { ..paddy("low", 30), bund: 40 },
  ]
  expect outcome(scheme_of(fields, [weather(0), weather(1)])) == [[0, 70, 40], [0, 70, 40]]
}

test "a flooded field that's full to its bund stores as much without an emptying as with one" {
  fields = [
    Field { ..growing("a", 0, [:field(1)], bund: 100), planted: june(5), has_canal_gate: true },
    Field { ..growing("b", 0, [:field(2)]), area: 4000, planted: june(3) },
    Field { ..growing("c", 0, [:field(3)], bund: 80), area: 2000, planted: june(2) },
    growing("d", 50, [:field(4)], bund: 100),
    Field { ..growing("e", 0), area: 8000, planted: june(1) },
    Field { ..growing("apart", 0), planted: june(-100) },
  ]

  var scheme = rained_on(fields, 50, 80, [0, 0, 0, 0, 0])
  for edit day in scheme.days[..4] { day.supply = 140 }
  scheme.days[2].evaporation = 3
  usual = outcome(scheme)
  expect usual[3][1] == 38
  scheme.fields[5].empty_on = june(0)
  expect outcome(scheme) == usual
}

test "the later of two emptyings gives way to a bund, though neither field can be refilled" {
  fields = [
    emptied_on(0, growing("a", 50, [:field(2)])),
    emptied_on(1, growing("b", 50, [:field(2)])),
    growing("c", 50),
  ]

  scheme = rained_on(fields, 30, 70, [0, 0, 0, 60])
  expect turn_volumes(scheme) == [[42], [22], [], []]
  expect outcome(scheme) == [[0, 42, 84], [0, 12, 98], [0, 4, 90], [52, 56, 142]]
  expect spills(scheme) == [0, 0, 0, 0]
}

test "one emptying gives way to a bund, along with the deep field beside it" {
  fields = [
    Field { ..emptied_on(0, growing("a", 70, [:field(2)])), area: 4000 },
    Field { ..drained_at(1, growing("b", 70, [:field(2)])), area: 4000 },
    Field { ..growing("c", 40, bund: 120), area: 2000, planted: june(-100) },
  ]

  expect spills(rained_on(fields, 20, 40, [0, 0, 10, 0, 0, 0, 80])).sum() == 0
}

// On the second day, the top field gives the crop some of its losses. It gets them back on the
// third.
test "an emptied field that has its losses back can still hold water for a storm" {
  fields = [
    Field {
      ..emptied_on(1, paddy("top", 20, [:field(1)])),
      area: 4000,
      bund: 140,
      seepage: 5,
      planted: june(3),
    },
    Field { ..emptied_on(0, growing("crop", 40, [:field(2)], bund: 120)), area: 2000, seepage: 1 },
    Field { ..paddy("low", 50), bund: 140, seepage: 2, planted: june(3) },
  ]

  expect spills_by_field(rained_on(fields, 20, 60, [10, 0, 70, 70]))[3] == [0, 80, 143]
}
