// A dry field is flooded ahead of its planting, and that water serves the crops below.
// models.tests tries this on drawn schemes.
import ../planner
import ../plans { meets_every_target, outcome, turn_volumes }
import ../samples {
  drained_at, fed_at, growing, june, lower, paddy, planting, rained_on, scheme_of, seedlings, upper,
  weather, with_hours, with_ranges,
}
import ../scheme { Field, Scheme, Stage, Supply, Volume }

// The depths of a dry field that's planted on the last day, and loses 5 mm a day once it's wet.
fn depths_before_planting(supplies: [Supply]) -> List<Volume> {
  field = Field { ..paddy("a", 0, gate: true), planted: june(supplies.size - 1) }
  days = List.filled_by(supplies.size, day => weather(day, evaporation: 5, supply: supplies[day]))
  outcome(scheme_of([field], days)).map(day => day[0])
}

test "a dry field is flooded before planting only as early as it has to be" {
  expect depths_before_planting([99, 99, 99, 45]) == [0, 0, 0, 40]
  expect depths_before_planting([99, 99, 99, 0]) == [0, 0, 45, 40]
  expect depths_before_planting([99, 99, 0, 0]) == [0, 50, 45, 40]
  expect depths_before_planting([20, 20, 20, 20]) == [0, 10, 25, 40]
}

test "a dry field isn't given water that would be gone by planting" {
  field = Field { ..paddy("a", 0, gate: true), planted: june(2) }
  days = [0, 1, 2].map(day => weather(day, evaporation: 5, supply: if day == 0 { 10 } else { 0 }))
  expect planner.schedule(scheme_of([field], days)) == [[], [], []]
}

test "a shower before planting doesn't stop a field from being flooded ahead of it" {
  var scheme = seedlings([upper([])], [500, 0, 0, 0])
  scheme.days[2].rain = 20
  expect outcome(scheme) == [[68], [52], [76], [60]]
}

test "a flooding starts earlier through a small gate, but no more than seven days ahead" {
  supplies = List.filled(10, Supply(500))
  enough = seedlings([fed_at(0.75, planting(1000, 9))], supplies)
  expect outcome(enough).map(day => day[0]) == [0, 0, 0, 0, 0, 0, 0, 10, 20, 30]

  too_small = seedlings([fed_at(0.38, planting(1000, 9))], supplies)
  expect outcome(too_small).map(day => day[0])[..3] == [0, 0, 1.12]
  expect outcome(too_small)[9] == [8.96]
}

test "a flooding starts before the days on which no gate opens" {
  scheme = seedlings([planting(1000, 3, gate: true)], [500, 500, 500, 500])
  expect outcome(with_hours(scheme, [24, 24, 0, 0])) == [[0], [46], [38], [30]]
}

// The gate passes just enough for the planting day, and is shut the day after.
test "a flooding through a small gate takes water that the canal had over a week before" {
  top = drained_at(1.03, paddy("top", 60, [:field(1)], gate: true))
  days =
    List.filled_by(12, day => weather(day, evaporation: 1, supply: if day == 0 { 99 } else { 0 }))
  var scheme = scheme_of([top, planting(500, 10)], days)
  scheme.days[10].gate_hours = 20
  scheme.days[11].gate_hours = 0
  expect meets_every_target(scheme)
}

test "water that's stored for a planting serves the crop below, and enough is taken for both" {
  scheme = seedlings([upper(), lower()], [500, 0, 0, 0])
  expect turn_volumes(scheme) == [[156, 8], [8], [8], [8]]
  expect outcome(scheme) == [[132, 30], [108, 30], [84, 30], [60, 30]]
}

test "stored water reaches a crop through a dry field" {
  middle = Field { ..paddy("middle", 0, [:field(2)]), area: 500, planted: june(19) }
  scheme = seedlings([upper(), middle, lower()], [156, 0, 0, 0])
  expect turn_volumes(scheme) == [[156, 8, 8], [8, 8], [8, 8], [8, 8]]
  expect outcome(scheme) == [[132, 0, 30], [108, 0, 30], [84, 0, 30], [60, 0, 30]]
}

test "if the canal hasn't enough for both, the earlier days come before the planting" {
  scheme = seedlings([upper(), lower(planted: -11)], [120, 0, 0, 0])
  expect turn_volumes(scheme) == [[120, 8], [8], [8], []]
  expect outcome(scheme) == [[96, 30], [72, 30], [48, 30], [32, 22]]
}

test "if the bund can't hold enough for both, the earlier days come before the planting" {
  fields = [Field { ..upper(), bund: 65 }, Field { ..lower(planted: -11), has_canal_gate: true }]
  scheme = seedlings(fields, [500, 0, 0, 0])
  expect turn_volumes(scheme) == [[130, 8], [8], [8], []]
  expect outcome(scheme) == [[114, 30], [90, 30], [66, 30], [50, 22]]
}

test "stored water serves two crops, and less is taken if rain is coming" {
  fields = [upper([:field(1), :field(2)]), lower(), Field { ..lower(), area: 500 }]
  var scheme = seedlings(fields, [500, 0, 0, 0])
  scheme.days[2].rain = 8
  expect turn_volumes(scheme) == [[144, 8, 4], [8, 4], [], [8, 4]]
  expect outcome(scheme) == [[116, 30, 15], [88, 30, 15], [88, 30, 15], [60, 30, 15]]
}

test "stored water isn't passed to a crop that has enough" {
  stages: List<Stage> = [
    Stage { name: "seedling", days: 14, low: 20, high: 40 },
    Stage { name: "tillering", days: 30, low: 30, high: 70 },
  ]

  fields = [upper(), Field { ..lower(planted: -21), start: 70 }]
  scheme = Scheme { ..seedlings(fields, [500, 0, 0, 0]), stages }
  expect turn_volumes(scheme) == [[104], [], [], []]
  expect outcome(scheme) == [[88, 62], [72, 54], [56, 46], [40, 38]]
}

test "two crops share the last of the stored water, even if that leaves none for the planting" {
  fields = [upper([:field(1), :field(2)]), lower(), Field { ..lower(), area: 500 }]
  expect outcome(seedlings(fields, [62, 0, 0, 0]))
    == [[34, 30, 15], [6, 30, 15], [0, 26, 13], [0, 18, 9]]
}

test "a field isn't flooded early if the one above can store the water for both plantings" {
  fields = [upper(), Field { ..lower(planted: 3), start: 0 }]
  expect outcome(seedlings(fields, [162, 0, 0, 0])) == [[146, 0], [130, 0], [114, 0], [60, 30]]
}

test "flooding starts earlier if a later turn of the canal hasn't enough for both" {
  expect outcome(seedlings([upper(), lower()], [500, 0, 110, 0])).map(day => day[1])
    == [30, 30, 30, 30]
}

test "flooding starts earlier if a crop uses up the stored water before the canal returns" {
  fields = [Field { ..upper(), planted: june(4) }, Field { ..lower(), area: 4000 }]
  expect outcome(seedlings(fields, [500, 70, 0, 170, 0])).map(day => day[1])
    == [120, 120, 120, 120, 120]
}

test "flooding starts earlier if refilling a dry crop would leave no room to store enough" {
  fields = [Field { ..upper(), bund: 100, planted: june(7) }, lower()]
  var scheme = seedlings(fields, [500, 0, 0, 500, 0, 0, 0, 0])
  for day in 1..3 { scheme.days[day].evaporation = 20 }
  expect outcome(scheme).map(day => day[1]) == List.filled(8, Volume(30))
  expect outcome(scheme)[7] == [60, 30]
}

test "flooding starts early enough for the planting and the crop that its water passes through" {
  fields = [paddy("top", 20, [:field(1)], gate: true), planting(3300, 2)]
  scheme = with_ranges(fields, [500, 500, 0])
  expect outcome(scheme).all(day => 20 <= day[0] <= 40)
  expect outcome(scheme)[2] == [20, 66]
}

test "flooding starts early enough for the planting and a crop that shares the canal with it" {
  // With 35.5, the two are under a millimetre short in all.
  supplies: List<Supply> = each([500, 40, 8], [500, 8, 35.5])
  fields = [planting(1000, 2, gate: true), paddy("old", 20, gate: true)]
  var scheme = with_ranges(fields, supplies)
  scheme.stages[0].high = 20
  expect outcome(scheme)[2] == [20, 20]
}

test "flooding starts early enough for a crop that's only short the day after the planting" {
  top = Field { ..planting(2000, 1, gate: true), outlets: [:field(1)] }
  below = Field { ..paddy("below", 30), seepage: 3, planted: june(-12) }
  expect meets_every_target(with_ranges([top, below], [380, 80, 0]))
}

test "flooding starts early enough if the crop above needs water from over a week before" {
  top = Field { ..paddy("top", 30, [:field(1)], gate: true), area: 3000, planted: june(-7) }
  var scheme = with_ranges([top, planting(3000, 8)], [500, 0, 50, 100, 0, 0, 0, 0, 0])
  for edit day in scheme.days { day.evaporation = 2 }
  expect meets_every_target(scheme)
}

test "a flooded field that's full to its bund stores as much without an emptying as with one" {
  fields = [
    Field { ..growing("a", 0, [:field(1)], bund: 100), planted: june(5), has_canal_gate: true },
    Field { ..growing("b", 0, [:field(2)]), area: 4000, planted: june(3) },
    Field { ..growing("c", 0, [:field(3)], bund: 80), area: 2000, planted: june(2) },
    growing("d", 50, [:field(4)], bund: 100),
    Field { ..growing("e", 0), area: 8000, planted: june(1) },
    Field { ..growing("apart", 0), planted: june(-100) },
  ]

  var scheme = rained_on(fields, 50, 80, [0, 0, 0, 0, 0])
  for edit day in scheme.days[..4] { day.supply = 140 }
  scheme.days[2].evaporation = 3
  usual = outcome(scheme)
  expect usual[3][1] == 38
  scheme.fields[5].empty_on = june(0)
  expect outcome(scheme) == usual
}
