import ./plans { plan_for }
import ./samples { drained_at, emptied_on, fed_at, june, paddy, scheme_of, weather }
import ./scheme { Day, Depth, Outlet, Rate, Supply }

fn missed(scheme: Scheme) -> List<Text> {
  plan = plan_for(scheme)
  spells(scheme, plan).map(spell => {
    name = scheme.fields[spell.field].name
    worst = spell.worst.text().without_trailing_zeros()
    "{name} {spell.first_day}-{spell.last_day} {spell.problem.name} {worst} {spell.cause.name}"
  })
}

test "the ends of a range are in it, and the least bit further isn't" {
  expect missed(scheme_of([paddy("a", 40), paddy("b", 80)], [weather(0)])) == []
  expect missed(scheme_of([paddy("a", 39.99), paddy("b", 80.01)], [weather(0)]))
    == ["a 0-0 too_shallow 0.01 no_route", "b 0-0 too_deep 0.01 no_outlet"]
}

test "a field with no crop misses nothing, unless it's overtopped" {
  fields =
    [0, 140].map(start => Field { ..paddy("f{start}", Depth.units(start * 100)), planted: june(9) })
  expect missed(scheme_of(fields, [weather(0), weather(1, rain: 15)]))
    == ["f140 1-1 overtopped 5 rain"]
}

test "days in a row are one spell, with its worst amount" {
  days =
    List.filled_by(5, day => weather(day, evaporation: 5, supply: if day == 3 { 20 } else { 0 }))
  expect missed(scheme_of([paddy("a", 40, gate: true)], days))
    == ["a 0-2 too_shallow 15 canal_used_up", "a 4-4 too_shallow 5 canal_used_up"]
}

test "a shortage is blamed on the bunds if the canal isn't at fault" {
  narrow = Field { ..paddy("top", 40, [:field(1)], gate: true), area: 100 }
  expect missed(scheme_of([narrow, paddy("low", 10)], [weather(0, supply: 100)]))
    == ["low 0-0 too_shallow 19 bunds_too_low"]

  low_bund = Field { ..paddy("a", 30, gate: true), bund: 30 }
  expect missed(scheme_of([low_bund], [weather(0)])) == ["a 0-0 too_shallow 10 bunds_too_low"]
}

test "a storm's spills and held water are all named" {
  fields = [paddy("top", 80, [:field(1)]), paddy("low", 60, [:ditch])]
  expect missed(scheme_of(fields, [weather(0, rain: 85), weather(1)])) == [
    "top 0-0 too_deep 70 no_room_below",
    "top 0-0 overtopped 15 rain",
    "low 0-0 overtopped 10 spill",
  ]
}

test "a small gate is blamed for a shortage only if there's water behind it" {
  (supply, cause): (Supply, Str) = each((13, "gates_used_up"), (12, "canal_used_up"))
  expect missed(scheme_of([fed_at(0.5, paddy("a", 10))], [weather(0, supply: supply)]))
    == ["a 0-0 too_shallow 18 {cause}"]
}

test "a way may start at a field above its minimum, and be blocked anywhere along it" {
  (start, cause): (Depth, Str) = each((53, "gates_used_up"), (52, "no_route"))
  top = drained_at(0.5, paddy("top", start, [:field(1)]))
  fields = [top, paddy("middle", 40, [:field(2)]), paddy("low", 10)]
  expect missed(scheme_of(fields, [weather(0)])) == ["low 0-0 too_shallow 18 {cause}"]
}

test "there's no way through a field that's full to its bund, even if no gate opens" {
  (bund, cause): (Depth, Str) = each((41, "gates_used_up"), (40, "bunds_too_low"))
  fields = [Field { ..paddy("top", 40, [:field(1)], gate: true), bund }, paddy("low", 10)]
  expect missed(scheme_of(fields, [Day { ..weather(0, supply: 99), gate_hours: 0 }]))
    == ["low 0-0 too_shallow 30 {cause}"]
}

test "the ditch is blamed only if it alone blocks a way" {
  (rate, cause): (Rate, Str) = each((0.51, "ditch_full"), (0.5, "gates_used_up"))
  fields = [drained_at(rate, paddy("top", 120, [:field(1)])), paddy("low", 80, [:ditch])]
  expect missed(scheme_of(fields, [Day { ..weather(0), ditch_limit: 12 }]))
    == ["top 0-0 too_deep 28 {cause}"]
}

test "the ditch is blamed though a used-up gate blocks another way" {
  top = paddy("top", 120, [:field(1), :ditch])
  fields = [
    Field { ..top, outlet_rates: Map.of_pairs([(Outlet.field(1), Rate(0.5))]) },
    paddy("low", 40),
  ]
  expect missed(scheme_of(fields, [Day { ..weather(0), ditch_limit: 8 }]))
    == ["top 0-0 too_deep 20 ditch_full"]
}

test "a small gate is blamed for a deep field only if there's room behind it" {
  (start, cause): (Depth, Str) = each((67, "gates_used_up"), (68, "no_room_below"))
  fields = [drained_at(0.5, paddy("top", 100, [:field(1)])), paddy("low", start)]
  expect missed(scheme_of(fields, [weather(0)])) == ["top 0-0 too_deep 8 {cause}"]
}

test "no limit is blamed while a way is open, and water is held back for a storm" {
  fields = [paddy("top", 110, [:ditch, :field(1)]), Field { ..paddy("low", 40), bund: 100 }]
  days = [Day { ..weather(0), ditch_limit: 0 }, weather(1, rain: 40)]
  expect missed(scheme_of(fields, days)).first() == "top 0-0 too_deep 10 no_room_below"
}

test "an emptying's cost is named: the deep field below, and a refill that falls short" {
  fields = [emptied_on(0, paddy("top", 50, [:field(1)], gate: true)), paddy("low", 80)]
  expect missed(scheme_of(fields, [weather(0), weather(1, supply: 25)]))
    == ["top 1-1 too_shallow 15 canal_used_up", "low 0-1 too_deep 50 no_outlet"]
}

test "an emptying that can't be done is named" {
  expect missed(scheme_of([emptied_on(0, paddy("a", 50))], [weather(0)]))
    == ["a 0-0 too_deep 50 no_outlet"]
  expect missed(
    scheme_of([emptied_on(0, paddy("a", 50, [:ditch]))], [Day { ..weather(0), ditch_limit: 8 }])
  ) == ["a 0-0 too_deep 42 ditch_full"]
}

test "a small gate is blamed for an emptying if the field behind it has room under its bund" {
  (bund, cause): (Depth, Str) = each((93, "gates_used_up"), (92, "no_room_below"))
  top = emptied_on(0, drained_at(0.5, paddy("top", 50, [:field(1)])))
  expect missed(scheme_of([top, Field { ..paddy("low", 80), bund }], [weather(0)]))
    == ["top 0-0 too_deep 38 {cause}", "low 0-0 too_deep 12 no_outlet"]
}

test "a deep field's way through an emptied one still has to end below a maximum" {
  middle = emptied_on(0, drained_at(0.5, paddy("middle", 12, [:field(2)])))
  fields = [paddy("top", 100, [:field(1)]), middle, paddy("low", 80)]
  expect missed(scheme_of(fields, [weather(0)]))
    == ["top 0-0 too_deep 20 no_room_below", "low 0-0 too_deep 12 no_outlet"]
}
