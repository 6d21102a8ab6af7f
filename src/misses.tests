import ./planner
import ./samples { june, paddy, scheme_of, weather }
import ./scheme { Depth }

fn missed(scheme: Scheme) -> List<Text> {
  plan = ledger.carry_out(scheme, planner.schedule(scheme))
  spells(scheme, plan).map(spell => {
    name = scheme.fields[spell.field].name
    worst = spell.worst.text().without_trailing_zeros()
    "{name} {spell.first_day}-{spell.last_day} {spell.problem.name} {worst} {spell.cause.name}"
  })
}

test "the ends of a range are in it, and the least bit further isn't" {
  expect missed(scheme_of([paddy("a", 40), paddy("b", 80)], [weather(0)])) == []
  expect missed(scheme_of([paddy("a", 39.99), paddy("b", 80.01)], [weather(0)]))
    == ["a 0-0 too_shallow 0.01 no_route", "b 0-0 too_deep 0.01 no_outlet"]
}

test "a field with no crop misses nothing, unless it's overtopped" {
  fields =
    [0, 140].map(start => Field { ..paddy("f{start}", Depth.units(start * 100)), planted: june(9) })
  expect missed(scheme_of(fields, [weather(0), weather(1, rain: 15)]))
    == ["f140 1-1 overtopped 5 rain"]
}

test "days in a row are one spell, with its worst amount" {
  days =
    List.filled_by(5, day => weather(day, evaporation: 5, supply: if day == 3 { 20 } else { 0 }))
  expect missed(scheme_of([paddy("a", 40, gate: true)], days))
    == ["a 0-2 too_shallow 15 canal_used_up", "a 4-4 too_shallow 5 canal_used_up"]
}

test "a shortage is blamed on the bunds if the canal isn't at fault" {
  narrow = Field { ..paddy("top", 40, [:field(1)], gate: true), area: 100 }
  expect missed(scheme_of([narrow, paddy("low", 10)], [weather(0, supply: 100)]))
    == ["low 0-0 too_shallow 19 bunds_too_low"]

  low_bund = Field { ..paddy("a", 30, gate: true), bund: 30 }
  expect missed(scheme_of([low_bund], [weather(0)])) == ["a 0-0 too_shallow 10 bunds_too_low"]
}

test "a storm's spills and held water are all named" {
  fields = [paddy("top", 80, [:field(1)]), paddy("low", 60, [:ditch])]
  expect missed(scheme_of(fields, [weather(0, rain: 85), weather(1)])) == [
    "top 0-0 too_deep 70 no_room_below",
    "top 0-0 overtopped 15 rain",
    "low 0-0 overtopped 10 spill",
  ]
}
