// No more water is taken than the crops need, and none runs through to the ditch (rule 12 in
// NOTES.md).
import random
import ../drawn { emptied_seasons, terraced_seasons }
import ../ledger { Turn }
import ../planner
import ../plans { outcome }
import ../samples { growing, june, paddy, rained_on, scheme_of, weather }
import ../scheme { Field, Source }

test "a field in its range is left alone" {
  scheme = scheme_of([paddy("a", 50, [:ditch], gate: true)], [weather(0, supply: 100)])
  expect planner.schedule(scheme) == [[]]
}

test "a field with no crop gets no canal water" {
  fields = [Field { ..paddy("a", 0, gate: true), planted: june(9) }]
  expect planner.schedule(scheme_of(fields, [weather(0, evaporation: 5, supply: 100)])) == [[]]
}

test "surplus from above is used before the canal" {
  fields = [paddy("top", 130, [:ditch, :field(1)]), paddy("low", 10, gate: true)]
  expect planner.schedule(scheme_of(fields, [weather(0, supply: 100)]))
    == [[Turn { from: :field(0), to: :field(1), volume: 50 }]]
}

test "a turn fills a field to the middle of its range, so that it isn't needed every day" {
  days = List.filled_by(5, day => weather(day, evaporation: 8, supply: 100))
  expect outcome(scheme_of([paddy("a", 45, gate: true)], days)) == [[60], [52], [44], [60], [52]]
}

test "a turn is cut back if rain is coming" {
  days = [weather(0, supply: 100), weather(1, rain: 35)]
  expect planner.schedule(scheme_of([paddy("a", 30, [:ditch], gate: true)], days))
    == [[Turn { from: :canal, to: :field(0), volume: 15 }], []]
}

test "a field isn't given canal water that the next turn drains" {
  fields = [
    growing("a", 70, [:field(1)]),
    Field { ..growing("b", 30, [:ditch]), seepage: 6, planted: june(3) },
    Field { ..growing("c", 0, [:ditch]), has_canal_gate: true },
  ]

  var scheme = rained_on(fields, 20, 28, [0, 0, 0, 0])
  scheme.days[2].supply = 420
  expect planner.schedule(scheme) == [
    [Turn { from: :field(0), to: :field(1), volume: 34 }],
    [],
    [Turn { from: :canal, to: :field(2), volume: 36 }],
    [],
  ]
}

// Whether a chain of these turns leads from the source to the ditch.
fn reaches_the_ditch(turns: [Turn], from: Source) -> Bool {
  turns.filter(turn => turn.from == from).any(turn => match turn.to {
    :ditch => true
    :field(at) => reaches_the_ditch(turns, :field(at))
  })
}

test "no day's turns carry water from the canal through to the ditch" (seed: u64) {
  set_time_limit(120s)
  var rng = random.new(seed), schemes = emptied_seasons(seed)
  for _ in 0..20 { schemes += terraced_seasons(edit rng, 10, 12) }
  for scheme in schemes {
    for turns in planner.schedule(scheme) { expect not reaches_the_ditch(turns, :canal) }
  }
}
