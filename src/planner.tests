import ./plans { outcome, spills, spills_by_field, turn_volumes }
import ./samples { drained_at, emptied_on, growing, june, paddy, rained_on, scheme_of, weather }
import ./scheme { Supply }

test "an emptying takes the room under a bund before a field that's deeper" {
  fields = [
    paddy("deep", 150, [:field(2)]),
    emptied_on(0, paddy("emptied", 40, [:field(2)])),
    paddy("low", 100, [:ditch]),
  ]
  expect outcome(scheme_of(fields, [weather(0)])) == [[140, 0, 80]]
}

test "an emptying takes the ditch's room before a field that's deeper" {
  fields = [paddy("deep", 150, [:ditch]), emptied_on(0, paddy("emptied", 40, [:ditch]))]
  expect outcome(scheme_of(fields, [Day { ..weather(0), ditch_limit: 50 }])) == [[140, 0]]
}

test "a deep field doesn't use up the range that an emptying needs in the one below" {
  fields = [
    paddy("deep", 150, [:field(2)]),
    emptied_on(0, paddy("emptied", 50, [:field(2)])),
    paddy("low", 10),
  ]
  expect outcome(scheme_of(fields, [weather(0)])) == [[130, 0, 80]]
}

test "an emptying stops at the bund below" {
  fields = [emptied_on(0, paddy("top", 80, [:field(1)])), paddy("low", 80)]
  expect outcome(scheme_of(fields, [weather(0, rain: 10)])) == [[30, 150]]
}

test "the fields at an emptied one's outlets end up equally too deep" {
  top = emptied_on(0, paddy("top", 60, [:field(1), :field(2)]))
  expect outcome(scheme_of([top, paddy("a", 90), paddy("b", 70)], [weather(0)])) == [[0, 110, 110]]
}

test "a field passes on an emptying's water only as far as the next one's maximum" {
  fields = [
    emptied_on(0, paddy("top", 60, [:field(1)])),
    paddy("middle", 80, [:field(2)]),
    paddy("low", 70),
  ]
  expect outcome(scheme_of(fields, [weather(0)])) == [[0, 130, 80]]
}

test "water passes through an emptied field" {
  fields = [emptied_on(0, paddy("top", 10, [:field(1)], gate: true)), paddy("low", 0)]
  expect outcome(scheme_of(fields, [weather(0, supply: 30)])) == [[0, 40]]
}

test "an emptied field keeps what it will lose, if the canal has enough for the crop below" {
  fields = [emptied_on(0, paddy("top", 20, [:field(1)])), paddy("low", 10, gate: true)]
  expect schedule(scheme_of(fields, [weather(0, evaporation: 5, supply: 20)])) == [
    [
      Turn { from: :canal, to: :field(1), volume: 20 },
      Turn { from: :field(0), to: :field(1), volume: 15 },
    ],
  ]
}

test "a field is lowered ahead of its emptying through a small gate, but not below its range" {
  fields = [emptied_on(2, drained_at(1, paddy("a", 80, [:ditch])))]
  expect outcome(scheme_of(fields, [weather(0), weather(1), weather(2)])) == [[64], [40], [16]]
}

test "a field below takes an emptying's water early, but is only too deep from that day" {
  fields = [emptied_on(1, drained_at(2, paddy("top", 80, [:field(1)]))), paddy("low", 60)]
  expect outcome(scheme_of(fields, [weather(0), weather(1)])) == [[60, 80], [12, 128]]
}

test "a field isn't lowered early into a dry one for an emptying" {
  low = Field { ..paddy("low", 0), seepage: 5, planted: june(30) }
  fields = [emptied_on(1, drained_at(2, paddy("top", 80, [:field(1)]))), low]
  expect outcome(scheme_of(fields, [weather(0), weather(1)])) == [[80, 0], [32, 43]]
}

test "two emptyings share the room that there is" {
  fields = [
    emptied_on(0, paddy("a", 60, [:field(2)])),
    emptied_on(0, paddy("b", 40, [:field(2)])),
    paddy("low", 80),
  ]
  expect outcome(scheme_of(fields, [weather(0)])) == [[15, 15, 150]]
}

test "one emptied field drains through another, but isn't emptied at its cost" {
  (outlets, ends): (List<Outlet>, List<Volume>) = each(([:ditch], [0, 0]), ([], [60, 40]))
  fields = [emptied_on(0, paddy("top", 60, [:field(1)])), emptied_on(0, paddy("low", 40, outlets))]
  expect outcome(scheme_of(fields, [weather(0)])) == [ends]
}

// A dry field that's planted on the last of five days, and loses 5 mm on each.
fn planting_emptied_on(day: Int, supplies: [Supply]) -> Scheme {
  field = Field { ..emptied_on(day, paddy("a", 0, [:ditch], gate: true)), planted: june(4) }
  scheme_of([field], List.filled_by(5, at => weather(at, evaporation: 5, supply: supplies[at])))
}

test "a field is flooded for its planting only after it's been emptied" {
  expect outcome(planting_emptied_on(1, [99, 99, 99, 0, 0])) == [[0], [0], [50], [45], [40]]
}

test "a field isn't flooded if that water would only be let out again" {
  expect schedule(planting_emptied_on(2, [99, 99, 99, 0, 0])).all(turns => turns.is_empty())
}

test "an emptied crop shares the next day's water like any other, and isn't a planting" {
  harvested = Field { ..paddy("top", 10, [:field(1)]), seepage: 10, planted: june(-200) }
  fields = [
    harvested,
    paddy("middle", 40, [:field(2), :field(3)]),
    emptied_on(0, paddy("emptied", 0)),
    Field { ..paddy("leaky", 80), seepage: 40 },
  ]
  expect outcome(scheme_of(fields, [weather(0), weather(1)])) == [[0, 45, 0, 45], [0, 40, 5, 5]]
}

test "an emptying gives way to a bund that later rain would overtop, but no further" {
  fields = [emptied_on(0, paddy("top", 60, [:field(1)])), paddy("low", 60)]
  expect outcome(scheme_of(fields, [weather(0), weather(1, rain: 50)])) == [[20, 100], [70, 150]]
}

test "a storm's water is held in any other field before an emptied one" {
  fields = [
    emptied_on(0, paddy("top", 60, [:field(1)])),
    Field { ..paddy("middle", 80, [:field(2)]), bund: 200 },
    Field { ..paddy("low", 40), bund: 100 },
  ]
  expect outcome(scheme_of(fields, [weather(0), weather(1, rain: 50)]))[0] == [0, 130, 50]
}

test "a field that drains beside an emptied one holds a storm's water back in its place" {
  fields = [
    emptied_on(0, paddy("emptied", 30, [:field(2)])),
    paddy("other", 100, [:field(2)]),
    Field { ..paddy("low", 30), bund: 100 },
  ]
  expect outcome(scheme_of(fields, [weather(0), weather(1, rain: 40)]))[0] == [0, 100, 60]
}

test "a crop takes water that's soon to be let out anyway, rather than an emptied field's losses" {
  fields = [
    Field { ..emptied_on(0, paddy("emptied", 10, [:field(2)])), seepage: 10 },
    emptied_on(1, paddy("next", 80, [:field(2)])),
    Field { ..paddy("low", 30), bund: 40 },
  ]
  expect outcome(scheme_of(fields, [weather(0), weather(1)])) == [[0, 70, 40], [0, 70, 40]]
}

test "the later of two emptyings gives way to a bund, though neither field can be refilled" {
  fields = [
    emptied_on(0, growing("a", 50, [:field(2)])),
    emptied_on(1, growing("b", 50, [:field(2)])),
    growing("c", 50),
  ]

  scheme = rained_on(fields, 30, 70, [0, 0, 0, 60])
  expect turn_volumes(scheme) == [[42], [22], [], []]
  expect outcome(scheme) == [[0, 42, 84], [0, 12, 98], [0, 4, 90], [52, 56, 142]]
  expect spills(scheme) == [0, 0, 0, 0]
}

test "one emptying gives way to a bund, along with the deep field beside it" {
  fields = [
    Field { ..emptied_on(0, growing("a", 70, [:field(2)])), area: 4000 },
    Field { ..drained_at(1, growing("b", 70, [:field(2)])), area: 4000 },
    Field { ..growing("c", 40, bund: 120), area: 2000, planted: june(-100) },
  ]

  expect spills(rained_on(fields, 20, 40, [0, 0, 10, 0, 0, 0, 80])).sum() == 0
}

// On the second day, the top field gives the crop some of its losses. It gets them back on the
// third.
test "an emptied field that has its losses back can still hold water for a storm" {
  fields = [
    Field {
      ..emptied_on(1, paddy("top", 20, [:field(1)])),
      area: 4000,
      bund: 140,
      seepage: 5,
      planted: june(3),
    },
    Field { ..emptied_on(0, growing("crop", 40, [:field(2)], bund: 120)), area: 2000, seepage: 1 },
    Field { ..paddy("low", 50), bund: 140, seepage: 2, planted: june(3) },
  ]

  expect spills_by_field(rained_on(fields, 20, 60, [10, 0, 70, 70]))[3] == [0, 80, 143]
}
