import ./samples { drained_at, fed_at, paddy, scheme_of, weather }

// A large field above one a quarter of its size, whose bund holds 37.5 cubic metres.
fn terraces() -> List<Field> {
  [paddy("top", 0, [:field(1)], gate: true), Field { ..paddy("low", 0, [:ditch]), area: 250 }]
}

fn release(volume: Volume) -> Turn { Turn { from: :field(0), to: :field(1), volume } }
fn water_of(day: DayPlan) -> List<Volume> { day.accounts.map(account => account.water) }

test "a release keeps its volume between fields of different sizes" {
  expect water_of(settle(terraces(), weather(0), [100, 10], [release(20)])) == [80, 30]
}

test "a release may fill a field to its bund, counting rain, and no further" {
  rainy = weather(0, rain: 30)
  expect water_of(settle(terraces(), rainy, [100, 10], [release(20)])) == [110, 37.5]
  expect settle(terraces(), rainy, [100, 10], [release(20.00001)]) fails :over_bund
}

test "water that's let out or lost doesn't make room on the same day" {
  drain = Turn { from: :field(1), to: :ditch, volume: 30 }
  expect settle(terraces(), weather(0), [100, 37.5], [drain, release(1)]) fails :over_bund
  expect settle(terraces(), weather(0, evaporation: 9), [100, 37.5], [release(1)]) fails :over_bund
}

test "all that flows into a field counts against its bund" {
  fields = [paddy("a", 0, [:field(2)]), paddy("b", 0, [:field(2)]), paddy("c", 0, gate: true)]
  day = weather(0, rain: 10, supply: 50)
  from_b = Turn { from: :field(1), to: :field(2), volume: 15 }
  from_canal = Turn { from: :canal, to: :field(2), volume: 16 }

  // Field a spills 10 into c, which leaves room for 30.
  expect settle(fields, day, [150, 100, 100], [from_b]).accounts[2].water == 135
  expect settle(fields, day, [150, 100, 100], [from_canal]).accounts[2].water == 136
  expect settle(fields, day, [150, 100, 100], [from_b, from_canal]) fails :over_bund
}

test "rain that overtops a bund spills down the terraces" {
  day = settle(terraces(), weather(0, rain: 40), [140, 10], [])
  expect water_of(day) == [150, 37.5]
  expect day.spills == [release(30), Turn { from: :field(1), to: :ditch, volume: 12.5 }]
  expect day.accounts.map(account => (account.spilled_in, account.spilled_out))
    == [(0, 30), (30, 12.5)]
}

test "a spill takes the first listed outlet, or leaves the scheme if there's none" {
  (outlets, to, water): (List<Outlet>, Outlet, List<Volume>) = each(
    ([:field(2), :field(1)], :field(2), [150, 10, 20]),
    ([:ditch, :field(1)], :ditch, [150, 10, 10]),
    ([], :ditch, [150, 10, 10]),
  )

  fields = [paddy("top", 0, outlets), paddy("b", 0), paddy("c", 0)]
  day = settle(fields, weather(0, rain: 10), [150, 0, 0], [])
  expect (day.spills, water_of(day)) == ([Turn { from: :field(0), to, volume: 10 }], water)
}

test "a field loses no more than it holds" {
  fields = [Field { ..paddy("a", 0), seepage: 3 }]
  (start, expected) = each((20, (5, 3, 12)), (6, (5, 1, 0)), (2, (2, 0, 0)))
  account = settle(fields, weather(0, evaporation: 5), [Volume(start)], []).accounts[0]
  expect (account.evaporated, account.seeped, account.water)
    == (Volume(expected.0), Volume(expected.1), Volume(expected.2))
}

test "turns that can't be carried out are refused" {
  day = weather(0, supply: 10)
  fill = Turn { from: :canal, to: :field(0), volume: 6 }
  expect settle(terraces(), day, [0, 0], [fill, fill]) fails :over_supply
  expect settle(terraces(), day, [0, 0], [release(6), fill]) fails :overdrawn
  expect water_of(settle(terraces(), day, [0, 0], [fill, release(6)])) == [0, 6]
  expect settle(terraces(), day, [9, 9], [release(-1)]) fails :no_water_moved
  expect settle(terraces(), day, [9, 9], [Turn { ..fill, to: :field(1) }]) fails :not_connected
  expect settle(terraces(), day, [9, 9], [Turn { ..release(1), to: :ditch }]) fails :not_connected
}

test "a gate passes its rate times the day's hours, however many turns share that" {
  fields = [fed_at(2.5, drained_at(1.01, terraces()[0])), terraces()[1]]
  day = Day { ..weather(0, supply: 100), gate_hours: 4 }
  fill = Turn { from: :canal, to: :field(0), volume: 5 }
  expect water_of(settle(fields, day, [50, 0], [fill, release(4.04), fill])) == [55.96, 4.04]
  expect settle(fields, day, [50, 0], [release(4.04001)]) fails :over_gate
  expect settle(fields, day, [50, 0], [fill, release(1), fill, fill]) fails :over_gate
}

test "a gate with no rate passes any amount in an hour, and nothing in none" {
  hours = [1, 0].map(gate_hours => Day { ..weather(0), gate_hours })
  expect water_of(settle(terraces(), hours[0], [50, 0], [release(37.5)])) == [12.5, 37.5]
  expect settle(terraces(), hours[1], [50, 0], [release(0.00001)]) fails :over_gate
}

test "turns share what the spills leave of the ditch" {
  // The second field has no outlet, and its spill counts too.
  fields = [paddy("a", 0, [:ditch]), paddy("b", 0), paddy("c", 0, [:ditch])]
  day = Day { ..weather(0, rain: 10), ditch_limit: 30 }
  first = Turn { from: :field(0), to: :ditch, volume: 9 }
  second = Turn { from: :field(2), to: :ditch, volume: 6 }
  expect water_of(settle(fields, day, [150, 145, 0], [first, second])) == [141, 150, 4]
  expect settle(fields, day, [150, 145.00001, 0], [first, second]) fails :over_ditch
}

test "no limit holds back a spill" {
  fields = terraces().map(field => drained_at(0.01, field))
  day = Day { ..weather(0, rain: 40), gate_hours: 0, ditch_limit: 1 }
  expect settle(fields, day, [140, 10], []).spills
    == [release(30), Turn { from: :field(1), to: :ditch, volume: 12.5 }]
}

test "each day starts with what the day before left" {
  scheme = scheme_of([paddy("a", 50)], [weather(0, rain: 10), weather(1, evaporation: 4)])
  plan = carry_out(scheme, [[], []])
  expect plan.map(day => (day.accounts[0].start, day.accounts[0].water)) == [(50, 60), (60, 56)]
}
