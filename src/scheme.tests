import ./samples { emptied_on, june, paddy }

fn two_stages() -> List<Stage> {
  [
    Stage { name: "seedling", days: 2, low: 20, high: 30 },
    Stage { name: "tillering", days: 3, low: 30, high: 50 },
  ]
}

test "a depth becomes an exact volume" {
  expect Field { ..paddy("a", 0), area: 1 }.volume(0.01) == 0.00001
  expect Field { ..paddy("a", 0), area: 2500 }.volume(12.5) == 31.25
}

test "the first stage begins on the planting date, and each lasts its days" {
  field = paddy("a", 0)
  stages = [-1, 0, 1, 2, 4, 5, 900_000].map(day => field.stage_on(june(day), two_stages()))
  expect stages == [none, 0, 0, 1, 1, none, none]
}

test "the target is the stage's range, or anything under the bund with no crop" {
  field = paddy("a", 0)
  expect field.target_on(june(2), two_stages()) == Target { low: 30, high: 50 }
  expect field.target_on(june(-1), two_stages()) == Target { low: 0, high: 150 }
  expect field.target_on(june(0), []) == Target { low: 0, high: 150 }
}

test "an emptying changes that day's target alone, and puts no stage back" {
  (emptied, day) = (each(-1..7), each(-1..7))
  usual = paddy("a", 0).target_on(june(day), two_stages())
  expect emptied_on(emptied, paddy("a", 0)).target_on(june(day), two_stages())
    == if day == emptied { Target { low: 0, high: 0 } } else { usual }
}
