import ./samples { drained_at, june, paddy, scheme_of, weather }

test "a depth is rounded to the nearest tenth" {
  field = Field { ..paddy("a", 0), area: 3000 }
  volumes: List<Volume> = [0, 0.14999, 0.15, 100]
  expect volumes.map(volume => depth(volume, field)) == ["0.0", "0.0", "0.1", "33.3"]
}

test "the smallest miss is still shown" { expect depth_missed(0.00001, paddy("a", 0)) == "0.1" }

test time_cell {
  60, 3.5               => "17:08"
  0.75, 1               => "0:45"
  0.99999, 1            => "0:59"
  0.00001, 1_000_000    => "0:00"
  24_000_000, 1_000_000 => "24:00"
  60, none              => "-"
}

test "one rate gives every table of turns a time, and a ditch's limit is in its day's heading" {
  fields = [drained_at(4, paddy("a", 150, [:ditch])), paddy("b", 0, gate: true)]
  days = [
    Day { ..weather(0, rain: 5), ditch_limit: 20.5 },
    weather(1, supply: 9),
    Day { ..weather(2, rain: 12), ditch_limit: 0 },
  ]

  schedule: List<List<Turn>> = [
    [Turn { from: :field(0), to: :ditch, volume: 10 }],
    [Turn { from: :canal, to: :field(1), volume: 9 }],
    [],
  ]

  scheme = scheme_of(fields, days)
  report = write(scheme, ledger.carry_out(scheme, schedule))
  expect report.contains("""
    2027-06-01: 0 of the canal's 0 m3 used, 15 of the ditch's 20.5
      Turn   From  To     m3  mm out  mm in  Time
      spill  a     ditch   5     5.0      -     -
      1      a     ditch  10    10.0      -  2:30

    """)
  expect report.contains("""
    2027-06-02: 9 of the canal's 9 m3 used
      Turn  From   To  m3  mm out  mm in  Time
      1     canal  b    9       -    9.0     -

    """)
  expect report.contains("2027-06-03: 0 of the canal's 0 m3 used, 2 of the ditch's 0\n")
}

test "a report shows the spills, the turns, the depths, the balance and the misses" {
  low = Field { ..paddy("low", 20, [:ditch]), area: 250, seepage: 2, planted: june(1) }
  scheme = scheme_of(
    [paddy("top", 140, [:field(1)], gate: true), low],
    [weather(0, rain: 12.5), weather(1, evaporation: 5, supply: 90), weather(2)],
  )

  schedule: List<List<Turn>> = [
    [Turn { from: :field(0), to: :field(1), volume: 20 }],
    [
      Turn { from: :canal, to: :field(0), volume: 1 },
      Turn { from: :field(1), to: :ditch, volume: 10.25 },
    ],
    [],
  ]

  expect write(scheme, ledger.carry_out(scheme, schedule)) == """
    Plan for 2 fields, 2027-06-01 to 2027-06-03. Depths are in mm.

    2027-06-01: 0 of the canal's 0 m3 used
      Turn   From  To     m3  mm out  mm in
      spill  top   low   2.5     2.5   10.0
      1      top   low  20      20.0   80.0

      Field  Stage    Wanted  Start  Rain    In   Out  Lost    End
      top    growing   40-80  140.0  12.5     -  22.5     -  130.0  too deep, overtopped
      low    no crop     any   20.0  12.5  90.0     -   2.0  120.5

    2027-06-02: 1 of the canal's 90 m3 used
      Turn  From   To        m3  mm out  mm in
      1     canal  top     1          -    1.0
      2     low    ditch  10.25    41.0      -

      Field  Stage    Wanted  Start  Rain   In   Out  Lost    End
      top    growing   40-80  130.0     -  1.0     -   5.0  126.0  too deep
      low    growing   40-80  120.5     -    -  41.0   7.0   72.5

    2027-06-03: 0 of the canal's 0 m3 used
      No turns.

      Field  Stage    Wanted  Start  Rain  In  Out  Lost    End
      top    growing   40-80  126.0     -   -    -     -  126.0  too deep
      low    growing   40-80   72.5     -   -    -   2.0   70.5

    Water balance, in m3
        In the fields at the start  145
      + Rain                         15.625
      + From the canal                1
      - Evaporated                    6.25
      - Seeped away                   1.5
      - Drained to the ditch         10.25
      - Spilled to the ditch          0
      = In the fields at the end    143.625

    Missed targets
      Field  First day   Last day    Problem     Worst mm  Why
      top    2027-06-01  2027-06-03  too deep        50.0  no safe room downstream
      top    2027-06-01  2027-06-01  overtopped       2.5  rain

    """
}
