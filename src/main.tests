import server/scenarios { CommandResult, run_command, write_file }

fn with_farm(scene: fn()) {
  files: [(Str, [u8])] = [
    (
      "farm/fields.csv",
      "field,area_m2,bund_mm,start_mm,seepage_mm,planted\na,500,150,60,2,2027-06-01",
    ),
    ("farm/connections.csv", "from,to\ncanal,a"),
    ("farm/stages.csv", "stage,days,min_mm,max_mm\ngrowing,100,40,80"),
    ("farm/forecast.csv", "date,rain_mm,evaporation_mm,canal_m3\n2027-06-01,10,4,100"),
  ]

  scenarios.run(main, autostart: false, files: files, scene)
}

test "prints a plan" with scenarios {
  with_farm(() => {
    result = run_command("farm")
    expect (result.exit_code, result.stderr) == (0, "")
    expect result.stdout.contains("  a      growing   40-80   60.0  10.0   -    -   6.0  64.0\n")
    expect result.stdout.ends_with("\nEvery target is met, and no bund is overtopped.\n")
  })
}

test "a mistake in a file prints no plan, and exits with 1" with scenarios {
  with_farm(() => {
    write_file("farm/connections.csv", "from,to\ncanal,b")
    expect run_command("farm") == CommandResult {
      exit_code: 1,
      stderr: "paddy: connections.csv: water goes to a field or the ditch, not b, on line 2\n",
    }
  })
}

test "a missing file or a wrong command line exits with 2" with scenarios {
  with_farm(() => {
    expect run_command("other") == CommandResult {
      exit_code: 2,
      stderr: "paddy: \"other/fields.csv\": no such file or folder\n",
    }

    expect run_command("").exit_code == 2
    expect run_command("--help").stdout.contains("date,rain_mm,evaporation_mm,canal_m3")
  })
}

// Runs the command on a farm with these files. The first and third are given without their headers.
fn run_on(
  fields: Str,
  connections: Str,
  stages: Str,
  forecast: Str,
  more_columns: Str = "",
) -> CommandResult {
  header = "field,area_m2,bund_mm,start_mm,seepage_mm,planted{more_columns}"
  write_file("farm/fields.csv", "{header}\n{fields}")
  write_file("farm/connections.csv", connections)
  write_file("farm/stages.csv", "stage,days,min_mm,max_mm\n{stages}")
  write_file("farm/forecast.csv", forecast)
  run_command("farm")
}

test "a small gate leaves a field short, and each turn has its time" with scenarios {
  with_farm(() => {
    result = run_on(
      "Flat,4000,150,0,3,2027-06-01",
      "from,to,m3_per_hour\ncanal,Flat,3.5",
      "growing,30,20,20",
      "date,rain_mm,evaporation_mm,canal_m3\n2027-06-01,0,5,500\n2027-06-02,0,5,500",
    )

    expect (result.exit_code, result.stderr) == (0, "")
    expect result.stdout == """
      Plan for 1 field, 2027-06-01 to 2027-06-02. Depths are in mm.

      2027-06-01: 84 of the canal's 500 m3 used
        Turn  From   To    m3  mm out  mm in   Time
        1     canal  Flat  84       -   21.0  24:00

        Field  Stage    Wanted  Start  Rain    In  Out  Lost   End
        Flat   growing   20-20    0.0     -  21.0    -   8.0  13.0  too shallow

      2027-06-02: 60 of the canal's 500 m3 used
        Turn  From   To    m3  mm out  mm in   Time
        1     canal  Flat  60       -   15.0  17:08

        Field  Stage    Wanted  Start  Rain    In  Out  Lost   End
        Flat   growing   20-20   13.0     -  15.0    -   8.0  20.0

      Water balance, in m3
          In the fields at the start    0
        + Rain                          0
        + From the canal              144
        - Evaporated                   40
        - Seeped away                  24
        - Drained to the ditch          0
        - Spilled to the ditch          0
        = In the fields at the end     80

      Missed targets
        Field  First day   Last day    Problem      Worst mm  Why
        Flat   2027-06-01  2027-06-01  too shallow       7.0  the gates pass no more

      """
  })
}

test "a field is filled before the days on which no gate opens" with scenarios {
  with_farm(() => {
    result = run_on(
      "Flat,1000,150,20,3,2027-05-26",
      "from,to\ncanal,Flat",
      "growing,30,20,36",
      """
        date,rain_mm,evaporation_mm,canal_m3,gate_hours
        2027-06-01,0,5,500,
        2027-06-02,0,5,500,0
        2027-06-03,0,5,500,0
        2027-06-04,0,5,500,0
        """,
    )

    expect (result.exit_code, result.stderr) == (0, "")
    expect result.stdout == """
      Plan for 1 field, 2027-06-01 to 2027-06-04. Depths are in mm.

      2027-06-01: 24 of the canal's 500 m3 used
        Turn  From   To    m3  mm out  mm in
        1     canal  Flat  24       -   24.0

        Field  Stage    Wanted  Start  Rain    In  Out  Lost   End
        Flat   growing   20-36   20.0     -  24.0    -   8.0  36.0

      2027-06-02: 0 of the canal's 500 m3 used
        No turns.

        Field  Stage    Wanted  Start  Rain  In  Out  Lost   End
        Flat   growing   20-36   36.0     -   -    -   8.0  28.0

      2027-06-03: 0 of the canal's 500 m3 used
        No turns.

        Field  Stage    Wanted  Start  Rain  In  Out  Lost   End
        Flat   growing   20-36   28.0     -   -    -   8.0  20.0

      2027-06-04: 0 of the canal's 500 m3 used
        No turns.

        Field  Stage    Wanted  Start  Rain  In  Out  Lost   End
        Flat   growing   20-36   20.0     -   -    -   8.0  12.0  too shallow

      Water balance, in m3
          In the fields at the start  20
        + Rain                         0
        + From the canal              24
        - Evaporated                  20
        - Seeped away                 12
        - Drained to the ditch         0
        - Spilled to the ditch         0
        = In the fields at the end    12

      Missed targets
        Field  First day   Last day    Problem      Worst mm  Why
        Flat   2027-06-04  2027-06-04  too shallow       8.0  the gates pass no more

      """
  })
}

test "a flooding starts earlier through a small gate" with scenarios {
  with_farm(() => {
    result = run_on(
      "Flat,2000,150,0,3,2027-06-03",
      "from,to,m3_per_hour\ncanal,Flat,4",
      "growing,30,20,20",
      """
        date,rain_mm,evaporation_mm,canal_m3,gate_hours
        2027-06-01,0,5,500,6
        2027-06-02,0,5,500,8
        2027-06-03,0,5,500,8
        """,
    )

    expect (result.exit_code, result.stderr) == (0, "")
    expect result.stdout == """
      Plan for 1 field, 2027-06-01 to 2027-06-03. Depths are in mm.

      2027-06-01: 24 of the canal's 500 m3 used
        Turn  From   To    m3  mm out  mm in  Time
        1     canal  Flat  24       -   12.0  6:00

        Field  Stage    Wanted  Start  Rain    In  Out  Lost  End
        Flat   no crop     any    0.0     -  12.0    -   8.0  4.0

      2027-06-02: 32 of the canal's 500 m3 used
        Turn  From   To    m3  mm out  mm in  Time
        1     canal  Flat  32       -   16.0  8:00

        Field  Stage    Wanted  Start  Rain    In  Out  Lost   End
        Flat   no crop     any    4.0     -  16.0    -   8.0  12.0

      2027-06-03: 32 of the canal's 500 m3 used
        Turn  From   To    m3  mm out  mm in  Time
        1     canal  Flat  32       -   16.0  8:00

        Field  Stage    Wanted  Start  Rain    In  Out  Lost   End
        Flat   growing   20-20   12.0     -  16.0    -   8.0  20.0

      Water balance, in m3
          In the fields at the start   0
        + Rain                         0
        + From the canal              88
        - Evaporated                  30
        - Seeped away                 18
        - Drained to the ditch         0
        - Spilled to the ditch         0
        = In the fields at the end    40

      Every target is met, and no bund is overtopped.

      """
  })
}

test "lowering starts earlier before a storm" with scenarios {
  with_farm(() => {
    result = run_on(
      "Flat,1000,100,80,3,2027-05-26",
      "from,to,m3_per_hour\ncanal,Flat,\nFlat,ditch,0.5",
      "growing,30,20,80",
      """
        date,rain_mm,evaporation_mm,canal_m3
        2027-06-01,0,5,0
        2027-06-02,0,5,0
        2027-06-03,60,5,0
        """,
    )

    expect (result.exit_code, result.stderr) == (0, "")
    expect result.stdout == """
      Plan for 1 field, 2027-06-01 to 2027-06-03. Depths are in mm.

      2027-06-01: 0 of the canal's 0 m3 used
        Turn  From  To     m3  mm out  mm in   Time
        1     Flat  ditch  12    12.0      -  24:00

        Field  Stage    Wanted  Start  Rain  In   Out  Lost   End
        Flat   growing   20-80   80.0     -   -  12.0   8.0  60.0

      2027-06-02: 0 of the canal's 0 m3 used
        Turn  From  To     m3  mm out  mm in   Time
        1     Flat  ditch  12    12.0      -  24:00

        Field  Stage    Wanted  Start  Rain  In   Out  Lost   End
        Flat   growing   20-80   60.0     -   -  12.0   8.0  40.0

      2027-06-03: 0 of the canal's 0 m3 used
        Turn  From  To     m3  mm out  mm in   Time
        1     Flat  ditch  12    12.0      -  24:00

        Field  Stage    Wanted  Start  Rain  In   Out  Lost   End
        Flat   growing   20-80   40.0  60.0   -  12.0   8.0  80.0

      Water balance, in m3
          In the fields at the start  80
        + Rain                        60
        + From the canal               0
        - Evaporated                  15
        - Seeped away                  9
        - Drained to the ditch        36
        - Spilled to the ditch         0
        = In the fields at the end    80

      Every target is met, and no bund is overtopped.

      """
  })
}

test "two fields share the room in the ditch" with scenarios {
  with_farm(() => {
    result = run_on(
      "East,1000,150,68,3,2027-05-26\nWest,2000,150,68,3,2027-05-26",
      "from,to\nEast,ditch\nWest,ditch",
      "growing,30,40,40",
      "date,rain_mm,evaporation_mm,canal_m3,ditch_m3\n2027-06-01,0,5,0,30\n2027-06-02,0,5,0,",
    )

    expect (result.exit_code, result.stderr) == (0, "")
    expect result.stdout == """
      Plan for 2 fields, 2027-06-01 to 2027-06-02. Depths are in mm.

      2027-06-01: 0 of the canal's 0 m3 used, 30 of the ditch's 30
        Turn  From  To     m3  mm out  mm in
        1     East  ditch  10    10.0      -
        2     West  ditch  20    10.0      -

        Field  Stage    Wanted  Start  Rain  In   Out  Lost   End
        East   growing   40-40   68.0     -   -  10.0   8.0  50.0  too deep
        West   growing   40-40   68.0     -   -  10.0   8.0  50.0  too deep

      2027-06-02: 0 of the canal's 0 m3 used
        Turn  From  To     m3  mm out  mm in
        1     East  ditch   2     2.0      -
        2     West  ditch   4     2.0      -

        Field  Stage    Wanted  Start  Rain  In  Out  Lost   End
        East   growing   40-40   50.0     -   -  2.0   8.0  40.0
        West   growing   40-40   50.0     -   -  2.0   8.0  40.0

      Water balance, in m3
          In the fields at the start  204
        + Rain                          0
        + From the canal                0
        - Evaporated                   30
        - Seeped away                  18
        - Drained to the ditch         36
        - Spilled to the ditch          0
        = In the fields at the end    120

      Missed targets
        Field  First day   Last day    Problem   Worst mm  Why
        East   2027-06-01  2027-06-01  too deep      10.0  the ditch takes no more
        West   2027-06-01  2027-06-01  too deep      10.0  the ditch takes no more

      """
  })
}

test "a spill counts first in the ditch" with scenarios {
  with_farm(() => {
    result = run_on(
      "Flat,1000,100,60,3,2027-05-26",
      "from,to,m3_per_hour\nFlat,ditch,1",
      "growing,30,40,40",
      """
        date,rain_mm,evaporation_mm,canal_m3,ditch_m3
        2027-06-01,80,5,0,50
        2027-06-02,0,5,0,100
        2027-06-03,0,5,0,
        """,
    )

    expect (result.exit_code, result.stderr) == (0, "")
    expect result.stdout == """
      Plan for 1 field, 2027-06-01 to 2027-06-03. Depths are in mm.

      2027-06-01: 0 of the canal's 0 m3 used, 50 of the ditch's 50
        Turn   From  To     m3  mm out  mm in   Time
        spill  Flat  ditch  40    40.0      -      -
        1      Flat  ditch  10    10.0      -  10:00

        Field  Stage    Wanted  Start  Rain  In   Out  Lost   End
        Flat   growing   40-40   60.0  80.0   -  50.0   8.0  82.0  too deep, overtopped

      2027-06-02: 0 of the canal's 0 m3 used, 24 of the ditch's 100
        Turn  From  To     m3  mm out  mm in   Time
        1     Flat  ditch  24    24.0      -  24:00

        Field  Stage    Wanted  Start  Rain  In   Out  Lost   End
        Flat   growing   40-40   82.0     -   -  24.0   8.0  50.0  too deep

      2027-06-03: 0 of the canal's 0 m3 used
        Turn  From  To     m3  mm out  mm in  Time
        1     Flat  ditch   2     2.0      -  2:00

        Field  Stage    Wanted  Start  Rain  In  Out  Lost   End
        Flat   growing   40-40   50.0     -   -  2.0   8.0  40.0

      Water balance, in m3
          In the fields at the start  60
        + Rain                        80
        + From the canal               0
        - Evaporated                  15
        - Seeped away                  9
        - Drained to the ditch        36
        - Spilled to the ditch        40
        = In the fields at the end    40

      Missed targets
        Field  First day   Last day    Problem     Worst mm  Why
        Flat   2027-06-01  2027-06-01  too deep        42.0  the ditch takes no more
        Flat   2027-06-01  2027-06-01  overtopped      40.0  rain
        Flat   2027-06-02  2027-06-02  too deep        10.0  the gates pass no more

      """
  })
}

test "a small gate between two fields limits what the lower one gets" with scenarios {
  with_farm(() => {
    result = run_on(
      "Upper,2000,150,60,3,2027-05-26\nLower,1000,150,10,3,2027-05-26",
      "from,to,m3_per_hour\ncanal,Upper,\nUpper,Lower,0.5",
      "growing,30,20,60",
      """
        date,rain_mm,evaporation_mm,canal_m3
        2027-06-01,0,5,0
        2027-06-02,0,5,0
        2027-06-03,0,5,2
        """,
    )

    expect (result.exit_code, result.stderr) == (0, "")
    expect result.stdout == """
      Plan for 2 fields, 2027-06-01 to 2027-06-03. Depths are in mm.

      2027-06-01: 0 of the canal's 0 m3 used
        Turn  From   To     m3  mm out  mm in   Time
        1     Upper  Lower  12     6.0   12.0  24:00

        Field  Stage    Wanted  Start  Rain    In  Out  Lost   End
        Upper  growing   20-60   60.0     -     -  6.0   8.0  46.0
        Lower  growing   20-60   10.0     -  12.0    -   8.0  14.0  too shallow

      2027-06-02: 0 of the canal's 0 m3 used
        Turn  From   To     m3  mm out  mm in   Time
        1     Upper  Lower  12     6.0   12.0  24:00

        Field  Stage    Wanted  Start  Rain    In  Out  Lost   End
        Upper  growing   20-60   46.0     -     -  6.0   8.0  32.0
        Lower  growing   20-60   14.0     -  12.0    -   8.0  18.0  too shallow

      2027-06-03: 2 of the canal's 2 m3 used
        Turn  From   To     m3  mm out  mm in   Time
        1     canal  Upper   2       -    1.0      -
        2     Upper  Lower  10     5.0   10.0  20:00

        Field  Stage    Wanted  Start  Rain    In  Out  Lost   End
        Upper  growing   20-60   32.0     -   1.0  5.0   8.0  20.0
        Lower  growing   20-60   18.0     -  10.0    -   8.0  20.0

      Water balance, in m3
          In the fields at the start  130
        + Rain                          0
        + From the canal                2
        - Evaporated                   45
        - Seeped away                  27
        - Drained to the ditch          0
        - Spilled to the ditch          0
        = In the fields at the end     60

      Missed targets
        Field  First day   Last day    Problem      Worst mm  Why
        Lower  2027-06-01  2027-06-02  too shallow       6.0  the gates pass no more

      """
  })
}

test "a rate of zero is a mistake" with scenarios {
  with_farm(() => {
    result = run_on(
      "Flat,1000,150,20,3,2027-05-26",
      "from,to,m3_per_hour\ncanal,Flat,0",
      "growing,30,20,40",
      "date,rain_mm,evaporation_mm,canal_m3\n2027-06-01,0,5,500",
    )

    expect (result.exit_code, result.stdout) == (1, "")
    expect result.stderr
      == "paddy: connections.csv: m3_per_hour: must be more than 0 and at most 1000000, on line 2\n"
  })
}

test "a field is emptied for a day, and refilled the next" with scenarios {
  with_farm(() => {
    result = run_on(
      "Flat,1000,150,40,3,2027-05-26,2027-06-02",
      "from,to\ncanal,Flat\nFlat,ditch",
      "growing,30,40,40",
      "date,rain_mm,evaporation_mm,canal_m3\n2027-06-01,0,5,100\n2027-06-02,10,5,100\n2027-06-03,0,5,100",
      more_columns: ",empty_on",
    )

    expect (result.exit_code, result.stderr) == (0, "")
    expect result.stdout == """
      Plan for 1 field, 2027-06-01 to 2027-06-03. Depths are in mm.

      2027-06-01: 8 of the canal's 100 m3 used
        Turn  From   To    m3  mm out  mm in
        1     canal  Flat   8       -    8.0

        Field  Stage    Wanted  Start  Rain   In  Out  Lost   End
        Flat   growing   40-40   40.0     -  8.0    -   8.0  40.0

      2027-06-02: 0 of the canal's 100 m3 used
        Turn  From  To     m3  mm out  mm in
        1     Flat  ditch  42    42.0      -

        Field  Stage     Wanted  Start  Rain  In   Out  Lost  End
        Flat   emptying     0-0   40.0  10.0   -  42.0   8.0  0.0

      2027-06-03: 48 of the canal's 100 m3 used
        Turn  From   To    m3  mm out  mm in
        1     canal  Flat  48       -   48.0

        Field  Stage    Wanted  Start  Rain    In  Out  Lost   End
        Flat   growing   40-40    0.0     -  48.0    -   8.0  40.0

      Water balance, in m3
          In the fields at the start  40
        + Rain                        10
        + From the canal              56
        - Evaporated                  15
        - Seeped away                  9
        - Drained to the ditch        42
        - Spilled to the ditch         0
        = In the fields at the end    40

      Every target is met, and no bund is overtopped.

      """
  })
}

test "a crop below gets what an emptied field would have lost" with scenarios {
  with_farm(() => {
    result = run_on(
      "Upper,1000,150,40,3,2027-05-26,2027-06-01\nLower,4500,150,40,3,2027-05-26,",
      "from,to\ncanal,Upper\nUpper,Lower",
      "growing,30,40,40",
      "date,rain_mm,evaporation_mm,canal_m3\n2027-06-01,0,5,0",
      more_columns: ",empty_on",
    )

    expect (result.exit_code, result.stderr) == (0, "")
    expect result.stdout == """
      Plan for 2 fields, 2027-06-01 to 2027-06-01. Depths are in mm.

      2027-06-01: 0 of the canal's 0 m3 used
        Turn  From   To     m3  mm out  mm in
        1     Upper  Lower  36    36.0    8.0

        Field  Stage     Wanted  Start  Rain   In   Out  Lost   End
        Upper  emptying     0-0   40.0     -    -  36.0   4.0   0.0
        Lower  growing    40-40   40.0     -  8.0     -   8.0  40.0

      Water balance, in m3
          In the fields at the start  220
        + Rain                          0
        + From the canal                0
        - Evaporated                   26.5
        - Seeped away                  13.5
        - Drained to the ditch          0
        - Spilled to the ditch          0
        = In the fields at the end    180

      Every target is met, and no bund is overtopped.

      """
  })
}

test "a field with no crop is emptied too, and a date outside the forecast does nothing"
    with scenarios {
  with_farm(() => {
    result = run_on(
      "East,1000,150,30,3,2027-04-01,2027-06-01\nWest,2000,150,40,3,2027-05-26,2027-06-20",
      "from,to\ncanal,West\nEast,ditch\nWest,ditch",
      "growing,30,40,40",
      "date,rain_mm,evaporation_mm,canal_m3\n2027-06-01,0,5,100\n2027-06-02,0,5,100",
      more_columns: ",empty_on",
    )

    expect (result.exit_code, result.stderr) == (0, "")
    expect result.stdout == """
      Plan for 2 fields, 2027-06-01 to 2027-06-02. Depths are in mm.

      2027-06-01: 16 of the canal's 100 m3 used
        Turn  From   To     m3  mm out  mm in
        1     canal  West   16       -    8.0
        2     East   ditch  22    22.0      -

        Field  Stage     Wanted  Start  Rain   In   Out  Lost   End
        East   emptying     0-0   30.0     -    -  22.0   8.0   0.0
        West   growing    40-40   40.0     -  8.0     -   8.0  40.0

      2027-06-02: 16 of the canal's 100 m3 used
        Turn  From   To    m3  mm out  mm in
        1     canal  West  16       -    8.0

        Field  Stage    Wanted  Start  Rain   In  Out  Lost   End
        East   no crop     any    0.0     -    -    -     -   0.0
        West   growing   40-40   40.0     -  8.0    -   8.0  40.0

      Water balance, in m3
          In the fields at the start  110
        + Rain                          0
        + From the canal               32
        - Evaporated                   25
        - Seeped away                  15
        - Drained to the ditch         22
        - Spilled to the ditch          0
        = In the fields at the end     80

      Every target is met, and no bund is overtopped.

      """
  })
}

test "an empty_on that isn't a date is a mistake" with scenarios {
  with_farm(() => {
    result = run_on(
      "Flat,1000,150,40,3,2027-05-26,2027-06-31",
      "from,to\ncanal,Flat\nFlat,ditch",
      "growing,30,40,40",
      "date,rain_mm,evaporation_mm,canal_m3\n2027-06-01,0,5,100",
      more_columns: ",empty_on",
    )

    expect (result.exit_code, result.stdout) == (1, "")
    expect result.stderr
      == "paddy: fields.csv: empty_on: must be a date, such as 2026-01-02, on line 2\n"
  })
}

test "the field below takes an emptying's water, though it's left too deep" with scenarios {
  with_farm(() => {
    result = run_on(
      "Upper,1000,150,40,3,2027-05-26,2027-06-01\nLower,2000,150,40,3,2027-05-26,",
      "from,to\ncanal,Upper\nUpper,Lower",
      "growing,30,40,40",
      "date,rain_mm,evaporation_mm,canal_m3\n2027-06-01,0,5,100\n2027-06-02,0,5,100",
      more_columns: ",empty_on",
    )

    expect (result.exit_code, result.stderr) == (0, "")
    expect result.stdout == """
      Plan for 2 fields, 2027-06-01 to 2027-06-02. Depths are in mm.

      2027-06-01: 0 of the canal's 100 m3 used
        Turn  From   To     m3  mm out  mm in
        1     Upper  Lower  32    32.0   16.0

        Field  Stage     Wanted  Start  Rain    In   Out  Lost   End
        Upper  emptying     0-0   40.0     -     -  32.0   8.0   0.0
        Lower  growing    40-40   40.0     -  16.0     -   8.0  48.0  too deep

      2027-06-02: 48 of the canal's 100 m3 used
        Turn  From   To     m3  mm out  mm in
        1     canal  Upper  48       -   48.0

        Field  Stage    Wanted  Start  Rain    In  Out  Lost   End
        Upper  growing   40-40    0.0     -  48.0    -   8.0  40.0
        Lower  growing   40-40   48.0     -     -    -   8.0  40.0

      Water balance, in m3
          In the fields at the start  120
        + Rain                          0
        + From the canal               48
        - Evaporated                   30
        - Seeped away                  18
        - Drained to the ditch          0
        - Spilled to the ditch          0
        = In the fields at the end    120

      Missed targets
        Field  First day   Last day    Problem   Worst mm  Why
        Lower  2027-06-01  2027-06-01  too deep       8.0  it has no outlet

      """
  })
}

test "the field below an emptying passes on what it can" with scenarios {
  with_farm(() => {
    result = run_on(
      "Upper,1000,150,40,3,2027-05-26,2027-06-01\nLower,1000,150,40,3,2027-05-26,",
      "from,to,m3_per_hour\ncanal,Upper,\nUpper,Lower,\nLower,ditch,0.5",
      "growing,30,40,40",
      "date,rain_mm,evaporation_mm,canal_m3\n2027-06-01,0,5,100\n2027-06-02,0,5,100",
      more_columns: ",empty_on",
    )

    expect (result.exit_code, result.stderr) == (0, "")
    expect result.stdout == """
      Plan for 2 fields, 2027-06-01 to 2027-06-02. Depths are in mm.

      2027-06-01: 0 of the canal's 100 m3 used
        Turn  From   To     m3  mm out  mm in   Time
        1     Upper  Lower  32    32.0   32.0      -
        2     Lower  ditch  12    12.0      -  24:00

        Field  Stage     Wanted  Start  Rain    In   Out  Lost   End
        Upper  emptying     0-0   40.0     -     -  32.0   8.0   0.0
        Lower  growing    40-40   40.0     -  32.0  12.0   8.0  52.0  too deep

      2027-06-02: 48 of the canal's 100 m3 used
        Turn  From   To     m3  mm out  mm in  Time
        1     canal  Upper  48       -   48.0     -
        2     Lower  ditch   4     4.0      -  8:00

        Field  Stage    Wanted  Start  Rain    In  Out  Lost   End
        Upper  growing   40-40    0.0     -  48.0    -   8.0  40.0
        Lower  growing   40-40   52.0     -     -  4.0   8.0  40.0

      Water balance, in m3
          In the fields at the start  80
        + Rain                         0
        + From the canal              48
        - Evaporated                  20
        - Seeped away                 12
        - Drained to the ditch        16
        - Spilled to the ditch         0
        = In the fields at the end    80

      Missed targets
        Field  First day   Last day    Problem   Worst mm  Why
        Lower  2027-06-01  2027-06-01  too deep      12.0  the gates pass no more

      """
  })
}

// One field that's emptied on the second day, in files whose optional columns have these names.
fn run_with_headers(empty_on: Str, rate: Str, hours: Str) -> CommandResult {
  run_on(
    "Flat,1000,150,40,3,2027-05-30,2027-06-02,contractor",
    "from,to,{rate}\ncanal,Flat,2\nFlat,ditch,",
    "growing,30,40,40",
    "date,rain_mm,evaporation_mm,canal_m3,{hours}\n2027-06-01,0,5,100,12\n2027-06-02,0,5,100,",
    more_columns: ",{empty_on},emptied by",
  )
}

test "a misspelt optional column is a mistake, and its right spelling is given" with scenarios {
  with_farm(() => {
    expect run_with_headers("empty on", "m3_per_hour", "gate_hours") == CommandResult {
      exit_code: 1,
      stderr: "paddy: fields.csv: the column empty on should be spelt empty_on\n",
    }

    expect run_with_headers("empty_on", "M3-per-hour", "gate_hours") == CommandResult {
      exit_code: 1,
      stderr: "paddy: connections.csv: the column M3-per-hour should be spelt m3_per_hour\n",
    }

    expect run_with_headers("empty_on", "m3_per_hour", "GateHours") == CommandResult {
      exit_code: 1,
      stderr: "paddy: forecast.csv: the column GateHours should be spelt gate_hours\n",
    }
  })
}

test "capitals alone are accepted, and another column is ignored" with scenarios {
  with_farm(() => {
    result = run_with_headers("Empty_On", "m3_per_hour", "gate_hours")
    expect result == run_with_headers("empty_on", "m3_per_hour", "gate_hours")
    expect result.stdout.contains("  Flat   emptying     0-0   40.0     -   -  32.0   8.0  0.0\n")
    expect result.stdout.ends_with("\nEvery target is met, and no bund is overtopped.\n")
  })
}

test "a field stays too deep rather than overtop the smaller one below" with scenarios {
  with_farm(() => {
    result = run_on(
      "Upper,2000,150,100,3,2027-05-30\nLower,500,150,100,3,2027-05-30",
      "from,to\nUpper,Lower\nLower,ditch",
      "growing,30,40,40",
      "date,rain_mm,evaporation_mm,canal_m3\n2027-06-01,30,5,0\n2027-06-02,0,5,0",
    )

    expect (result.exit_code, result.stderr) == (0, "")
    expect result.stdout == """
      Plan for 2 fields, 2027-06-01 to 2027-06-02. Depths are in mm.

      2027-06-01: 0 of the canal's 0 m3 used
        Turn  From   To     m3  mm out  mm in
        1     Upper  Lower  10     5.0   20.0
        2     Lower  ditch  51   102.0      -

        Field  Stage    Wanted  Start  Rain    In    Out  Lost    End
        Upper  growing   40-40  100.0  30.0     -    5.0   8.0  117.0  too deep
        Lower  growing   40-40  100.0  30.0  20.0  102.0   8.0   40.0

      2027-06-02: 0 of the canal's 0 m3 used
        Turn  From   To     m3  mm out  mm in
        1     Upper  Lower  55    27.5  110.0
        2     Lower  ditch  51   102.0      -

        Field  Stage    Wanted  Start  Rain     In    Out  Lost   End
        Upper  growing   40-40  117.0     -      -   27.5   8.0  81.5  too deep
        Lower  growing   40-40   40.0     -  110.0  102.0   8.0  40.0

      Water balance, in m3
          In the fields at the start  250
        + Rain                         75
        + From the canal                0
        - Evaporated                   25
        - Seeped away                  15
        - Drained to the ditch        102
        - Spilled to the ditch          0
        = In the fields at the end    183

      Missed targets
        Field  First day   Last day    Problem   Worst mm  Why
        Upper  2027-06-01  2027-06-02  too deep      77.0  no safe room downstream

      """
  })
}

test "a field passes on no more in a day than fits under its bund" with scenarios {
  with_farm(() => {
    result = run_on(
      "Narrow,100,150,48,3,2027-05-30\nWide,1000,150,18,3,2027-05-30",
      "from,to\ncanal,Narrow\nNarrow,Wide",
      "growing,30,40,40",
      "date,rain_mm,evaporation_mm,canal_m3\n2027-06-01,0,5,100",
    )

    expect (result.exit_code, result.stderr) == (0, "")
    expect result.stdout == """
      Plan for 2 fields, 2027-06-01 to 2027-06-01. Depths are in mm.

      2027-06-01: 10.2 of the canal's 100 m3 used
        Turn  From    To        m3  mm out  mm in
        1     canal   Narrow  10.2       -  102.0
        2     Narrow  Wide    10.2   102.0   10.2

        Field   Stage    Wanted  Start  Rain     In    Out  Lost   End
        Narrow  growing   40-40   48.0     -  102.0  102.0   8.0  40.0
        Wide    growing   40-40   18.0     -   10.2      -   8.0  20.2  too shallow

      Water balance, in m3
          In the fields at the start  22.8
        + Rain                         0
        + From the canal              10.2
        - Evaporated                   5.5
        - Seeped away                  3.3
        - Drained to the ditch         0
        - Spilled to the ditch         0
        = In the fields at the end    24.2

      Missed targets
        Field  First day   Last day    Problem      Worst mm  Why
        Wide   2027-06-01  2027-06-01  too shallow      19.8  no more fits under the bunds

      """
  })
}

test "rain over a bund spills along the first listed outlet" with scenarios {
  with_farm(() => {
    result = run_on(
      "Lower,2000,150,8,3,2027-05-30\nUpper,1000,100,60,3,2027-05-30",
      "from,to\nUpper,Lower\nUpper,ditch",
      "growing,30,70,70",
      "date,rain_mm,evaporation_mm,canal_m3\n2027-06-01,60,5,0",
    )

    expect (result.exit_code, result.stderr) == (0, "")
    expect result.stdout == """
      Plan for 2 fields, 2027-06-01 to 2027-06-01. Depths are in mm.

      2027-06-01: 0 of the canal's 0 m3 used
        Turn   From   To     m3  mm out  mm in
        spill  Upper  Lower  20    20.0   10.0
        1      Upper  ditch  22    22.0      -

        Field  Stage    Wanted  Start  Rain    In   Out  Lost   End
        Upper  growing   70-70   60.0  60.0     -  42.0   8.0  70.0  overtopped
        Lower  growing   70-70    8.0  60.0  10.0     -   8.0  70.0

      Water balance, in m3
          In the fields at the start   76
        + Rain                        180
        + From the canal                0
        - Evaporated                   15
        - Seeped away                   9
        - Drained to the ditch         22
        - Spilled to the ditch          0
        = In the fields at the end    210

      Missed targets
        Field  First day   Last day    Problem     Worst mm  Why
        Upper  2027-06-01  2027-06-01  overtopped      20.0  rain

      """
  })
}

test "a field is topped up, and then goes some days without a turn" with scenarios {
  with_farm(() => {
    result = run_on(
      "Flat,1000,150,45,3,2027-05-30",
      "from,to\ncanal,Flat",
      "growing,30,40,80",
      "date,rain_mm,evaporation_mm,canal_m3\n"
        + "2027-06-01,0,5,100\n2027-06-02,0,5,100\n2027-06-03,0,5,100\n2027-06-04,0,5,100",
    )

    expect (result.exit_code, result.stderr) == (0, "")
    expect result.stdout == """
      Plan for 1 field, 2027-06-01 to 2027-06-04. Depths are in mm.

      2027-06-01: 23 of the canal's 100 m3 used
        Turn  From   To    m3  mm out  mm in
        1     canal  Flat  23       -   23.0

        Field  Stage    Wanted  Start  Rain    In  Out  Lost   End
        Flat   growing   40-80   45.0     -  23.0    -   8.0  60.0

      2027-06-02: 0 of the canal's 100 m3 used
        No turns.

        Field  Stage    Wanted  Start  Rain  In  Out  Lost   End
        Flat   growing   40-80   60.0     -   -    -   8.0  52.0

      2027-06-03: 0 of the canal's 100 m3 used
        No turns.

        Field  Stage    Wanted  Start  Rain  In  Out  Lost   End
        Flat   growing   40-80   52.0     -   -    -   8.0  44.0

      2027-06-04: 24 of the canal's 100 m3 used
        Turn  From   To    m3  mm out  mm in
        1     canal  Flat  24       -   24.0

        Field  Stage    Wanted  Start  Rain    In  Out  Lost   End
        Flat   growing   40-80   44.0     -  24.0    -   8.0  60.0

      Water balance, in m3
          In the fields at the start  45
        + Rain                         0
        + From the canal              47
        - Evaporated                  20
        - Seeped away                 12
        - Drained to the ditch         0
        - Spilled to the ditch         0
        = In the fields at the end    60

      Every target is met, and no bund is overtopped.

      """
  })
}

test "a field is drained for its last stage, and has no range after it" with scenarios {
  with_farm(() => {
    result = run_on(
      "Flat,1000,150,30,3,2027-05-30",
      "from,to\nFlat,ditch",
      "drying,3,0,0",
      "date,rain_mm,evaporation_mm,canal_m3\n2027-06-01,0,5,0\n2027-06-02,6,5,0",
    )

    expect (result.exit_code, result.stderr) == (0, "")
    expect result.stdout == """
      Plan for 1 field, 2027-06-01 to 2027-06-02. Depths are in mm.

      2027-06-01: 0 of the canal's 0 m3 used
        Turn  From  To     m3  mm out  mm in
        1     Flat  ditch  22    22.0      -

        Field  Stage   Wanted  Start  Rain  In   Out  Lost  End
        Flat   drying     0-0   30.0     -   -  22.0   8.0  0.0

      2027-06-02: 0 of the canal's 0 m3 used
        No turns.

        Field  Stage    Wanted  Start  Rain  In  Out  Lost  End
        Flat   no crop     any    0.0   6.0   -    -   6.0  0.0

      Water balance, in m3
          In the fields at the start  30
        + Rain                         6
        + From the canal               0
        - Evaporated                  10
        - Seeped away                  4
        - Drained to the ditch        22
        - Spilled to the ditch         0
        = In the fields at the end     0

      Every target is met, and no bund is overtopped.

      """
  })
}

test "the least miss is named, and its size is rounded up" with scenarios {
  with_farm(() => {
    result = run_on(
      "Flat,1000,150,47.99,3,2027-05-30",
      "from,to",
      "growing,30,40,80",
      "date,rain_mm,evaporation_mm,canal_m3\n2027-06-01,0,5,0",
    )

    expect (result.exit_code, result.stderr) == (0, "")
    expect result.stdout == """
      Plan for 1 field, 2027-06-01 to 2027-06-01. Depths are in mm.

      2027-06-01: 0 of the canal's 0 m3 used
        No turns.

        Field  Stage    Wanted  Start  Rain  In  Out  Lost   End
        Flat   growing   40-80   48.0     -   -    -   8.0  40.0  too shallow

      Water balance, in m3
          In the fields at the start  47.99
        + Rain                         0
        + From the canal               0
        - Evaporated                   5
        - Seeped away                  3
        - Drained to the ditch         0
        - Spilled to the ditch         0
        = In the fields at the end    39.99

      Missed targets
        Field  First day   Last day    Problem      Worst mm  Why
        Flat   2027-06-01  2027-06-01  too shallow       0.1  the canal doesn't reach it

      """
  })
}

test "water that would run in a circle is a mistake" with scenarios {
  with_farm(() => {
    result = run_on(
      "Upper,2000,150,100,3,2027-05-30\nLower,500,150,100,3,2027-05-30",
      "from,to\nUpper,Lower\nLower,Upper",
      "growing,30,40,40",
      "date,rain_mm,evaporation_mm,canal_m3\n2027-06-01,30,5,0\n2027-06-02,0,5,0",
    )

    expect result == CommandResult {
      exit_code: 1,
      stderr: "paddy: connections.csv: water can't run in a circle: Lower -> Upper -> Lower\n",
    }
  })
}

test "a gap in the forecast is a mistake" with scenarios {
  with_farm(() => {
    result = run_on(
      "Upper,2000,150,100,3,2027-05-30\nLower,500,150,100,3,2027-05-30",
      "from,to\nUpper,Lower",
      "growing,30,40,40",
      "date,rain_mm,evaporation_mm,canal_m3\n2027-06-01,30,5,0\n2027-06-03,0,5,0",
    )

    expect result == CommandResult {
      exit_code: 1,
      stderr: "paddy: forecast.csv: 2027-06-03 isn't the day after 2027-06-01, on line 3\n",
    }
  })
}
