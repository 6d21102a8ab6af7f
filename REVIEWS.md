# Reviews

## 2027-01-07, at ab46c71
I ran the built program on about a million small drawn schemes, with and without limits and
emptyings. A separate script replayed the printed turns, and looked for a better plan by maximum
flow, or by dropping the emptyings or the last day. I also ran 54,000 schemes of up to 16 fields and
45 days, 43 seasons of 100 to 1,000 fields, about 55 odd cells, headers and names, files that were
cut short, doubled or linked, and a full disk. Nothing crashed, no field was overdrawn, and no turn
overtopped a bund on its own day. There are three bugs.

### 1. Emptyings overtop the bund below in a forecast storm
    fields.csv       field,area_m2,bund_mm,start_mm,seepage_mm,planted,empty_on
                     A,1000,150,50,3,2027-05-30,2027-06-01
                     B,1000,150,50,3,2027-05-30,2027-06-02
                     C,1000,150,50,3,2027-05-30,
    connections.csv  from,to
                     A,C
                     B,C
    stages.csv       stage,days,min_mm,max_mm
                     growing,30,30,70
    forecast.csv     date,rain_mm,evaporation_mm,canal_m3
                     2027-06-01,0,5,0
                     2027-06-02,0,5,0
                     2027-06-03,0,5,0
                     2027-06-04,60,5,0

**Right:** no spill. For example, B lets out 22 m3 on 06-02 and is named as 12 mm too deep. Then C
begins the storm at 90 mm and just holds it, and no crop is shorter. NOTES.md says that an emptying
gives way to a bund in later rain, and that just enough is held back. README.md says so too, and
SPEC.md puts a bund before a field that's too deep. With no emptyings, nothing spills.

**It did:** empty both in full, by 42 and 34 m3. C is overtopped by 12 mm on 06-04, and the reason
given is `rain`. README.md allows a spill after a storm's five rounds, but here nothing at all is
held back, and one smaller turn would do.

In 369,000 drawn schemes that end in a storm, 383 spilled where some plan spills nothing and leaves
no crop shorter. All had emptyings, though about a third of the schemes had none. Most had two, but
one is enough. This overtops C by 32 mm, although it holds with A's gate shut and B's used less:

    fields.csv       field,area_m2,bund_mm,start_mm,seepage_mm,planted,empty_on
                     A,4000,150,70,3,2027-05-30,2027-06-01
                     B,4000,150,70,3,2027-05-30,
                     C,2000,120,40,3,2027-02-21,
    connections.csv  from,to,m3_per_hour
                     A,C,
                     B,C,1
    stages.csv       one stage, of 30 days at 20-40 mm
    forecast.csv     from 2027-06-01, rain 0, 0, 10, 0, 0, 0, 80; evaporation 5 and canal 0 each day

### 2. A harvested field is let into a crop, which is left too deep for nothing
    fields.csv       field,area_m2,bund_mm,start_mm,seepage_mm,planted,empty_on
                     A,4000,150,40,3,2027-02-20,
                     B,1000,150,40,3,2027-05-30,
                     C,1000,150,70,3,2027-05-30,2027-06-01
                     D,1000,100,50,3,2027-05-30,
    connections.csv  A to B, B to C, C to D
    stages.csv       one stage, of 30 days at 30-50 mm
    forecast.csv     from 2027-06-01, rain 0, 0, 0, 0, 0, 70; evaporation 5 and canal 0 each day

**Right:** every crop is in range from 06-03 to 06-05. It's enough on 06-03 to send 26 m3 from A to B
and 8 from B to C. The rest dries up in A, and nothing spills or is worse off. That's rule 5.

**It did:** send 48 and 30 m3. C is 22, 14 and 6 mm too deep on those days, for `no safe room
downstream`. This may be the gap that README.md names for a storm of several rounds, but rule 5 has no
such exception. I saw 7 needlessly deep plans in 108,000 schemes that end in a storm.

### 3. Water is drained to the ditch three days before a crop is short of it
    fields.csv       field,area_m2,bund_mm,start_mm,seepage_mm,planted
                     A,1000,150,50,5,2027-06-05
                     B,4000,150,50,3,2027-05-30
                     C,1000,150,30,3,2027-02-21
    connections.csv  A to B, B to C, C to ditch
    stages.csv       one stage, of 30 days at 30-50 mm
    forecast.csv     from 2027-06-01, rain 0, 0, 0, 0, 0, 0, 30; evaporation 5 and canal 0 each day

**Right:** nothing goes to the ditch, since no field has to be lowered. If A gives B 32 m3 on 06-01 and
8 on 06-02, B is 2 mm less short from 06-04 on, and no field is worse off. NOTES.md says that water is
saved where the last seven days' turns allow.

**It did:** send 40 m3 from A to B on 06-01, and 8 of them on through C to the ditch. The harm is small.

### Known gaps, for the owner to decide
- **A mid-season drain can take minutes.** 200 fields in runs of eight took 236 s for 120 dry days.
  The gates passed 10 to 60 m3 an hour, the canal had 9,000 m3 on four days a week, and a stage of 7
  days at 0-0 mm came after tillering. With the example's stages, the same scheme took 19 s.
- **A field isn't emptied ahead into a dry one.** Harvested A holds 70 mm and loses 8 a day, above a
  dry field of the same size with no crop. It's to be emptied tomorrow, when `gate_hours` is 0. No turn
  is planned, and the workers find 54 mm, although all of it could have been let out today.
- **A misspelt optional column is ignored without a word.** With `empty on` or `empty-on` in the
  header, no field is emptied, and the plan can end with "Every target is met".
- **Water dries up in the week before a planting while a crop below goes short.** A (2,000 m2, 20 mm,
  planted on 06-05) is above a crop B (4,000 m2, at its 30 mm minimum). Both lose 8 mm a day, with no
  canal. On 06-01 A is left 8 m3 to lose, so on 06-02 B is 8 mm short, where 6 was possible.
- **So an emptying can cost an earlier day.** A field that's flooded for a later shortage also serves
  the days between. If an emptying takes that shortage away, the flooding goes too. In one scheme, a
  crop was 29 mm short the day before its emptying, against 5.5 mm with no emptying.
- **Rule 9 with no emptyings.** A comment in `limit_own_water` says that a known slip is kept, so that
  such plans stay as they were. I didn't find a scheme that shows it.

## 2027-01-07, a second review, at 07c0e77
The code hasn't changed, so the bugs above are still open. I looked elsewhere: rain on several days in
a row, seasons with no emptyings, wasted turns, and long runs of fields. A separate script replayed
about 400,000 drawn schemes of up to 9 fields and 30 days, and searched each for a better plan. I
compared 39,000 more with copies that had the rows reversed, every field twice, an unrelated field,
half the canal or other gate rates. I also ran 32,000 schemes of up to 30 fields and 70 days, some with
areas from 1 to 10,000,000 m2, about 160 seasons of up to 200 fields or 365 days, and 30 odd files such
as spreadsheets write. Nothing crashed, and in the 100,000 schemes where I compared it, the list of
misses named the right fields and days. There are three more bugs. None needs an emptying or a limit.

### 4. A bund is overtopped that one harmless turn would spare
    fields.csv       field,area_m2,bund_mm,start_mm,seepage_mm,planted
                     A,1000,150,40,3,2027-05-30
                     B,1000,150,30,3,2027-05-30
                     C,1000,150,30,3,2027-05-30
                     D,4000,200,30,3,2027-05-30
    connections.csv  A to C, B to C, C to D
    stages.csv       one stage, of 30 days at 30-70 mm
    forecast.csv     from 2027-06-01, rain 80, 80; evaporation 5 and canal 0 each day

**Right:** the same turns, and 32 m3 from B to C on 06-01. That fits under C's bund, both fields end
the day in range at 70 mm, and B isn't overtopped on 06-02. C isn't overtopped in its place: it has
room for its own rain, and with A's spill it loses 34 m3 either way. Every other spill and miss is the
same too. Rule 5 calls for that turn, and so does README.md's "No bund is overtopped that earlier
turns could have spared without making a field short or overtopping another".

**It did:** give B no turn. B is 32 mm too deep on 06-01, for `no safe room downstream`, while C stands
at 38 mm. On 06-02 B is overtopped by 32 mm, for `rain`. If the owner wants no water sent to a field
that will spill anyway, those two rules have to say so.

### 5. An ordinary wet season takes a minute and a half for 200 fields
    fields.csv       F0 to F199, all dry at the start. Field i has 300 + (3719 i mod 8700) m2, loses
                     1 + (i mod 6) mm to seepage, and is planted (7 i mod 30) days after 2027-06-01.
                     The bunds repeat 100, 120, 200, 150, 150, 200, 120.
    connections.csv  four runs of 50, each field to the next and the last to the ditch; no canal gates
    stages.csv       20 days at 20-40 mm, 40 at 30-70, 40 at 50-100, 20 at 0-0
    forecast.csv     120 days from 2027-06-01, evaporation 4 and canal 0. The rain repeats
                     0, 0, 20, 15, 0, 0, 5, 0, 50, 25, 0, 0, 10, 0, which comes to 1,040 mm.

**Right:** seconds. README.md gives a few for 200 fields, or five times that where water is short or
the ditch is small. It warns of minutes only for heavy storms on 1,000 fields, or for refilling after
a dry stage. Here no day has over 50 mm, the ditch has no limit, and the only dry stage is the last.

**It did:** take 94 s, against 0.2 s with no rain. A drawn season with 1,200 mm on one run of 200
fields took 121 s. Other wet seasons of that size took from under a second to about a minute.

### 6. Canal water is let into a field and straight out to the ditch
    fields.csv       field,area_m2,bund_mm,start_mm,seepage_mm,planted
                     A,1000,150,70,3,2027-05-30
                     B,1000,150,30,6,2027-06-04
                     C,1000,150,0,3,2027-05-30
    connections.csv  A to B, B to ditch, canal to C, C to ditch
    stages.csv       one stage, of 30 days at 20-30 mm
    forecast.csv     from 2027-06-01, canal 0, 0, 420, 0; rain 0 and evaporation 5 each day

**Right:** on 06-03, 36 m3 from the canal to C, and nothing to the ditch. Every depth is the same, and
that's the plan if A and B, which have no connection to C, are left out. NOTES.md says that a turn is
cut back rather than drained later.

**It did:** take 68 m3 from the canal into C, and drain 32 of them to the ditch in the next turn. 62 of
60,000 drawn schemes with no limits or emptyings watered and drained one field on the same day, by up
to 61 m3. I didn't see it cost a target.

### More known gaps, for the owner to decide
- **More canal water can give a worse plan.** Empty A (1,000 m2, planted on 06-06) has the canal gate
  above a crop B (2,000 m2, 20 mm), whose range goes from 0-10 to 50-80 mm on 06-02, when the canal is
  shut. A crop planted on 05-29 has a canal gate of its own. With 120 m3 on 06-01 and 06-03, A stores
  water and B has enough. With 240 m3, none is taken on 06-01, and B is 46 mm short for `the canal has
  no more`. NOTES.md allows it, since an empty field only stores for others as one of a pair.
- **Harvested fields can dry up while a crop goes short.** With two of them above a crop that wants
  50 mm after a mid-season drain, the crop got nothing, although the canal had 338 m3 unused and 40 mm
  of rain fell. Giving every gate a rate of 8 m3 an hour got it 31 mm. NOTES.md says that such a
  field's wet nights aren't always the best choice.
- **The slip in `limit_own_water` can be seen,** though it changed only 5 of 154,000 plans. Here B is
  47 mm short on 06-04. Give the dry, unconnected Z an `empty_on` of 06-01, and B is 40.5 mm short, with
  no field worse off. Should plans with no emptying get that mend too?

      fields.csv       field,area_m2,bund_mm,start_mm,seepage_mm,planted
                       A,1000,100,0,3,2027-06-06
                       B,4000,150,0,3,2027-06-04
                       C,2000,80,0,3,2027-06-03
                       D,1000,100,50,3,2027-05-30
                       E,8000,150,0,3,2027-06-02
                       Z,1000,150,0,3,2027-02-20
      connections.csv  canal to A, A to B, B to C, C to D, D to E
      stages.csv       one stage, of 30 days at 50-80 mm
      forecast.csv     from 2027-06-01, no rain; evaporation 5, 5, 3, 5, 5; canal 140, 140, 140, 140, 0
