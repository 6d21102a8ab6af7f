# Reviews

## 2027-01-07, at ab46c71
I ran the built program on about a million small drawn schemes, with and without limits and
emptyings. A separate script replayed the printed turns, and looked for a better plan by maximum
flow, or by dropping the emptyings or the last day. I also ran 54,000 schemes of up to 16 fields and
45 days, 43 seasons of 100 to 1,000 fields, about 55 odd cells, headers and names, files that were
cut short, doubled or linked, and a full disk. Nothing crashed, no field was overdrawn, and no turn
overtopped a bund on its own day. There are three bugs.

### 1. Emptyings overtop the bund below in a forecast storm
    fields.csv       field,area_m2,bund_mm,start_mm,seepage_mm,planted,empty_on
                     A,1000,150,50,3,2027-05-30,2027-06-01
                     B,1000,150,50,3,2027-05-30,2027-06-02
                     C,1000,150,50,3,2027-05-30,
    connections.csv  from,to
                     A,C
                     B,C
    stages.csv       stage,days,min_mm,max_mm
                     growing,30,30,70
    forecast.csv     date,rain_mm,evaporation_mm,canal_m3
                     2027-06-01,0,5,0
                     2027-06-02,0,5,0
                     2027-06-03,0,5,0
                     2027-06-04,60,5,0

**Right:** no spill. For example, B lets out 22 m3 on 06-02 and is named as 12 mm too deep. Then C
begins the storm at 90 mm and just holds it, and no crop is shorter. NOTES.md says that an emptying
gives way to a bund in later rain, and that just enough is held back. README.md says so too, and
SPEC.md puts a bund before a field that's too deep. With no emptyings, nothing spills.

**It did:** empty both in full, by 42 and 34 m3. C is overtopped by 12 mm on 06-04, and the reason
given is `rain`. README.md allows a spill after a storm's five rounds, but here nothing at all is
held back, and one smaller turn would do.

In 369,000 drawn schemes that end in a storm, 383 spilled where some plan spills nothing and leaves
no crop shorter. All had emptyings, though about a third of the schemes had none. Most had two, but
one is enough. This overtops C by 32 mm, although it holds with A's gate shut and B's used less:

    fields.csv       field,area_m2,bund_mm,start_mm,seepage_mm,planted,empty_on
                     A,4000,150,70,3,2027-05-30,2027-06-01
                     B,4000,150,70,3,2027-05-30,
                     C,2000,120,40,3,2027-02-21,
    connections.csv  from,to,m3_per_hour
                     A,C,
                     B,C,1
    stages.csv       one stage, of 30 days at 20-40 mm
    forecast.csv     from 2027-06-01, rain 0, 0, 10, 0, 0, 0, 80; evaporation 5 and canal 0 each day

### 2. A harvested field is let into a crop, which is left too deep for nothing
    fields.csv       field,area_m2,bund_mm,start_mm,seepage_mm,planted,empty_on
                     A,4000,150,40,3,2027-02-20,
                     B,1000,150,40,3,2027-05-30,
                     C,1000,150,70,3,2027-05-30,2027-06-01
                     D,1000,100,50,3,2027-05-30,
    connections.csv  A to B, B to C, C to D
    stages.csv       one stage, of 30 days at 30-50 mm
    forecast.csv     from 2027-06-01, rain 0, 0, 0, 0, 0, 70; evaporation 5 and canal 0 each day

**Right:** every crop is in range from 06-03 to 06-05. It's enough on 06-03 to send 26 m3 from A to B
and 8 from B to C. The rest dries up in A, and nothing spills or is worse off. That's rule 5.

**It did:** send 48 and 30 m3. C is 22, 14 and 6 mm too deep on those days, for `no safe room
downstream`. This may be the gap that README.md names for a storm of several rounds, but rule 5 has no
such exception. I saw 7 needlessly deep plans in 108,000 schemes that end in a storm.

### 3. Water is drained to the ditch three days before a crop is short of it
    fields.csv       field,area_m2,bund_mm,start_mm,seepage_mm,planted
                     A,1000,150,50,5,2027-06-05
                     B,4000,150,50,3,2027-05-30
                     C,1000,150,30,3,2027-02-21
    connections.csv  A to B, B to C, C to ditch
    stages.csv       one stage, of 30 days at 30-50 mm
    forecast.csv     from 2027-06-01, rain 0, 0, 0, 0, 0, 0, 30; evaporation 5 and canal 0 each day

**Right:** nothing goes to the ditch, since no field has to be lowered. If A gives B 32 m3 on 06-01 and
8 on 06-02, B is 2 mm less short from 06-04 on, and no field is worse off. NOTES.md says that water is
saved where the last seven days' turns allow.

**It did:** send 40 m3 from A to B on 06-01, and 8 of them on through C to the ditch. The harm is small.

### Known gaps, for the owner to decide
- **A mid-season drain can take minutes.** 200 fields in runs of eight took 236 s for 120 dry days.
  The gates passed 10 to 60 m3 an hour, the canal had 9,000 m3 on four days a week, and a stage of 7
  days at 0-0 mm came after tillering. With the example's stages, the same scheme took 19 s.
- **A field isn't emptied ahead into a dry one.** Harvested A holds 70 mm and loses 8 a day, above a
  dry field of the same size with no crop. It's to be emptied tomorrow, when `gate_hours` is 0. No turn
  is planned, and the workers find 54 mm, although all of it could have been let out today.
- **A misspelt optional column is ignored without a word.** With `empty on` or `empty-on` in the
  header, no field is emptied, and the plan can end with "Every target is met".
- **Water dries up in the week before a planting while a crop below goes short.** A (2,000 m2, 20 mm,
  planted on 06-05) is above a crop B (4,000 m2, at its 30 mm minimum). Both lose 8 mm a day, with no
  canal. On 06-01 A is left 8 m3 to lose, so on 06-02 B is 8 mm short, where 6 was possible.
- **So an emptying can cost an earlier day.** A field that's flooded for a later shortage also serves
  the days between. If an emptying takes that shortage away, the flooding goes too. In one scheme, a
  crop was 29 mm short the day before its emptying, against 5.5 mm with no emptying.
- **Rule 9 with no emptyings.** A comment in `limit_own_water` says that a known slip is kept, so that
  such plans stay as they were. I didn't find a scheme that shows it.
