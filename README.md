# Paddy Water Balance Planner

Rice grows in paddies, which are flooded fields enclosed by low earth banks called *bunds*. Water
comes from a canal, often runs from one field into the next, and leaves by a ditch. A set of such
fields is an irrigation *scheme*.

This command plans a scheme's water for its manager. For each day of a weather forecast it prints the
*turns*, each of which opens one gate to let a set amount of water through. It tries to keep every crop
within the range of depths that its growth stage wants, which is that field's *target*. It never plans
a turn that would put a field over its bund. If a target can't be met, it names the field and the days.

## Planning a scheme
A scheme is a folder of four CSV files. These are the ones in [example/](example).

**fields.csv** gives each field's area, the height of its bund, its starting depth, the depth that
soaks away from it each day, and its planting date.

    field,area_m2,bund_mm,start_mm,seepage_mm,planted
    Top,4000,200,55,3,2027-05-10
    Middle,2500,180,45,2,2027-05-20
    East,3000,180,40,6,2027-05-10
    Hollow,1200,150,35,1,2027-05-28

**connections.csv** lists the gates. Each leads from a field or the `canal`, to a field or the `ditch`.
A field may have several inlets and outlets, or none, but water can't run in a circle.

    from,to
    canal,Top
    canal,East
    Top,Middle
    Middle,Hollow
    East,Hollow
    Hollow,ditch

**stages.csv** gives the crop's growth stages, in order from the planting date. A field has no crop
and no range before it's planted, or after the last stage.

    stage,days,min_mm,max_mm
    seedling,14,20,40
    tillering,30,30,70
    flowering,35,50,100
    ripening,20,20,50
    drying,10,0,0

**forecast.csv** has a row for each day to plan, with no gaps. Its last column is what the canal can
supply.

    date,rain_mm,evaporation_mm,canal_m3
    2027-06-01,0,5,150
    2027-06-02,0,5.5,0
    2027-06-03,0,6,0
    2027-06-04,0,6,0
    2027-06-05,0,6,20
    2027-06-06,0,5,250
    2027-06-07,85,2,250
    2027-06-08,12,3,250
    2027-06-09,0,4,250

To build the program and plan that scheme, run these at the top of the project:

    stet build
    tmp/main example

Here is one day of the plan. A storm has left three fields too deep, and they stay so, because Hollow
can take only 45 mm more (20 + 85 + 45 is its 150 mm bund).

    2027-06-07: 0 of the canal's 250 m3 used
      Turn  From    To         m3  mm out  mm in
      1     Top     Middle   24       6.0    9.6
      2     Middle  Hollow   44      17.6   36.7
      3     East    Hollow   10       3.3    8.3
      4     Hollow  ditch   152.4   127.0      -

      Field   Stage      Wanted  Start  Rain    In    Out  Lost    End
      Top     tillering   30-70   30.0  85.0     -    6.0   5.0  104.0  too deep
      Middle  tillering   30-70   30.0  85.0   9.6   17.6   4.0  103.0  too deep
      East    tillering   30-70   30.0  85.0     -    3.3   8.0  103.7  too deep
      Hollow  seedling    20-40   20.0  85.0  45.0  127.0   3.0   20.0

The plan ends with a balance of all the water, and then the targets that it missed.

    Missed targets
      Field   First day   Last day    Problem      Worst mm  Why
      Top     2027-06-04  2027-06-05  too shallow      12.0  the canal has no more
      Top     2027-06-07  2027-06-08  too deep         34.0  no safe room downstream
      Middle  2027-06-04  2027-06-05  too shallow      12.9  the canal has no more
      Middle  2027-06-07  2027-06-08  too deep         33.0  no safe room downstream
      East    2027-06-04  2027-06-05  too shallow      12.0  the canal has no more
      East    2027-06-07  2027-06-08  too deep         33.7  no safe room downstream
      Hollow  2027-06-04  2027-06-05  too shallow      12.0  the canal has no more

The command exits with 0 when it has printed a plan, even one that misses targets. It exits with 1 for
a mistake in a file, with 2 for a wrong command line or an unreadable file, and with 3 if output was
lost.

### More about the files
Areas are whole square metres, up to 10,000,000. Depths run from 0 to 10,000 mm, with up to two decimal
places. Four more columns are optional, and leaving one out is the same as leaving it blank.

| File | Column | It holds | Blank means |
|-|-|-|-|
| connections.csv | `m3_per_hour` | what the gate passes fully open: above 0, up to 1,000,000, with up to two decimal places | any amount |
| forecast.csv | `gate_hours` | the whole hours that gates can be open, from 0 to 24 | 24 |
| forecast.csv | `ditch_m3` | the most that the ditch takes, written like `canal_m3` | any amount |
| fields.csv | `empty_on` | a date on which the field is to be emptied | never |

A gate passes at most its rate times the day's hours, and at 0 hours no gate opens. If any gate has a
rate, the plan shows how long each turn takes. A day's heading shows any limit on the ditch.

An *emptying* makes a field's target 0 mm for one day, whether or not it has a crop, even if that
leaves the fields below too deep. Its stages aren't put back, so it's refilled the next day if its crop
wants water. A date outside the forecast does nothing.

Capitals make no difference to a column's name, and no two columns may have the same one. A name with
just the letters and digits of one of that file's optional columns, such as `empty on`, is refused with
the right spelling. Any other column is ignored, even a misspelling such as `emty_on`.

## How it plans
- **A day begins with its rain.** Anything over a bund *spills* along the field's first listed outlet,
  and that field is reported as overtopped. Then the turns are taken as numbered, and evaporation and
  seepage come off. The target applies to what's left.
- **Spills can't be refused.** They don't pass through gates, and they count first against the ditch's
  limit.
- **Bunds come first.** A field only takes water if its starting depth, the rain and all that flows in
  fit under its bund together. What leaves it that day isn't counted as room, so the bund holds in
  whichever order the gates are opened.
- **It looks ahead.** Within their ranges, it fills fields before the canal closes or the hours are
  few, and lowers them before a storm or a full ditch. But no field goes short today to save for
  tomorrow.
- **A field that needs water gets a *top-up*,** toward the middle of its range, so that it can go some
  days without a turn.
- **A dry field is flooded up to a week before planting** if it would otherwise be short.
- **Water may be held back before a storm,** leaving a field too deep to spare a bund below. The days
  before the storm may then be planned again. That's a *round*, and a storm gets five at most.
- **Scarce water goes to the fields furthest below their ranges,** until they're equally short, to
  within a millimetre where the gates allow. Scarce room downstream, or in the ditch, is shared in the
  same way.

[NOTES.md](NOTES.md) has the finer rules.

## Known limits
The plan isn't always the best one:
- When a storm has used up its rounds, a spill may remain that a change to one turn would make smaller.
  That happened in about four of a million random schemes.
- Before a storm, a field may be left deeper than it has to be, even on its emptying day. For example,
  a harvested field may be let into a crop for nothing.
- A crop may go short of water that was drained to the ditch some days before, or that dried up in a
  harvested field, or in one that was within a week of wanting water.
- A field isn't emptied ahead into a dry one, even if no gate can open on its emptying day.
- An emptying can cost an earlier day's target, by taking away the reason for a flooding.
- More canal water can give a worse plan, since an empty field seldom stores water for others.
- The best flooding days may not be found where three or more plantings compete, or where many crops
  in a large scheme are short at once.

A season of 120 days usually takes a few seconds for 200 fields, but some are slow:
- About one wet season in fifteen takes over ten seconds, and the slowest took about half a minute.
  Most of those are planned again for storm after storm.
- If a later stage lets the fields dry, and the canal or the gates can't refill them, it can take
  minutes.
- A scheme of 1,000 fields takes from seconds to minutes. Heavy storms, a small ditch, many emptyings,
  or many plantings with too little water can each make a season take several times as long.

## What's proved, and what's only tested
The planner proposes the turns, and a ledger replays them. It's proved that in any plan whose report
is printed:
- No field goes over its bund on a day when a turn sends it water, counting that day's rain, spills and
  other turns.
- A field spills just what the rain and the spills from above put over its bund. That goes along its
  first outlet, or leaves the scheme if it has none.
- Every field's account adds up exactly, each day starts from the one before, and the total changes
  only by rain, the canal, the losses and what goes to the ditch.
- Turns use only the listed gates, and take no more than the canal has. Taken as numbered, none lets
  out more than its field holds.
- A day's turns ask no gate for more than its rate times the day's hours, and there are none on a day
  of 0 hours. They send the ditch no more than the day's spills leave of its limit.
- The list of missed targets has every field and day that's too shallow, too deep or overtopped, and
  no others. Each entry has the amount of its worst day. That includes an emptying that's missed, and
  any miss that an emptying causes.
- A field's target is 0 mm on its `empty_on` date. On every other day it's what its stage wants,
  whichever other fields are emptied.

The rules about turns hold because the ledger checks them on every run. If the planner broke one, the
program would stop with no plan. It's also proved that the ledger accepts any day's turns that keep
those rules, and that the planner never loops forever. It may still be slow, or crash.

It isn't proved that the plan is a good one. That's only tested, by examples and on random schemes of
up to 24 fields and 20 days. The tests check that:
- The planner doesn't crash, and the ledger accepts its turns.
- No field is left too shallow, too deep or overtopped when a harmless change of turns would help it.
- A crop that ends a day short has let out no more than it took in, and scarce water and room are shared.
- Plantings are flooded in time, and spare water goes to the crops that need it.
- An emptied field lets out all that it safely can.
- No day's turns carry water from the canal through to the ditch.
- If every field always wants standing water, and some plan meets every target with no spill, so does
  this one.

Each test in [src/planner_tests/](src/planner_tests) says what it leaves out. Those on deep fields,
spills and emptying are known to fail on rare random schemes.

Reading the files, the reason given for each miss, each turn's time and the layout of the text are
only tested too. Scripts replay the printed plans of 200-field seasons against their input, and check
that six wet ones are each planned in ten seconds.
