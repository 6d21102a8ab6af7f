# Paddy Water Balance Planner

`paddy` plans irrigation turns for connected rice paddies. For each day of a forecast it prints which
field gets water or drains, how much, and the depths that result. It ends with a water balance, and
the fields and days whose targets it couldn't meet.

    stet build
    tmp/main example

Here is one day of that plan. A storm has left three fields too deep, and they stay so, because
Hollow can take only 45 mm more (20 + 85 + 45 is its 150 mm bund).

    2027-06-07: 0 of the canal's 250 m3 used
      Turn  From    To         m3  mm out  mm in
      1     Top     Middle   24       6.0    9.6
      2     Middle  Hollow   44      17.6   36.7
      3     East    Hollow   10       3.3    8.3
      4     Hollow  ditch   152.4   127.0      -

      Field   Stage      Wanted  Start  Rain    In    Out  Lost    End
      Top     tillering   30-70   30.0  85.0     -    6.0   5.0  104.0  too deep
      Middle  tillering   30-70   30.0  85.0   9.6   17.6   4.0  103.0  too deep
      East    tillering   30-70   30.0  85.0     -    3.3   8.0  103.7  too deep
      Hollow  seedling    20-40   20.0  85.0  45.0  127.0   3.0   20.0

It exits with 0 when it has printed a plan, even one that misses targets, with 1 for a mistake in a
file, with 2 for a wrong command line or an unreadable file, and with 3 if output was lost.

A season of 120 days usually takes a few seconds for 200 fields, wet or dry. Some take much longer, as
the [limits](#limits) say.

## The files
The folder holds four CSV files, as [example/](example) does. Other columns are ignored, but no
two may have the same name. Capitals make no difference to a name. One that has just the letters and
digits of an optional column of that file, such as `empty on` or `GateHours`, is refused with the right
spelling. Other misspellings, such as `emty_on`, are ignored like any other column.

| File | Columns | Each row is |
|-|-|-|
| fields.csv | `field,area_m2,bund_mm,start_mm,seepage_mm,planted` | a field, with its daily seepage |
| connections.csv | `from,to` | a gate from a field or `canal`, to a field or `ditch` |
| stages.csv | `stage,days,min_mm,max_mm` | a growth stage, in order from the planting date |
| forecast.csv | `date,rain_mm,evaporation_mm,canal_m3` | a day to plan, with no gaps |

Dates look like 2027-06-01. Areas are whole square metres, up to 10,000,000. Depths run from 0 to
10,000 mm, with up to two decimal places. A field may have several inlets and outlets, or none, but
water can't run in a circle.

Three optional columns say what the gates and the ditch can carry. A missing one counts as blank.

| File | Column | It holds | Blank means |
|-|-|-|-|
| connections.csv | `m3_per_hour` | what the gate passes fully open: above 0, up to 1,000,000, with up to two decimal places | no rate |
| forecast.csv | `gate_hours` | the whole hours that gates can be open, from 0 to 24 | 24 |
| forecast.csv | `ditch_m3` | the most that the ditch takes, written like `canal_m3` | any amount |

Each gate passes at most its rate times the day's hours. One with no rate passes any amount, except
that at 0 hours no gate opens. Spills don't pass through gates. Those to the ditch count first and are
never refused, and turns share what's left.

If any gate has a rate, each turn shows its `Time` with the gate fully open, rounded down to the
minute, or `-` for a spill or a gate with no rate. A day's heading shows any limit on the ditch.

    2027-06-01: 0 of the canal's 0 m3 used, 50 of the ditch's 50
      Turn   From  To     m3  mm out  mm in   Time
      spill  Flat  ditch  40    40.0      -      -
      1      Flat  ditch  10    10.0      -  10:00

A miss is put down to these limits if the field has ways to be helped, and a used-up limit blocks
every one. A way is a chain of gates, and each field that it enters has room under its bund. For a
shallow field it starts at the canal, if that has water left, or at a field above its minimum. For a
deep one it ends at the ditch, or at a field below its maximum. For an emptied one it may end at any
field that isn't being emptied too. The reason is `the ditch takes no more` if only the ditch blocks
one of them, and otherwise `the gates pass no more`.

## Emptying a field for a day
fields.csv may have a column `empty_on`, which holds a date or is blank. On that date the field is
emptied, whether or not it has a crop. A date outside the forecast does nothing.

    2027-06-01: 0 of the canal's 100 m3 used
      Turn  From   To     m3  mm out  mm in
      1     Upper  Lower  32    32.0   16.0

      Field  Stage     Wanted  Start  Rain    In   Out  Lost   End
      Upper  emptying     0-0   40.0     -     -  32.0   8.0   0.0
      Lower  growing    40-40   40.0     -  16.0     -   8.0  48.0  too deep

- **It ends the day at 0 mm.** What the day's losses would take is left to them, unless a crop below
  needs it and the canal can't supply it. Other water may still pass through.
- **It comes before every other field's maximum that day.** The fields at its outlets take what can go
  nowhere else, until they're equally too deep. They pass on what they can without leaving another
  field too deep.
- **Bunds, limits and earlier days still come first.** The field is lowered ahead of time only within
  its range, and water may be held in it to spare a bund from later rain. If it's left wet, it's named
  as too deep. Fields that are emptied on the same day share scarce room equally. Otherwise the earlier
  emptying comes first, even if the field can't be refilled.
- **The other days keep their ranges.** The field is refilled the next day like any other that's
  short, and its stages aren't put back.

## How it plans
- **A day** goes in this order: rain falls, anything over a bund spills along the field's first
  listed outlet, the turns are taken as numbered, and evaporation and seepage come off. The wanted
  range applies to what's left. A field with no crop has no range.
- **Bunds come first.** A field only takes water if its starting depth, the rain and all that flows
  in fit under its bund together. What leaves it that day isn't counted as room.
- **Water that would spill is sent ahead** into a field that the spill would reach anyway, as far as
  that field keeps room for its own rain. A forecast can be too high, so beyond that the spill stays.
- **Canal water isn't let straight out.** No day's turns carry it through the fields to the ditch.
- **It looks ahead.** Within their ranges, it fills fields before the canal closes and lowers them
  before a storm. A field that's due a turn is filled toward the middle of its range.
- **It looks ahead for the limits too.** It fills a field before a day with few hours, floods earlier
  through a small gate, up to seven days ahead, and lowers earlier before a storm or a full ditch. A
  dry field is only used to hold that water ahead of time if that spares a bund.
- **A dry field is flooded ahead of planting** if it would otherwise be short. While that water
  stands there it serves any crop below that needs it, and enough is taken for both. If there isn't
  enough, the earlier day comes first, and the newly planted field goes short.
- **Two plantings are flooded together** if one at a time leaves a crop short on a planting day, or in
  the six after. Each may be flooded from any of the seven days before its planting, or not ahead at
  all, and either may store water for the other. The plan takes such a choice if it ends the shortage
  and leaves no target up to that day further off. Only the planting date counts for this. If the
  first stage wants no standing water, fields are flooded one at a time for the day that they want it.
- **Where three or more plantings compete,** the best combination may not be found. Only two are
  changed at a time, among the eight nearest the short crop, and each day's search has a fixed amount
  of effort. In a large scheme that can also run out when many older crops are short at once.
- **A top-up gives way to a planting.** Water that no target up to the planting day needs is spare
  for flooding, and so is the room that it takes under a bund.
- **Water isn't left to dry up in an empty field** if a crop that's short later could have had it,
  except in the week before that field is planted, or before its crop first wants any.
- **A crop keeps its own water,** which is what it would hold if the day's gates stayed shut. Only the
  part above its minimum goes to others. What the day's turns bring it is shared.
- **A storm gets five rounds at most.** Water that's held back for it serves any crop that's short in
  the meantime, and then more is held back. After five rounds, a spill may remain or a field may stay
  too deep, and that's reported like any other miss.
- **Scarce water** goes to the fields furthest below their ranges, until they're equally short, to
  within a millimetre where the gates allow. Scarce room downstream, or in the ditch, is shared in
  the same way.

## Limits
[REVIEWS.md](REVIEWS.md) has examples of these:
- Before a storm, a harvested field may be let into a crop, which is then too deep for nothing.
- A little water may be drained to the ditch some days before a crop is short of it.
- A field isn't emptied ahead into a dry one, even if no gate can open on its emptying day.
- Water may dry up in the week before a field's planting, or before its crop first wants any, while a
  crop below goes short.
- An emptying can cost an earlier day's target, by taking away the reason for a flooding that would
  have served that day too.
- More canal water can give a worse plan, since an empty field only stores for others as one of a pair.
- Harvested fields can dry up while a crop below goes short.
- If a later stage lets the fields dry, and the canal or the gates can't refill them, even 200 fields
  can take minutes.

There are others:
- A misspelt column is ignored, unless it has just the letters and digits of an optional one.
- When a storm has used up its five rounds, a spill may remain that a change to one turn would make
  smaller. That happened in about four of a million drawn schemes, and in three of the four the change
  would have kept water from a short crop.
- About one wet season in fifteen takes over ten seconds for 200 fields, and the slowest took half a
  minute. Most of those are planned again from their first weeks for storm after storm.
- 1,000 fields take from seconds to minutes. Heavy storms, a small ditch, many emptyings, or many
  plantings with too little water can each make a season take several times as long.

## What's proved, and what's tested
The planner proposes the turns, and a ledger replays them. It's proved that in any plan whose report
is printed:
- No field goes over its bund on a day when a turn sends it water, counting that day's rain, spills and
  other turns.
- A field spills just what the rain and the spills from above put over its bund. That goes along its
  first outlet, or leaves the scheme if it has none.
- Every field's account adds up exactly, each day starts from the one before, and the total changes
  only by rain, the canal, the losses and what goes to the ditch.
- Turns use only the listed gates, and take no more than the canal has. Taken as numbered, none lets
  out more than its field holds.
- A day's turns ask no gate for more than its rate times the day's hours, and there are none on a day
  of 0 hours. They send the ditch no more than the day's spills leave of its limit.
- The list of missed targets has every field and day that's too shallow, too deep or overtopped, and
  no others. Each entry has the amount of its worst day. That includes an emptying that's missed, and
  any miss that an emptying causes.
- A field's target is 0 mm on its `empty_on` date. On every other day it's what its stage wants,
  whichever other fields are emptied.

The rules about turns hold because the ledger checks them on every run. If the planner broke one, the
program would stop with no plan. It's also proved that the ledger accepts any day's turns that keep
those rules, and that the planner never loops forever. It may still be slow, or crash.

It isn't proved that the plan is a good one: that it meets a target, empties a field, or leaves room
under a bund for a later day's rain. Nor do the proofs cover reading the files, or laying the plan out
as text.

These are only tested, on random seasons of up to 24 fields and 20 days, with and without limits and
emptyings. A safe change is one that keeps the proved rules about turns:
- The planner doesn't crash, and the ledger accepts its turns.
- No field is too shallow when a safe change to that day's turns would help it and harm no other. So
  no crop is short while a field that could supply it is above its minimum.
- A crop that ends a day too shallow has let out no more by that day's turns than it took in.
- If a field is too deep although such a change would help, that water could reach a field that later
  rain fills to its bund. Nor could the change be made up for on later days without a spill or a
  worse miss. A storm that takes two or more of its five rounds can break this.
- No bund is overtopped that earlier turns could have spared without making a field short or
  overtopping another. This leaves out holding water back where a short crop could take it, as in a
  field that's emptied and can't be refilled.
- From the last rain on, no field gains water or room by a day's turns that could have gone to one
  that's over a millimetre further from its range. A field that's filled to its bund is only held to
  that for water on the last day. Sharing before rain, and between days, has only examples. An
  emptied field shares room only with another.
- An emptied field keeps no water that a safe change could let out, however deep that leaves other
  fields from that day on. Before rain, this leaves out holding water back where a short crop could
  take it, and a storm that takes several rounds can break it.
- An emptied field's losses aren't let out while the same water goes to the ditch that day.
- No day's turns carry water from the canal through to the ditch.

These are tested on smaller random schemes, also with and without limits, or by examples:
- No change to one turn would make a spill smaller, and leave no crop shorter, no other spill larger,
  and no field further over its bund from its own rain. Random schemes test this for up to 6 fields and
  8 days, with emptyings too. It leaves out a change after which a short crop could have had more that
  day, or lets out its own water.
- An emptying costs no target of the days before it, and on a day with none, no turn leaves a field
  further past its maximum. Random schemes test this for growing crops with no rain. That the fields
  at its outlets end up equally deep has only an example.
- An emptied field keeps its losses if the canal has enough for every crop. Random schemes test this
  with no rain or limits.
- If every field wants standing water on every day, and some plan within the limits meets all the
  targets with no spill, so does this one.
- No crop is short of water that dried up in an empty field, outside the week before its planting.
  Random schemes test this for up to 8 fields and 20 days with no rain, and only for what the field
  lost on a day that it ended dry. It leaves out water that a short crop, full to its bund, would have
  to store and let out again.
- Enough is stored for a planting and the crops below it, if the canal, the bunds and the gates allow.
  Random schemes test this for one planting, with no rain and exact depths, leaving out a crop that was
  already short and is catching up through a used-up gate. Other cases have only examples.
- No crop is short in the days after a planting, if flooding that field from some day would meet every
  target. Random schemes test this for one planting in eight dry days, with no miss before it.
- A planting isn't short if flooding it from another day, or taking back a top-up, would bring it
  closer and harm no other. Random schemes test this for one planting with no rain, against plans that
  have the same misses on earlier days, and keep harvested fields wet on the same nights.
- No planting, or crop that it could give water to, is short if other flooding days for two fields
  would end that and harm no other. Random schemes test this for two plantings among up to 4 fields,
  in up to 14 days with no rain, against plans that keep the other fields wet on the same nights.
  Pairs in a scheme of 200 fields have only examples.
- Where targets are missed after the last rain, no safe change to that day's turns would bring the
  fields closer in total (a dry field's unmet losses count as shortfall).
- Reading the files, including which outlet is listed first, each miss's cause, each turn's time, and
  the printing, including an emptied field's row. A script replays printed seasons of 200 fields
  against their input.
- Six wet seasons of 200 fields are each planned in ten seconds, and slow/many_wet_seasons.py times 48
  more. On small random networks, the quick searches move water just as a plain search would.
