# Notes

## Open questions about the spec
1. Should a bund come before a crop that's short while the water is held back? Rarely, a change to one
   turn would spare a bund and leave no crop shorter, but keep spare water from a short crop. Today
   rules 6 and 7 come first, and the spill stays.
2. Should a storm have more rounds than five, or fewer? Going back for them is the main reason that
   about one wet season in fifteen still takes over ten seconds. But running out of them leaves a spill
   larger than rule 14 allows in about one drawn scheme in a million. Today it has five, as before.

## Rules that must always hold
1. No turn puts a paddy over its bund, counting that day's rain and everything else that flows in.
2. No water appears or vanishes. What leaves one field arrives in the next, whatever their sizes.
3. The plan can be carried out: it takes no more than the canal has that day, lets out no more than
   a field holds, and moves water only along the listed connections. No day's turns ask a gate or
   the ditch for more than it can carry, and a turn is only safe within those limits.
4. Every day on which a field is too shallow, too deep or overtopped is named, with the field.
5. No field is left outside its range when a safe turn that day would help it and harm no other,
   unless that's to spare a bund from later rain.
6. No crop ends a day too shallow while a field that could safely supply it ends that day above its
   own minimum. A field with no crop has a minimum of zero.
7. A crop that ends a day too shallow has let out no more by that day's turns than it took in by them.
8. No planting goes short for the sake of a top-up.
9. No planting goes short when other flooding days for two fields would give it enough and harm no
   other target. Rules 6 and 7 come before this, and README.md gives its limits.
10. If every field always wants standing water, and some plan within the limits meets every target
    with no spill, so does this one.
11. An emptying changes no wanted range but that field's on that day.
12. Every target that's missed for the sake of an emptying is named.
13. No day's turns carry water from the canal through to the ditch.
14. No bund is overtopped that changing one turn would spare, if that leaves no crop shorter, no other
    spill larger, and no field further over its bund from its own rain. Rules 6 and 7 come before this.

## Other rules
- Water that leaves a paddy makes no room in it that day. So a bund holds in whichever order the
  gates are opened, but a field above a full paddy may wait a day to drain.
- Rain over a bund spills along the field's first listed outlet, where it counts as flowing in. From
  a field with no outlet it leaves the scheme, and counts against the ditch's limit.
- For a miss's reason, every gate is used up on a day of 0 hours, and a field with no crop has its
  bund as its maximum.
- Spills alone may pass the ditch's limit. Then no turn drains to it, and the day's heading shows
  more than the limit.
- The ditch's room may go to a field that has to be lowered for a storm, while another stays too deep.
- A flooding starts seven days ahead at most, however small the gate.
- An earlier day's target comes before a later one's: no field goes short today to save for tomorrow.
- To spare a bund from forecast rain, a field may be left too deep on the days before. It's never
  drained below its range for that, so a large enough storm is reported as overtopping it.
- Water that's held back for a storm serves any crop below that's short in the meantime. After five
  rounds of that, more is only held back near such a crop if that crop can keep it until the storm.
- Before a storm, a field may be lowered into any other, even a dry one, but not into one that would
  then be overtopped in its place. Stopping one spill can make room to stop another, and the fields
  are gone over five times at most for that.
- Water that would still spill goes ahead into the fields that the spill would run through, furthest
  first, even if that leaves them too deep. Each keeps room for its own rain, and spills no more than
  it would have. Beyond that the spill stays, since a forecast can be too high. If that room is
  scarce, the smallest spill has it first.
- A field's own water is what it would hold if that day's gates stayed shut, including what earlier
  turns brought it. Only the part above its minimum, after the day's losses, may go to others, and
  that part is stored ahead for short crops below. Nor does a field give up room that it needs itself.
- What a day's turns bring a field is shared, so one that passes water on may go short with the one
  below.
- Rain is taken to fall before any gate opens, so draining that day doesn't prevent a spill.
- A dry field soaks away surplus ahead of time only to spare a bund, and not to keep another field in
  range or to empty it.
- A dry field is flooded up to seven days before it wants water, if it would otherwise be short. That
  uses spare water, which goes to the fields upstream first. A wet night in between doesn't prevent
  the flooding, and a field isn't flooded if one above is, and can store enough for both.
- Water is spare for a planting if no target up to the planting day needs it, and so is the room that
  it takes under a bund. The canal's unused water is taken first, then top-ups, and then what would
  dry up in a harvested field.
- What would dry up in a harvested field goes to a short crop or a planting however long after, the
  earliest first. The same goes for a field whose stage wants no water, or that's over a week from
  planting. Which nights such a field stays wet on isn't always the best choice.
- Water that stands in a field in the week before its planting, or before its crop first wants any,
  needn't go early to a crop below, and may dry up there.
- A planting counts as short while a crop that it shares water with is short, that day or in the six
  days after. Its flooding starts on the latest day that gives enough for them all, but no more than
  seven days before the shortage.
- If a planting still counts as short, two fields may each be flooded from any of the seven days
  before their own plantings, or not ahead at all. That's done if it ends one crop's shortage that
  day, and leaves no target up to that day further off. Coming closer isn't enough. Either field may
  store water for the other, even if it needs no flooding for itself.
- What such a change brings is shared like any other water, with an earlier day's short crop first.
  So a shortage may end up smaller, along with others, rather than ended.
- For that change, a crop shares water with a planting if water or room that the planting has, or
  could have had in the week before, is what the crop lacks. Having gates on a canal with enough for
  both isn't sharing.
- A day's flooding is changed in pairs 50 times at most, however often that day is planned again.
- Water that's stored for a planting serves any crop that's short while it stands there, through
  other fields if need be, and enough is taken for both. If the canal, the bunds or the gates don't
  allow that, the earlier day comes first. What's left on the planting day is the planted field's own
  water. A crop that was short before the flooding catches up no faster than its gates allow.
- Apart from such a pair, an empty field isn't flooded only to store water for others. It may be
  wanted dry.
- A field with no crop may be used to pass on or hold water, up to its bund.
- A field that has run dry counts as shorter by the losses that it had no water for. In a deep
  shortage, water may be spread so thin that it's gone by evening.
- A field that runs dry loses only what it holds, to evaporation first.
- Water is saved where the last seven days' turns allow: surplus is passed on, and a turn is cut back
  rather than drained later.
- A range that doesn't fit under a field's bund is accepted, and reported as a missed target. A
  starting depth above the bund is refused.
- On its `empty_on` date a field wants 0 mm, crop or no crop. That comes before every other field's
  maximum that day, but after the bunds and every earlier day's target.
- An emptied field's water goes first to short crops, and then wherever it leaves no field too deep.
  The fields at its outlets share the rest, until they're equally too deep. They pass on what they
  can, but make no other field too deep by it.
- An emptied field keeps what that day's losses take, unless a crop is short of it, that day or later.
  The canal's water is used first.
- An emptying gives way to a bund in later rain. Just enough is held back, and the field is named as
  too deep. Water for a storm is only held in an emptied field if leaving other fields too deep, from
  that day on, wouldn't spare the bund. The earlier of two emptyings comes first, whether or not the
  fields can be refilled.
- Fields that are emptied on one day share room like any deep fields. Neither is made deeper for the
  other's sake.
- Refilling an emptied field isn't a planting, and no flooding keeps a field wet on its emptying day.
- For the reason that an emptying is missed, a way may end at any field that isn't being emptied,
  however deep.
- Fields are printed upstream first. Volumes are exact, depths are rounded to the nearest 0.1 mm, and
  the size of a miss is rounded up.
- A scheme is refused if its area in square metres, times one more than its days, passes 4 trillion.
