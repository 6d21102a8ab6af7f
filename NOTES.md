# Notes
README.md explains the words that are used here, and gives the rules that a new user needs.

## Rules that must always hold
1. No turn puts a paddy over its bund, counting that day's rain and everything else that flows in.
2. No water appears or vanishes. What leaves one field arrives in the next, whatever their sizes.
3. The plan can be carried out: it takes no more than the canal has that day, lets out no more than
   a field holds, and moves water only along the listed connections. No day's turns ask a gate or
   the ditch for more than it can carry, and a turn is only safe within those limits.
4. Every day on which a field is too shallow, too deep or overtopped is named, with the field, even
   if that target is missed for the sake of an emptying.
5. No field is left outside its range when a safe turn that day would help it and harm no other,
   unless that's to spare a bund from later rain.
6. No crop ends a day too shallow while a field that could safely supply it ends that day above its
   own minimum. A field with no crop has a minimum of zero.
7. A crop that ends a day too shallow has let out no more by that day's turns than it took in by them.
8. No planting goes short for the sake of a top-up.
9. No planting goes short when other flooding days for two fields would give it enough and harm no
   other target, within the limits under [Flooding](#flooding).
10. If every field always wants standing water, and some plan within the limits meets every target
    with no spill, so does this one.
11. An emptying changes no wanted range but that field's on that day.
12. No day's turns carry water from the canal through to the ditch.
13. No bund is overtopped that changing one turn would spare, if that leaves no crop shorter, no other
    spill larger, and no field further over its bund from its own rain. README.md gives the limit on
    this, for a storm that has used up its rounds.

Rules 6 and 7 come before rule 9, and before sparing a bund from later rain, as in rule 13.

## Other rules

### Sharing water
- A field's own water is what it would hold if that day's gates stayed shut, including what earlier
  turns brought it. Only the part above its minimum, after the day's losses, may go to others, and
  that part is stored ahead for short crops below. Nor does a field give up room that it needs itself.
- What a day's turns bring a field is shared, so one that passes water on may go short with the one
  below.
- A field that runs dry loses only what it holds, to evaporation first. It counts as shorter by the
  losses that it had no water for, so scarce water may be spread so thin that it's gone by evening.
- Water is saved where the last seven days' turns allow: surplus is passed on, and a turn is cut back
  rather than drained later.
- A field with no crop may pass on or hold water, up to its bund.
- What would dry up in a field that wants no water goes to a short crop or a planting however long
  after, the earliest first. Which nights such a field stays wet on isn't always the best choice. In
  the week before its planting, or before its crop first wants any, the water may be left to dry up.

### Storms and spills
- Because water that leaves a field makes no room in it that day, a field above a full one may wait a
  day to drain.
- A spill counts as flowing into the field that it reaches. From a field with no outlet it leaves the
  scheme, and counts against the ditch's limit. If spills alone pass that limit, no turn drains to the
  ditch, and the day's heading shows more than the limit.
- To spare a bund, fields may be left too deep on the days before, and the ditch's room may go to a
  field that has to be lowered while another stays too deep. No field is drained below its range for
  that, so a large enough storm is reported as overtopping it.
- A field may be lowered into any other, but not into one that would then be overtopped in its place.
  A dry field takes water ahead of time only to spare a bund, and not to keep another field in range
  or to empty it.
- Water that would still spill goes ahead into the fields that the spill would run through, furthest
  first, even if that leaves them too deep. Each keeps room for its own rain, and spills no more than
  it would have. Beyond that the spill stays, since a forecast can be too high. If that room is
  scarce, the smallest spill has it first.
- Stopping one spill can make room to stop another. The fields are gone over five times at most for that.
- Water that's held back for a storm serves any crop below that's short in the meantime, and then more
  is held back in another round. After the storm's five rounds, more is only held back near such a
  crop if that crop can keep it until the storm.

### Flooding
- A dry field is flooded ahead if it would be short when it first wants water, or if a crop that it
  shares water with would be, that day or in the six after. The flooding starts on the latest day that
  gives enough for them all, and at most seven days before the shortage, however small the gate. A wet
  night in between doesn't prevent it.
- A field isn't flooded if one above is, and can store enough for both. Except as one of a pair, an
  empty field isn't flooded only to store water for others, since it may be wanted dry.
- Flooding uses the water, and the room under the bunds, that no target up to the planting day needs.
  The canal's unused water is taken first, then top-ups, and then what would dry up in a field that
  wants none. It goes to the fields upstream first.
- The stored water serves any crop that's short while it stands there, through other fields if need
  be, and enough is taken for both. If the canal, the bunds or the gates don't allow that, the earlier
  day comes first. What's left on the planting day is the planted field's own water. A crop that was
  short before the flooding catches up no faster than its gates allow.
- If flooding one field at a time leaves a shortage, a pair of fields may each be flooded from any of
  the seven days before their own plantings, or not ahead at all. Either may store water for the
  other, even if it needs none itself. That's done if it ends one crop's shortage that day, and leaves
  no target up to that day further off. Coming closer isn't enough. What it brings is then shared like
  any water, with an earlier day's short crop first, so the shortage may only end up smaller.
- A pair is only changed for a crop that was planted that day or in the six before, or for one that
  lacks water or room which such a planting has, or could have had in the week before. Having gates on
  a canal with enough for both isn't sharing. Only the planting date counts, so if the first stage
  wants no standing water, fields are flooded one at a time for the day that they want it.
- A pair is chosen among the eight fields nearest the short crop. Each day's search has a fixed amount
  of effort, and changes pairs 50 times at most, however often that day is planned again.

### Emptying
- An emptying comes before every other field's maximum that day, but after the bunds, the limits and
  every earlier day's target. So the field is lowered ahead of time only within its range.
- Its water goes first to short crops, and then wherever it leaves no field too deep. The fields at its
  outlets share the rest, until they're equally too deep. They pass on what they can, but make no
  other field too deep by it. Other water may still pass through the emptied field.
- The field keeps what that day's losses take, unless a crop is short of it, that day or later, and
  the canal can't supply it.
- An emptying gives way to a bund in later rain, but only if leaving other fields too deep, from that
  day on, wouldn't spare the bund. Just enough is held back.
- The earlier of two emptyings comes first, whether or not the fields can be refilled. Those on one day
  share room like any deep fields, and neither is made deeper for the other's sake.
- The field is refilled like any other that's short, and not as a planting. No flooding keeps a field
  wet on its emptying day.

### The files and the report
- A range that doesn't fit under a field's bund is accepted, and reported as a missed target. A
  starting depth above the bund is refused.
- A scheme is refused if its area in square metres, times one more than its days, passes 4 trillion.
- Fields are printed upstream first. Volumes are exact, depths are rounded to the nearest 0.1 mm, and
  the size of a miss is rounded up. A turn's time is rounded down to the minute, and is `-` for a
  spill or a gate with no rate.
- A miss is put down to the limits if the field has ways to be helped, and a used-up limit blocks every
  one. The reason is `the ditch takes no more` if only the ditch blocks one of them, and otherwise
  `the gates pass no more`. Every gate is used up on a day of 0 hours.
- A way is a chain of gates, and each field that it enters has room under its bund. For a shallow field
  it starts at the canal, if that has water left, or at a field above its minimum. For a deep one it
  ends at the ditch, or at a field below its maximum, which is its bund if it has no crop. For an
  emptied one it may end at any field that isn't being emptied too, however deep.
