# Notes

## Open questions about the spec
1. Should an empty field be flooded only to store water for a crop below? Today it isn't. Take a gated,
   empty field above seedlings at 30 mm, both of 1,000 m2 and losing 8 mm a day, with 500 m3 in the
   canal on the first day only. The crop is 4 mm short on the fourth day. Storing water above would meet
   that target, at the cost of flooding a field that may be wanted dry, and of its losses.
2. When several plantings compete, should they be flooded together? Today they're flooded one at a time,
   upstream first. In about 1 of 130 small schemes with two plantings, that misses a target that some
   plan meets, and at worst a planting stays dry while canal water went unused. The alternative is to try
   their starting days in combination, which would be much slower.
3. Should a dry field soak away surplus ahead of time, just to keep a crop from being too deep? Today
   that's only done around a storm that threatens a bund. The alternative meets a few more targets, and
   wets more empty fields.
4. Should water that stands in a field in the week before its planting go early to a crop below that
   will be short later? Today it may dry up there. Moving it would help the crop, but the field might
   then have to be flooded again.

## Rules that must always hold
1. No turn puts a paddy over its bund, counting that day's rain and everything else that flows in.
2. No water appears or vanishes. What leaves one field arrives in the next, whatever their sizes.
3. The plan can be carried out: it takes no more than the canal has that day, lets out no more than
   a field holds, and moves water only along the listed connections.
4. Every day on which a field is too shallow, too deep or overtopped is named, with the field.
5. No field is left outside its range when a safe turn that day would help it and harm no other,
   unless that's to spare a bund from later rain.
6. No crop ends a day too shallow while a field that could safely supply it ends that day above its
   own minimum. A field with no crop has a minimum of zero.
7. A crop that ends a day too shallow has let out no more by that day's turns than it took in by them.
8. No planting goes short for the sake of a top-up.

## Other rules
- Water that leaves a paddy makes no room in it that day. So a bund holds in whichever order the
  gates are opened, but a field above a full paddy may wait a day to drain.
- Rain over a bund spills along the field's first listed outlet, where it counts as flowing in. From
  a field with no outlet it leaves the scheme.
- An earlier day's target comes before a later one's: no field goes short today to save for tomorrow.
- To spare a bund from forecast rain, a field may be left too deep on the days before. It's never
  drained below its range for that, so a large enough storm is reported as overtopping it.
- Water that's held back for a storm serves any crop below that's short in the meantime.
- Before a storm, a field may be lowered into any other, even a dry one, but not into one that would
  then be overtopped in its place. Stopping one spill can make room to stop another, and the fields
  are gone over five times at most for that.
- A field's own water is what it would hold if that day's gates stayed shut, including what earlier
  turns brought it. Only the part above its minimum, after the day's losses, may go to others, and
  that part is stored ahead for short crops below. Nor does a field give up room that it needs itself.
- What a day's turns bring a field is shared, so one that passes water on may go short with the one
  below.
- Rain is taken to fall before any gate opens, so draining that day doesn't prevent a spill.
- A dry field is flooded up to seven days before it wants water, and only if it would otherwise be
  short. That uses spare water, which goes to the fields upstream first. A wet night in between
  doesn't prevent the flooding, and a field isn't flooded if one above is, and can store enough for
  both.
- Water is spare for a planting if no target up to the planting day needs it, and so is the room that
  it takes under a bund. The canal's unused water is taken first, then top-ups, and then what would
  dry up in a harvested field.
- What would dry up in a harvested field goes to a short crop or a planting however long after, the
  earliest first. The same goes for a field whose stage wants no water, or that's over a week from
  planting. Which nights such a field stays wet on isn't always the best choice.
- A planting counts as short while a crop that it shares water with is short, that day or in the six
  days after. Its flooding starts on the latest day that gives enough for them all, but no more than
  seven days before the shortage.
- Water that's stored for a planting serves any crop that's short while it stands there, through
  other fields if need be, and enough is taken for both. If the canal or the bunds don't allow that,
  the earlier day comes first. What's left on the planting day is the planted field's own water.
- A field that has no need to be flooded for itself isn't flooded to store water for others.
- A field with no crop may be used to pass on or hold water, up to its bund.
- A field that has run dry counts as shorter by the losses that it had no water for. In a deep
  shortage, water may be spread so thin that it's gone by evening.
- A field that runs dry loses only what it holds, to evaporation first.
- Water is saved where the last seven days' turns allow: surplus is passed on, and a turn is cut back
  rather than drained later.
- A range that doesn't fit under a field's bund is accepted, and reported as a missed target. A
  starting depth above the bund is refused.
- Fields are printed upstream first. Volumes are exact, depths are rounded to the nearest 0.1 mm, and
  the size of a miss is rounded up.
- A scheme is refused if its area in square metres, times one more than its days, passes 4 trillion.
