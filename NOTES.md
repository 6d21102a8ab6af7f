# Notes

## Open questions about the spec
- **Does water that leaves a paddy make room in it on the same day?** The spec counts "that day's
  rain and everything else flowing in", and is silent on what flows out. We take the safe reading:
  it doesn't. So a bund holds in whichever order the gates are opened, but a field above a full
  paddy may wait a day to drain.
- **Where does water go when rain alone overtops a bund?** We send it along the field's first listed
  outlet, where it counts as flowing in. From a field with no outlet it leaves the scheme.

## Rules that must always hold
1. No turn puts a paddy over its bund, counting that day's rain and everything else that flows in.
2. No water appears or vanishes. What leaves one field arrives in the next, whatever their sizes.
3. The plan can be carried out: it takes no more than the canal has that day, lets out no more than
   a field holds, and moves water only along the listed connections.
4. Every day on which a field is too shallow, too deep or overtopped is named, with the field.
5. No field is left outside its range when a safe turn that day would help it and harm no other.
