// Why planning comes to an end, although it can go back to earlier days.
//
// A season's progress is the number of dry nights on each day that's been planned. Each step either
// plans another day, or goes back to just after a night that it has flooded. Read as the digits of
// one number, with the first day highest, those counts then fall, whatever the later days do.
// The steps that don't do so, for a storm or to reflood a pair of fields, each use up a count.

// No earlier day has more dry nights than it had.
pub spec fn is_no_drier(now: [Int], before: [Int]) -> Bool {
  every day in 0..min(now.size, before.size) { now[day] <= before[day] }
}

pub spec fn is_further(now: [Int], before: [Int]) -> Bool {
  is_no_drier(now, before)
    and (now.size > before.size or any day in 0..now.size { now[day] < before[day] })
}

// No collection has more items than this.
const max_count = 1 << 56

pub spec fn are_counts(counts: [Int]) -> Bool {
  every count in counts { 0 <= count <= max_count }
}

// The place value of a digit that has this many days after it.
spec fn weight(days: Int) -> Int {
  claim result >= 1

  if days <= 0 { 1 } else { (max_count + 2) * weight(days - 1) }
}

// That number, for a season of so many days. An unplanned day is worth more than any count.
pub spec fn work_left(counts: [Int], days: Int) -> Int {
  claim result >= 1

  if counts.is_empty() { return weight(days) }
  max(counts[0], 0) * weight(days - 1) + work_left(counts[1..], days - 1)
}

proof fn planning_is_progress(counts: [Int], days: Int) {
  require are_counts(counts), 0 < counts.size <= days
  claim work_left(counts, days) < weight(days)

  if counts.size > 1 { planning_is_progress(counts[1..], days - 1) }
}

pub proof fn work_falls(now: [Int], before: [Int], days: Int) {
  require are_counts(now), are_counts(before), now.size <= days, is_further(now, before)
  claim work_left(now, days) < work_left(before, days)

  if before.is_empty() {
    planning_is_progress(now, days)
  } else if now[0] < before[0] {
    // All the later days together are worth no more than one night of this one.
    if now.size > 1 { planning_is_progress(now[1..], days - 1) }
  } else {
    work_falls(now[1..], before[1..], days - 1)
  }
}
