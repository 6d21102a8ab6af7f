// A model of how a finished plan could be changed, which shares no code with the planner.
//
// It follows one drop of water, the smallest volume, from place to place. A drop goes down a gate
// if the turn is made larger, and up one if it's made smaller. It goes into tomorrow if a field
// keeps more overnight, and into yesterday if it keeps less.
import time
import ./ledger { Account, DayPlan }
import ./scheme { Day, Field, Outlet, Scheme, Source, Target, Volume }

// The numbers are a day and a field. Water comes in at a field's inlet and is let out of its pool.
pub type Place = outside | canal(Size) | ditch(Size) | inlet(Size, Size) | pool(Size, Size)

// The places that a drop can go to next, from each place.
pub type Ways { next: Map<Place, List<Place>> = Map() }

fn Ways.add(edit self, from: Place, to: Place) { @next.get_or_insert(from, []).push(to) }

fn Ways.remove(edit self, from: Place, to: Place) {
  @next.get_or_insert(from, []).retain(place => place != to)
}

// A drop that gets here can go no further.
pub fn Ways.block(edit self, place: Place) { @next[place] = [] }

fn Ways.reversed(self) -> Ways {
  var ways = Ways {}
  for from, places in @next {
    for to in places { ways.add(to, from) }
  }

  ways
}

pub fn Ways.reached_from(self, start: Place) -> Set<Place> {
  var reached = Set.of([start]), waiting: List<Place> = [start]
  while waiting.pop() is some(place) {
    places = @next.get(place) else continue
    for next in places {
      if not reached.has(next) { waiting.push(next) }
      reached.add(next)
    }
  }

  reached
}

pub fn Ways.leads(self, from: Place, to: Place) -> Bool { @reached_from(from).has(to) }

// A field's day in a plan.
pub data Standing {
  account: Account,
  target: Target,
  room: Volume,  // under the bund, with all that came in
  unmet_losses: Volume,
  is_emptied: Bool,
}

pub fn standing(scheme: Scheme, plan: [DayPlan], today: Size, at: Size) -> Standing {
  field = scheme.fields[at]
  day = scheme.days[today]
  account = plan[today].accounts[at]
  losses = field.volume(day.evaporation) + field.volume(field.seepage)
  Standing {
    account,
    target: field.target_on(day.date, scheme.stages),
    room: field.capacity() - account.start - account.rain - account.spilled_in - account.received,
    unmet_losses: losses - account.evaporated - account.seeped,
    is_emptied: field.empty_on == day.date,
  }
}

pub fn standings(scheme: Scheme, plan: [DayPlan], today: Size) -> List<Standing> {
  List.filled_by(scheme.fields.size, at => standing(scheme, plan, today, at))
}

// A crop that has run dry is also short by the losses that it had no water for.
pub fn Standing.shortfall(self) -> Volume {
  if @account.water < @target.low { @target.low - @account.water + @unmet_losses } else { 0 }
}

pub fn Standing.excess(self) -> Volume { max(@account.water - @target.high, 0) }

// Whether the rain and the spills alone fill the field to its bund, or beyond.
pub fn Standing.is_filled_by_rain(self) -> Bool {
  @account.rain > 0 and @room + @account.received <= 0
}

// The most that a gate passes on that day, if there's a limit.
pub fn most_through(fields: [Field], day: Day, from: Source, to: Outlet) -> Volume? {
  if day.gate_hours == 0 { return 0 }
  rate = match from {
    :canal => if to is :field(at) { try fields[at].canal_rate } else { return none }
    :field(at) => try fields[at].outlet_rates.get(to)
  }

  Volume.from_decimal(rate, :down).map(hourly => hourly * day.gate_hours)
}

// What the day's turns may send to the ditch, if there's a limit.
pub fn most_drained(day: Day, plan: DayPlan) -> Volume? {
  limit = try day.ditch_limit
  max(limit - ledger.to_ditch(plan.spills), 0)
}

fn Ways.add_gate(edit self, scheme: Scheme, plan: DayPlan, today: Size, from: Source, to: Outlet) {
  above: Place = match from {
    :canal => :canal(today)
    :field(at) => :pool(today, at)
  }

  below: Place = match to {
    :ditch => :ditch(today)
    :field(at) => :inlet(today, at)
  }

  passed = plan.turns.filter(turn => turn.from == from and turn.to == to).sum(turn => turn.volume)
  if most_through(scheme.fields, scheme.days[today], from, to) != passed { @add(above, below) }
  if passed > 0 { @add(below, above) }
}

// The safe changes to one day's turns.
fn Ways.add_turns(edit self, scheme: Scheme, plan: [DayPlan], today: Size) {
  @add(:canal(today), :outside)
  if ledger.from_canal(plan[today].turns) < scheme.days[today].supply {
    @add(:outside, :canal(today))
  }

  drained = ledger.to_ditch(plan[today].turns)
  if drained > 0 { @add(:outside, :ditch(today)) }
  if most_drained(scheme.days[today], plan[today]) != drained { @add(:ditch(today), :outside) }

  for at, field in scheme.fields {
    if field.has_canal_gate { @add_gate(scheme, plan[today], today, :canal, :field(at)) }
    for outlet in field.outlets { @add_gate(scheme, plan[today], today, :field(at), outlet) }
    if standing(scheme, plan, today, at).room > 0 { @add(:inlet(today, at), :pool(today, at)) }
    @add(:pool(today, at), :inlet(today, at))
  }
}

// How a drop can stay in a field at the end of a day, or be taken from what's there.
fn Ways.add_night(edit self, field: Standing, pool: Place, morning: Place, may_deepen: Bool) {
  water = field.account.water
  if field.unmet_losses > 0 {
    @add(pool, :outside)
  } else if water < field.target.high or may_deepen {
    @add(pool, morning)
  }

  if water > field.target.low {
    @add(morning, pool)
  } else if field.target.low == 0 and field.account.evaporated + field.account.seeped > 0 {
    // It may be dry, so it can give up what it would have lost.
    @add(:outside, pool)
  }
}

fn ways_between(scheme: Scheme, plan: [DayPlan], first: Size, end: Size, may_deepen: Bool) -> Ways {
  var ways = Ways {}
  for today in first..end {
    ways.add_turns(scheme, plan, today)
    for at in 0..scheme.fields.size {
      field = standing(scheme, plan, today, at)
      ways.add_night(field, :pool(today, at), :inlet(today + 1, at), may_deepen)

      // Nothing may flow into a field that spills, and less overnight would only be less spill.
      if field.account.spilled_out > 0 { ways.block(:inlet(today, at)) }
    }
  }

  ways
}

// The safe changes to the turns from `first` to `last` that add to no spill on those days, and take
// no field further from its range. What comes of them after that is of no concern.
pub fn harmless_ways(scheme: Scheme, plan: [DayPlan], first: Size, last: Size) -> Ways {
  var ways = ways_between(scheme, plan, first, last + 1, may_deepen: false)
  for at in 0..scheme.fields.size {
    ways.add(:inlet(last + 1, at), :outside)
    ways.add(:outside, :inlet(last + 1, at))
  }

  ways
}

// The safe changes that an emptying on this day comes before. They may leave any field too deep
// from then to the `last` day, but for one that's being emptied. None is lowered early into a dry
// field.
pub fn ways_to_empty(scheme: Scheme, plan: [DayPlan], today: Size, last: Size) -> Ways {
  var ways = ways_between(scheme, plan, 0, last + 1, may_deepen: false)
  for at in 0..scheme.fields.size {
    ways.add(:inlet(last + 1, at), :outside)
    ways.add(:outside, :inlet(last + 1, at))
    for day in 0..=last {
      field = standing(scheme, plan, day, at)
      if day < today {
        ways.remove(:pool(day, at), :outside)
      } else if field.unmet_losses == 0 and not field.is_emptied {
        ways.add(:pool(day, at), :inlet(day + 1, at))
      }
    }
  }

  ways
}

// The same, for holding a storm's water elsewhere. As before rain, that isn't done with water that
// a short crop could get.
pub fn ways_to_hold_instead(scheme: Scheme, plan: [DayPlan], today: Size) -> Ways {
  var ways = ways_to_empty(scheme, plan, today, plan.size - 1)
  var upstream = ways_between(scheme, plan, 0, plan.size, may_deepen: false).reversed()
  upstream.block(:outside)
  for day in 0..plan.size {
    for at in 0..scheme.fields.size {
      if standing(scheme, plan, day, at).shortfall() == 0 { continue }
      for place in upstream.reached_from(:pool(day, at)) {
        if place is :inlet(morning, field) and morning > today {
          ways.remove(:pool(morning - 1, field), place)
        }
      }
    }
  }

  ways
}

// Whether the changes could bring a field closer to its range on that day.
pub fn Ways.can_help(self, field: Standing, pool: Place) -> Bool {
  (field.shortfall() > 0 and @leads(:outside, pool))
    or (field.excess() > 0 and @leads(pool, :outside))
}

// The safe changes before a day's rain that add to no spill, and leave no field shorter. They may
// leave one too deep, but not with water that a short crop could get, since the crop comes first.
pub fn ways_before_rain(scheme: Scheme, plan: [DayPlan], today: Size) -> Ways {
  var ways = ways_between(scheme, plan, 0, today, may_deepen: true)
  var upstream = ways_between(scheme, plan, 0, today, may_deepen: false).reversed()
  upstream.block(:outside)
  for at in 0..scheme.fields.size {
    morning = standing(scheme, plan, today, at)
    if morning.room + morning.account.received > 0 { ways.add(:inlet(today, at), :outside) }
    for day in 0..today {
      crop = standing(scheme, plan, day, at)
      if crop.shortfall() == 0 { continue }

      // If it passes on all that it's sent, more in its morning would be its own water to keep.
      if day > 0 and crop.account.released == crop.account.received > 0 {
        ways.remove(:pool(day - 1, at), :inlet(day, at))
      }

      for place in upstream.reached_from(:pool(day, at)) { ways.block(place) }
    }
  }

  ways
}

// Whether a drop from this pool could end up in a field that a later day's rain fills to its bund.
pub fn could_overtop(scheme: Scheme, plan: [DayPlan], today: Size, at: Size) -> Bool {
  ways = ways_between(scheme, plan, today, plan.size, may_deepen: true)
  ways.reached_from(:pool(today, at)).any(place => {
    place is :inlet(day, field)
      and today < day < plan.size
      and standing(scheme, plan, day, field).is_filled_by_rain()
  })
}

// Where a drop could have gone by `today`, harming no field, that dried up in one that wanted none.
// The week before a planting is left out, since that field may have to be flooded then.
pub fn reached_from_idle_fields(scheme: Scheme, plan: [DayPlan], today: Size) -> Set<Place> {
  var ways = harmless_ways(scheme, plan, 0, today)
  ways.block(:outside)

  // A short crop that's full to its bund, and passes on all that it's sent, could only begin with
  // more by letting out its own.
  for day in 1..=today {
    for at in 0..scheme.fields.size {
      crop = standing(scheme, plan, day, at)
      if crop.shortfall() > 0
          and crop.room <= 0
          and crop.account.released == crop.account.received {
        ways.remove(:pool(day - 1, at), :inlet(day, at))
      }
    }
  }

  var reached = Set<Place>()
  for day in 0..today {
    for at, field in scheme.fields {
      then = standing(scheme, plan, day, at)
      days_to_go = time.days_between(scheme.days[day].date, field.planted)
      is_idle = then.is_emptied or (then.target.low == 0 and days_to_go is not 1..=7)
      has_dried_up = then.account.water == 0 and then.account.evaporated + then.account.seeped > 0
      if not is_idle or not has_dried_up { continue }

      // A field that keeps a drop overnight has had all of its losses.
      var dry = copy ways
      dry.remove(:pool(day, at), :inlet(day + 1, at))
      reached.add_all(dry.reached_from(:pool(day, at)))
    }
  }

  reached
}
