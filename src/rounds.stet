// Decides when the days before a storm are planned again. Each time is one of that storm's rounds.
part of planner

// A short crop takes the water that's held back above it, and then more may have to be held back.
// That can go on a drop at a time, so after this many rounds such crops are fenced off instead.
const max_rounds = 5

data Round { storm_day: Size, first_day: Size }

// How making room for a day's rain has left the earlier days. If they're unsettled, a short crop
// may have a claim on what was held back, and easing may have changed what some day begins with.
type EarlierDays = settled | unsettled(eased: Size?)

// Changes the earlier days' turns for the rain of the day that's about to be opened.
fn Planner.prepare_for_rain(edit self, storm: Storm) -> EarlierDays {
  claim @is_no_drier(old self)

  storm_day = @layers.size
  may_go_back = @rounds_left[storm_day] > 0
  needed_last_resorts = @prevent_spills(storm, may_go_back)
  if needed_last_resorts { @last_storm = max(@last_storm else 0, storm_day) }

  // After going back, easing waits for the last storm, or it would undo what that one calls for.
  is_last_storm = @last_storm == storm_day
  eased = if is_last_storm { @ease_earlier_days(storm, may_go_back) } else { none }
  @network.stop_stretching()
  if may_go_back and (needed_last_resorts or is_last_storm) { :unsettled(eased) } else { :settled }
}

// The round that today's rain calls for, if any. Today has to have been opened.
fn Planner.round_for_rain(edit self, earlier_days: EarlierDays) -> Round? {
  :unsettled(eased) = earlier_days else return none
  first_day = try earliest([eased, @first_day_to_relieve(0)])
  Round { storm_day: @today(), first_day }
}

// A round to let out what was held back in vain. Any later day may make room under a bund, so this
// waits for the last day of the forecast.
fn Planner.closing_round(edit self, days: [Day]) -> Round? {
  storm_day = try @last_storm
  if @today() < days.size - 1 or @rounds_left[storm_day] == 0 { return none }
  Round { storm_day, first_day: try @first_day_held_in_vain(days, storm_day) }
}

// Uses up one of the storm's rounds, and returns the mornings to plan again from.
fn Planner.take_round(edit self, round: Round) -> List<Morning> {
  @rounds_left[round.storm_day] -= 1
  @go_back_to(round.first_day)
}
