// Lays out a plan for a person to read. Volumes are printed exactly, and depths are rounded.
import unicode
import ./ledger { Account, DayPlan, Turn }
import ./misses { Problem }
import ./rules
import ./scheme { Day, Field, Outlet, Rate, Scheme, Source, Volume, gate_rate, has_rates }

fn cubic_metres(volume: Volume) -> Text { volume.text().without_trailing_zeros() }

// Puts spaces in place of the trailing zeros, so that a column's decimal points line up.
fn volume_cell(volume: Volume, places: Int) -> Text {
  (whole, fraction) = split_at_point(volume)
  whole + fraction.pad_end(places)
}

// The second part begins with the point, and is empty for a whole number.
fn split_at_point(volume: Volume) -> (Text, Text) {
  text = cubic_metres(volume)
  point = text.find_or_end('.')
  (text[..point], text[point..])
}

fn fraction_width(volumes: [Volume]) -> Int {
  volumes.map(volume => split_at_point(volume).1.size).max() else 0
}

// How deep this volume would lie on the field, to the nearest tenth of a millimetre.
fn depth(volume: Volume, field: Field) -> Text {
  tenths = (volume.units + field.area * 5) / (field.area * 10)
  "{tenths / 10}.{tenths % 10}"
}

// A miss is rounded up, so that none reads as 0.0.
fn depth_missed(volume: Volume, field: Field) -> Text {
  tenths = volume.units.ceil_div(field.area * 10)
  "{tenths / 10}.{tenths % 10}"
}

fn depth_or_dash(volume: Volume, field: Field) -> Text {
  if volume == 0 { "-" } else { depth(volume, field) }
}

// How long the volume takes at this rate, rounded down to the minute.
fn time_cell(volume: Volume, rate: Rate?) -> Text {
  hourly = rate else return "-"
  minutes = volume.units * 60 / (hourly.units * 1000)
  "{minutes / 60}:{(minutes % 60).zero_pad(2)}"
}

fn indented_table(rows: [List<Text>], alignments: [unicode.Align]) -> Text {
  unicode.format_table(rows, alignments).lines().map(line => "  {line.trim_end()}\n").join("")
}

// Spills are listed with the turns, and come first, since they happen before any gate is opened.
fn movement_table(fields: [Field], day: DayPlan) -> Text {
  var movements = List<(Text, Turn, Rate?)>()
  for spill in day.spills { movements.push(("spill", spill, none)) }
  for at, turn in day.turns {
    movements.push(("{at + 1}", turn, gate_rate(fields, turn.from, turn.to)))
  }

  if movements.is_empty() { return "  No turns.\n" }

  places = fraction_width(movements.map(((_, turn, _)) => turn.volume))
  var rows: List<List<Text>> = [["Turn", "From", "To", "m3", "mm out", "mm in"]]
  is_timed = has_rates(fields)
  if is_timed { rows[0].push("Time") }
  for (label, turn, rate) in movements {
    (from, out): (Text, Text) = match turn.from {
      :canal => ("canal", "-")
      :field(at) => (fields[at].name, depth(turn.volume, fields[at]))
    }

    (to, into): (Text, Text) = match turn.to {
      :ditch => ("ditch", "-")
      :field(at) => (fields[at].name, depth(turn.volume, fields[at]))
    }

    var row: List<Text> = [label, from, to, volume_cell(turn.volume, places), out, into]
    if is_timed { row.push(time_cell(turn.volume, rate)) }
    rows.push(row)
  }

  indented_table(rows, [:left, :left, :left, :right, :right, :right, :right])
}

fn stage_cells(scheme: Scheme, field: Field, day: Day) -> List<Text> {
  if field.is_emptied_on(day.date) { return ["emptying", "0-0"] }
  at = field.stage_on(day.date, scheme.stages) else return ["no crop", "any"]
  stage = scheme.stages[at]
  low = stage.low.text().without_trailing_zeros()
  high = stage.high.text().without_trailing_zeros()
  [stage.name, "{low}-{high}"]
}

fn depth_table(scheme: Scheme, day: Day, accounts: [Account]) -> Text {
  var rows: List<List<Text>> = [
    ["Field", "Stage", "Wanted", "Start", "Rain", "In", "Out", "Lost", "End"],
  ]

  for at, account in accounts {
    field = scheme.fields[at]
    depths: List<Text> = [
      depth(account.start, field),
      depth_or_dash(account.rain, field),
      depth_or_dash(account.spilled_in + account.received, field),
      depth_or_dash(account.spilled_out + account.released, field),
      depth_or_dash(account.evaporated + account.seeped, field),
      depth(account.water, field),
    ]

    target = field.target_on(day.date, scheme.stages)
    problems = Problem.all.filter(problem => problem.amount(account, target) > 0)
    note = problems.map(problem => problem.words).join(", ")
    rows.push([field.name] + stage_cells(scheme, field, day) + depths + [note])
  }

  indented_table(rows, [:left, :left, :right, :right, :right, :right, :right, :right, :right])
}

fn day_section(scheme: Scheme, day: Day, plan: DayPlan) -> Text {
  used = cubic_metres(ledger.from_canal(plan.turns))
  var heading = "{day.date}: {used} of the canal's {cubic_metres(day.supply)} m3 used"
  if day.ditch_limit is some(limit) {
    taken = cubic_metres(ledger.to_ditch(plan.spills) + ledger.to_ditch(plan.turns))
    heading += ", {taken} of the ditch's {cubic_metres(limit)}"
  }

  "{heading}\n{movement_table(scheme.fields, plan)}\n{depth_table(scheme, day, plan.accounts)}"
}

fn misses_section(scheme: Scheme, plan: [DayPlan]) -> Text {
  spells = misses.spells(scheme, plan)
  if spells.is_empty() { return "Every target is met, and no bund is overtopped.\n" }

  var rows: List<List<Text>> = [["Field", "First day", "Last day", "Problem", "Worst mm", "Why"]]
  for spell in spells {
    field = scheme.fields[spell.field]
    rows.push([
      field.name,
      "{scheme.days[spell.first_day].date}",
      "{scheme.days[spell.last_day].date}",
      spell.problem.words,
      depth_missed(spell.worst, field),
      spell.cause.words,
    ])
  }

  "Missed targets\n{indented_table(rows, [:left, :left, :left, :left, :right])}"
}

// Each line is added up on its own. None is worked out from the others.
fn balance_section(plan: [DayPlan]) -> Text {
  lines: List<(Text, Volume)> = [
    ("  In the fields at the start", plan[0].accounts.sum(account => account.start)),
    ("+ Rain", plan.sum(day => day.accounts.sum(account => account.rain))),
    ("+ From the canal", plan.sum(day => ledger.from_canal(day.turns))),
    ("- Evaporated", plan.sum(day => day.accounts.sum(account => account.evaporated))),
    ("- Seeped away", plan.sum(day => day.accounts.sum(account => account.seeped))),
    ("- Drained to the ditch", plan.sum(day => ledger.to_ditch(day.turns))),
    ("- Spilled to the ditch", plan.sum(day => ledger.to_ditch(day.spills))),
    ("= In the fields at the end", plan[plan.size - 1].accounts.sum(account => account.water)),
  ]

  places = fraction_width(lines.map(line => line.1))
  var rows = List<List<Text>>()
  for (label, volume) in lines { rows.push([label, volume_cell(volume, places)]) }
  "Water balance, in m3\n{indented_table(rows, [:left, :right])}"
}

pub fn write(scheme: Scheme, plan: [DayPlan]) -> Text {
  require plan.size == scheme.days.size > 0
  proved require rules.is_sound_plan(scheme, plan)

  fields = scheme.fields.size.with_noun("field", "fields")
  dates = "{scheme.days[0].date} to {scheme.days[plan.size - 1].date}"
  var sections: List<Text> = ["Plan for {fields}, {dates}. Depths are in mm.\n"]
  for today, day in scheme.days { sections.push(day_section(scheme, day, plan[today])) }
  sections.push(balance_section(plan))
  sections.push(misses_section(scheme, plan))
  sections.join("\n")
}
