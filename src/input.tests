import random
import ./drawn { random_scheme }
import ./samples { fed_at, june, paddy, weather }

const field_header = "field,area_m2,bund_mm,start_mm,seepage_mm,planted\n"
const two_fields = "low,1000,150,20,0,2027-06-01\ntop,1000,150,30,0,2027-06-01\n"

fn texts_with(
  fields: Str = two_fields,
  connections: Str = "canal,top\ntop,low\ntop,ditch\n",
  stages: Str = "growing,100,40,80\n",
  forecast: Str = "2027-06-01,1.5,4.25,300\n",
) -> Texts {
  Texts {
    fields: "{field_header}{fields}",
    connections: "from,to\n{connections}",
    stages: "stage,days,min_mm,max_mm\n{stages}",
    forecast: "date,rain_mm,evaporation_mm,canal_m3\n{forecast}",
  }
}

fn complaint(texts: Texts) -> Text {
  _ = read_scheme(texts) catch e { return "{e.file.file_name}: {e.message}" }
  "none"
}

test "reads a scheme, and puts its fields in downhill order" {
  expect read_scheme(texts_with()) == Scheme {
    fields: [paddy("top", 30, [:field(1), :ditch], gate: true), paddy("low", 20)],
    stages: [Stage { name: "growing", days: 100, low: 40, high: 80 }],
    days: [Day { date: june(0), rain: 1.5, evaporation: 4.25, supply: 300 }],
  }
}

// Where each field's outlets lead, in the order that they're listed.
fn outlet_names(fields: [Field], field: Field) -> List<Text> {
  field.outlets.map(outlet => if outlet is :field(at) { fields[at].name } else { "ditch" })
}

// Lists the fields in any order, and mixes up their connections but for each one's own order.
fn shuffled_texts(edit rng: random.Rng, scheme: Scheme) -> Texts {
  var fields = "", connections = List<Text>(), shuffled = copy scheme.fields
  rng.shuffle(edit shuffled)
  for field in shuffled {
    fields.add(
      "{field.name},{field.area},{field.bund},{field.start},{field.seepage},{field.planted}\n"
    )
    var rows = outlet_names(scheme.fields, field).map(to => "{field.name},{to}\n")
    if field.has_canal_gate { rows.push("canal,{field.name}\n") }
    var at = 0
    for row in rows {
      at += rng.below(connections.size - at + 1)
      connections.insert(at, row)
      at += 1
    }
  }

  stages = scheme.stages.map(stage => "{stage.name},{stage.days},{stage.low},{stage.high}\n")
  days = scheme.days.map(day => "{day.date},{day.rain},{day.evaporation},{day.supply}\n")
  texts_with(fields, connections.join(""), stages.join(""), days.join(""))
}

test "any scheme reads back the same, downhill, with each field's first outlet still first" (
  seed: u64,
) {
  var rng = random.new(seed)
  written = random_scheme(edit rng, 12, 4)
  scheme = read_scheme(shuffled_texts(edit rng, written))
  expect (scheme.fields.size, scheme.stages, scheme.days)
    == (written.fields.size, written.stages, written.days)
  for original in written.fields {
    at = scheme.fields.find_where(field => field.name == original.name) else panic("it was written")
    field = scheme.fields[at]
    expect Field { ..field, outlets: original.outlets } == original
    expect outlet_names(scheme.fields, field) == outlet_names(written.fields, original)
    expect field.outlets.all(outlet => if outlet is :field(below) { below > at } else { true })
  }
}

test "fields that aren't connected keep their order" {
  expect read_scheme(texts_with(connections: "")).fields == [paddy("low", 20), paddy("top", 30)]
}

test "accepts a spreadsheet's marks, spaces and extra columns" {
  connections = "\u{feff}to, from, note\r\ntop, canal,\r\n\r\nlow, top,old gate\r\nditch, top,\r\n"
  expect read_scheme(Texts { ..texts_with(), connections }) == read_scheme(texts_with())
}

fn with_limits(rate: Str = "", hours: Str = "", ditch: Str = "") -> Texts {
  Texts {
    ..texts_with(),
    connections: "from,to,m3_per_hour\ncanal,top,{rate}\ntop,low,\ntop,ditch,{rate}\n",
    forecast: "date,rain_mm,evaporation_mm,canal_m3,gate_hours,ditch_m3\n"
      + "2027-06-01,1.5,4.25,300,{hours},{ditch}\n",
  }
}

test "reads the limits, up to the ends of their ranges" {
  (rate, hours, ditch): (Rate, Hours, Supply) =
    each((0.01, 0, 0), (3.5, 8, 0.00001), (1_000_000, 24, 1_000_000_000))
  scheme = read_scheme(with_limits("{rate}", "{hours}", "{ditch}"))
  top = fed_at(rate, paddy("top", 30, [:field(1), :ditch]))
  expect scheme.fields
    == [Field { ..top, outlet_rates: Map.of_pairs([(Outlet.ditch, rate)]) }, paddy("low", 20)]
  expect scheme.days
    == [Day { ..weather(0, 1.5, 4.25, 300), gate_hours: hours, ditch_limit: ditch }]
}

test "a blank limit is the same as a missing column" {
  blank = each("", " ")
  expect read_scheme(with_limits(blank, blank, blank)) == read_scheme(texts_with())
}

test "a mistake in a limit is named" {
  expect complaint(with_limits(rate: each("0", "-1", "1000000.01")))
    == "connections.csv: m3_per_hour: must be more than 0 and at most 1000000, on line 2"
  expect complaint(with_limits(rate: each("0.001", "fast")))
    == "connections.csv: m3_per_hour: must be a number with at most 2 decimal places, on line 2"
  expect complaint(with_limits(hours: each("-1", "25")))
    == "forecast.csv: gate_hours: must be 0 to 24, on line 2"
  expect complaint(with_limits(hours: each("7.5", "all")))
    == "forecast.csv: gate_hours: must be a whole number, on line 2"
  expect complaint(with_limits(ditch: each("-1", "1000000001")))
    == "forecast.csv: ditch_m3: must be 0 to 1000000000, on line 2"
}

// The usual texts, with one more column in this file. It's blank in so many of the first rows.
fn with_column(file: File, header: Str, cell: Str, blank_rows: Size = 0) -> Texts {
  var texts = texts_with()
  edit text = match file {
    :fields => texts.fields
    :connections => texts.connections
    :stages => texts.stages
    :forecast => texts.forecast
  }

  var widened = ""
  for row, line in text.lines() {
    added = if row == 0 { header } else if row <= blank_rows { "" } else { cell }
    widened.add("{line},{added}\n")
  }

  text = widened
  texts
}

fn with_empty_on(cell: Str) -> Texts { with_column(:fields, "empty_on", cell, blank_rows: 1) }

test "reads the day that a field is emptied on, even outside the forecast" {
  day = each(0, -400, 400)
  expect read_scheme(with_empty_on("{june(day)}")).fields.map(field => field.empty_on)
    == [june(day), none]
}

test "a blank empty_on is the same as a missing column" {
  expect read_scheme(with_empty_on(each("", " "))) == read_scheme(texts_with())
}

test "any other empty_on is a mistake" {
  expect complaint(with_empty_on(each("2027-06-31", "2027-6-1", "2027-06-01 2027-06-02", "0", "-")))
    == "fields.csv: empty_on: must be a date, such as 2026-01-02, on line 3"
}

test "mistakes in the fields" {
  expect complaint(texts_with(fields: "")) == "fields.csv: it has no rows"
  expect complaint(texts_with(fields: "ditch,1,9,0,0,2027-06-01"))
    == "fields.csv: a field can't be named ditch, on line 2"
  expect complaint(texts_with(fields: "{two_fields}low,1,9,0,0,2027-06-01"))
    == "fields.csv: low is listed twice, on line 4"
  expect complaint(texts_with(fields: "a,1,9,9.01,0,2027-06-01"))
    == "fields.csv: start_mm is above bund_mm, on line 2"
}

test "a cell that doesn't fit its column is named" {
  expect complaint(texts_with(fields: "a,0,9,0,0,2027-06-01"))
    == "fields.csv: area_m2: must be 1 to 10000000, on line 2"
  expect complaint(texts_with(fields: "a,1,9,0,0,2027-02-30"))
    == "fields.csv: planted: must be a date, such as 2026-01-02, on line 2"
  expect complaint(texts_with(fields: " ,1,9,0,0,2027-06-01"))
    == "fields.csv: field: can't be blank, on line 2"
  expect complaint(texts_with(forecast: "2027-06-01,-1,0,0"))
    == "forecast.csv: rain_mm: must be 0 to 10000, on line 2"
  expect complaint(texts_with(forecast: "2027-06-01,0.001,0,0"))
    == "forecast.csv: rain_mm: must be a number with at most 2 decimal places, on line 2"
  expect complaint(texts_with(forecast: "2027-06-01,0,0"))
    == "forecast.csv: a row has a different number of cells than the header, on line 2"
  expect complaint(Texts { ..texts_with(), connections: "from,into\ncanal,top" })
    == "connections.csv: the first line has no column named to"
  expect complaint(Texts { ..texts_with(), connections: "from,to,note,Note\ncanal,top,," })
    == "connections.csv: two columns have the same name, on line 1"
}

test "mistakes in the connections" {
  expect complaint(texts_with(connections: "ditch,top"))
    == "connections.csv: water comes from a field or the canal, not ditch, on line 2"
  expect complaint(texts_with(connections: "top,lower"))
    == "connections.csv: water goes to a field or the ditch, not lower, on line 2"
  expect complaint(texts_with(connections: "canal,ditch"))
    == "connections.csv: the canal has to lead to a field, on line 2"
  expect complaint(texts_with(connections: "top,low\ntop,low"))
    == "connections.csv: top to low is listed twice, on line 3"
  expect complaint(texts_with(connections: "top,low\nlow,top"))
    == "connections.csv: water can't run in a circle: top -> low -> top"
  expect complaint(texts_with(connections: "top,top"))
    == "connections.csv: water can't run in a circle: top -> top"
}

test "a file of connections that has lost its header isn't taken for an empty one" {
  expect complaint(Texts { ..texts_with(), connections: "top,low\n" })
    == "connections.csv: the first line has no column named from"
}

test "mistakes in the stages and the forecast" {
  expect complaint(texts_with(stages: "a,1,50,40"))
    == "stages.csv: min_mm is above max_mm, on line 2"
  expect complaint(texts_with(forecast: "2027-06-01,0,0,0\n2027-06-03,0,0,0"))
    == "forecast.csv: 2027-06-03 isn't the day after 2027-06-01, on line 3"
  expect complaint(texts_with(forecast: "2027-06-01,0,0,0\n2027-06-01,0,0,0"))
    == "forecast.csv: 2027-06-01 isn't the day after 2027-06-01, on line 3"
}

test "a scheme whose water couldn't be added up is refused" {
  fields = List.filled_by(1000, at => "f{at},10000000,9,0,0,2027-06-01\n").join("")
  forecast = List.filled_by(400, day => "{june(day)},0,0,0\n").join("")
  expect complaint(texts_with(fields: fields, connections: "", forecast: forecast))
    == "forecast.csv: too many days to count the water of so much land"
}

// The name with its words joined in any way, its letters in either case, and marks around it.
fn respelt(edit rng: random.Rng, name: Str) -> Text {
  marks: [Str] = ["", "", "", " ", "_", "-", ".", "__", "(", "?", "\u{a0}", "\u{2013}"]
  var header = ""
  for letter in name.chars {
    if letter == '_' and rng.below(2) == 0 { continue }
    if rng.below(8) == 0 { header.add(marks[rng.below(marks.size)]) }
    header.add(if rng.below(3) == 0 { "{letter}".upper_ascii() } else { "{letter}" })
  }

  header + marks[rng.below(marks.size)]
}

// Each with its file, and a cell that makes a difference.
const optional_samples: [(File, Str, Str)] = [
  (:fields, "empty_on", "2027-06-01"),
  (:connections, "m3_per_hour", "2"),
  (:forecast, "gate_hours", "2"),
  (:forecast, "ditch_m3", "2"),
]

test "however an optional column is marked up, it's read or refused, and never ignored" (
  seed: u64,
) {
  var rng = random.new(seed)
  for (file, name, cell) in optional_samples {
    header = respelt(edit rng, name)
    texts = with_column(file, header, cell)
    if header.trim().lower_ascii() == name {
      expect read_scheme(texts) == read_scheme(with_column(file, name, cell))
      expect read_scheme(texts) != read_scheme(texts_with())
    } else {
      expect complaint(texts)
        == "{file.file_name}: the column {header.trim()} should be spelt {name}"
    }
  }
}

test "a column is ignored if it has other letters or digits, or belongs in another file" (
  seed: u64,
) {
  var rng = random.new(seed)
  for (file, name, cell) in optional_samples {
    header = respelt(edit rng, name)
    for other in File.all {
      for more in ["", "s", "2", "\u{e9}"] {
        if other == file and more == "" { continue }
        expect read_scheme(with_column(other, header + more, cell)) == read_scheme(texts_with())
      }
    }
  }
}
