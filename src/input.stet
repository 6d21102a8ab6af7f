// Reads a scheme from the text of its four CSV files, and says where a mistake is.
import csv
import graph
import time
import unicode
import ./scheme { Area, Day, Depth, Field, Hours, Outlet, Rate, Scheme, Stage, Supply }

pub table File | file_name: Str {
  fields       | "fields.csv"
  connections  | "connections.csv"
  stages       | "stages.csv"
  forecast     | "forecast.csv"
}

pub data Texts { fields: Text, connections: Text, stages: Text, forecast: Text }

pub data Mistake { file: File, message: Text }

fn mistake_at(file: File, line: Int, message: Str) -> Mistake {
  Mistake { file, message: "{message}, on line {line}" }
}

type Name = Text where not it.is_blank(), "can't be blank"
type StageLength = Int where 1 <= it <= 100_000

data FieldRow {
  field: Name,
  area_m2: Area,
  bund_mm: Depth,
  start_mm: Depth,
  seepage_mm: Depth,
  planted: time.Date,
  empty_on: time.Date?,
}

data ConnectionRow { from: Name, to: Name, m3_per_hour: Rate? }
data StageRow { stage: Name, days: StageLength, min_mm: Depth, max_mm: Depth }

data DayRow {
  date: time.Date,
  rain_mm: Depth,
  evaporation_mm: Depth,
  canal_m3: Supply,
  gate_hours: Hours?,
  ditch_m3: Supply?,
}

// A file that lacks one of these is read as if its cells were blank.
const optional_columns: [Str] = ["empty_on", "m3_per_hour", "gate_hours", "ditch_m3"]

// The rate of each gate, by the names at its two ends, in the order that they're listed.
type Connections = Map<(Text, Text), Rate?>

FieldRow is csv.Csv
ConnectionRow is csv.Csv
StageRow is csv.Csv
DayRow is csv.Csv

fn column_name(header: Str) -> Text { header.trim().lower_ascii() }

fn letters_and_digits(name: Str) -> List<Char> {
  name.char_list().filter(char => unicode.is_letter(char) or unicode.is_digit(char))
}

// Other columns are ignored, so a misspelt optional one would be read as blank without a word.
fn check_spelling(file: File, header: Str, optional: [Str]) {
  name = column_name(header)
  for column in optional {
    if name != column and letters_and_digits(name) == letters_and_digits(column) {
      fail Mistake { file, message: "the column {header.trim()} should be spelt {column}" }
    }
  }
}

// Returns each row with the number of its line.
fn read_rows<Row: csv.Csv + Owned>(file: File, text: Str) -> List<(Int, Row)> {
  var rows = List<(Int, Row)>()
  {
    var reader = csv.named_reader(text, ',')
    columns = csv.column_names<Row>()
    optional = optional_columns.filter(name => columns.has(name))
    for header in reader.names { check_spelling(file, header, optional) }
    reader.rename_columns(header => column_name(header))
    required = columns.filter(name => not optional.has(name))
    if required.first_where(name => not reader.names.has(name)) is some(missing) {
      fail Mistake { file, message: "the first line has no column named {missing}" }
    }

    options = csv.RecordOptions { allow_missing: optional_columns, trim_cells: true }
    while reader.next() { rows.push((reader.line, reader.decode<Row>(options))) }
  } catch e {
    fail match e {
      Mistake(mistake) => mistake
      csv.ParseError(error) => Mistake { file, message: "{error}" }
      csv.RecordError(error) => Mistake { file, message: "{error}" }
    }
  }

  // A scheme that's only fed by rain may have no connections.
  if rows.is_empty() and file != :connections { fail Mistake { file, message: "it has no rows" } }
  rows
}

fn read_fields(text: Str) -> Map<Text, Field> {
  var fields = Map<Text, Field>()
  for (line, row) in read_rows<FieldRow>(:fields, text) {
    name = row.field
    if name == "canal" or name == "ditch" {
      fail mistake_at(:fields, line, "a field can't be named {name}")
    }

    if fields.has(name) { fail mistake_at(:fields, line, "{name} is listed twice") }
    if row.start_mm > row.bund_mm { fail mistake_at(:fields, line, "start_mm is above bund_mm") }
    fields[name] = Field {
      name,
      area: row.area_m2,
      bund: row.bund_mm,
      start: row.start_mm,
      seepage: row.seepage_mm,
      planted: row.planted,
      has_canal_gate: false,
      outlets: [],
      empty_on: row.empty_on,
    }
  }

  fields
}

fn read_connections(text: Str, fields: Map<Text, Field>) -> Connections {
  var connections: Connections = Map()
  for (line, ConnectionRow { from, to, m3_per_hour }) in read_rows<ConnectionRow>(
    :connections, text,
  ) {
    if from != "canal" and not fields.has(from) {
      fail mistake_at(:connections, line, "water comes from a field or the canal, not {from}")
    }

    if to != "ditch" and not fields.has(to) {
      fail mistake_at(:connections, line, "water goes to a field or the ditch, not {to}")
    }

    if from == "canal" and to == "ditch" {
      fail mistake_at(:connections, line, "the canal has to lead to a field")
    }

    if connections.has((from, to)) {
      fail mistake_at(:connections, line, "{from} to {to} is listed twice")
    }

    connections[(from, to)] = m3_per_hour
  }

  connections
}

fn positions_of(names: [Text]) -> Map<Text, Size> {
  var positions = Map<Text, Size>()
  for at, name in names { positions[name] = at }
  positions
}

// Puts each name after those of the fields that drain into it.
fn downhill_order(names: [Text], connections: Connections) -> List<Text> {
  positions = positions_of(names)
  var uphill = List.filled(names.size, List<Int>())
  for (from, to), _ in connections {
    if positions.get(from) is some(above) and positions.get(to) is some(below) {
      uphill[below].push(above)
    }
  }

  order = graph.Graph.of_lists(uphill).reverse_toposort() catch cycle {
    circle = cycle.nodes.reversed().map(at => names[at])
    route = (circle + [circle[0]]).join(" -> ")
    fail Mistake { file: :connections, message: "water can't run in a circle: {route}" }
  }

  order.map(at => names[at])
}

fn connect(by_name: Map<Text, Field>, connections: Connections) -> List<Field> {
  names = downhill_order(by_name.keys(), connections)
  positions = positions_of(names)
  var fields = names.map(name => by_name[name])
  for (from, to), rate in connections {
    if from == "canal" {
      fields[positions[to]].has_canal_gate = true
      fields[positions[to]].canal_rate = rate
    } else {
      outlet: Outlet = if to == "ditch" { :ditch } else { :field(positions[to]) }
      fields[positions[from]].outlets.push(outlet)
      if rate is some(hourly) { fields[positions[from]].outlet_rates[outlet] = hourly }
    }
  }

  fields
}

fn read_stages(text: Str) -> List<Stage> {
  read_rows<StageRow>(:stages, text).map(((line, row)) => {
    if row.min_mm > row.max_mm { fail mistake_at(:stages, line, "min_mm is above max_mm") }
    Stage { name: row.stage, days: row.days, low: row.min_mm, high: row.max_mm }
  })
}

fn read_forecast(text: Str) -> List<Day> {
  var days = List<Day>()
  for (line, row) in read_rows<DayRow>(:forecast, text) {
    if days.last() is some(last) and time.days_between(last.date, row.date) != 1 {
      fail mistake_at(:forecast, line, "{row.date} isn't the day after {last.date}")
    }

    days.push(Day {
      date: row.date,
      rain: row.rain_mm,
      evaporation: row.evaporation_mm,
      supply: row.canal_m3,
      gate_hours: row.gate_hours else 24,
      ditch_limit: row.ditch_m3,
    })
  }

  days
}

// The total area times the days. Up to this, even the deepest rain every day adds up to a Volume.
const max_square_metre_days = 4_000_000_000_000

pub fn read_scheme(texts: Texts) -> Scheme {
  by_name = read_fields(texts.fields)
  fields = connect(by_name, read_connections(texts.connections, by_name))
  stages = read_stages(texts.stages)
  days = read_forecast(texts.forecast)
  if fields.sum(field => field.area) > max_square_metre_days / (days.size + 1) {
    fail Mistake { file: :forecast, message: "too many days to count the water of so much land" }
  }

  Scheme { fields, stages, days }
}
