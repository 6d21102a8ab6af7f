// paddy FOLDER
//
// Reads a scheme from the folder's CSV files, and prints a daily plan of irrigation turns.
import cli
import io
import system
import ./input
import ./ledger
import ./planner
import ./report

// Plans irrigation turns for connected rice paddies.
//
// FOLDER holds four CSV files, with these columns:
//   fields.csv       field,area_m2,bund_mm,start_mm,seepage_mm,planted
//   connections.csv  from,to (fields, or from canal, or to ditch)
//   stages.csv       stage,days,min_mm,max_mm
//   forecast.csv     date,rain_mm,evaporation_mm,canal_m3
//
// These columns are optional, and their cells may be blank:
//   fields.csv       empty_on (a date on which the field is emptied)
//   connections.csv  m3_per_hour (what the gate passes when fully open)
//   forecast.csv     gate_hours (0 to 24), ditch_m3 (the most that the ditch takes)
data Options { folder: cli.File }

Options is cli.Cli { folder as "FOLDER" }

// All that's printed is the report, whose plan has to be sound for the scheme that was read.
claim before io.write_stdout(printed) {
  any input.read_scheme(_) returned scheme {
    any report.write(reported, _) returned text { reported == scheme and printed == text.bytes }
  }
}

claim never uses Stdout except [io.write_stdout, cli.read, cli.report]

fn read_file(folder: Path, file: input.File) -> Text { io.read_text("{folder}/{file.file_name}") }

fn read_files(folder: Path) -> input.Texts {
  input.Texts {
    fields: read_file(folder, :fields),
    connections: read_file(folder, :connections),
    stages: read_file(folder, :stages),
    forecast: read_file(folder, :forecast),
  }
}

fn main() -> u8 {
  options = cli.read<Options>("paddy") catch e { return cli.report(e) }
  texts = read_files(options.folder.path()) catch e { return io.report(2, "paddy: {e}") }
  scheme = input.read_scheme(texts) catch e {
    return io.report(1, "paddy: {system.unquoted_line("{e.file.file_name}: {e.message}")}")
  }

  plan = ledger.carry_out(scheme, planner.schedule(scheme)) catch refusal {
    panic("the ledger refused a planned turn: {refusal}")
  }

  io.write_stdout(report.write(scheme, plan)) catch e {
    return io.report(3, "paddy: the plan wasn't printed in full: {e}")
  }

  0
}
