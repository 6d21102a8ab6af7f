import ./scheme { Outlet, Source, Volume }

fn turn(from: Source, to: Outlet, volume: Volume) -> Turn { Turn { from, to, volume } }

test "a chain through several fields is cut back by its smallest turn" {
  turns = [turn(:canal, :field(0), 30), turn(:field(0), :field(1), 10), turn(:field(1), :ditch, 25)]
  expect cut_out(turns, 2) == [turn(:canal, :field(0), 20), turn(:field(1), :ditch, 15)]
}

test "a field may be watered from the canal while one above it is drained" {
  turns = [turn(:canal, :field(1), 30), turn(:field(0), :field(1), 10), turn(:field(0), :ditch, 25)]
  expect cut_out(turns, 2) == turns
}
