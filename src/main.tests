import server/scenarios { CommandResult, run_command, write_file }

fn with_farm(scene: fn()) {
  files: [(Str, [u8])] = [
    (
      "farm/fields.csv",
      "field,area_m2,bund_mm,start_mm,seepage_mm,planted\na,500,150,60,2,2027-06-01",
    ),
    ("farm/connections.csv", "from,to\ncanal,a"),
    ("farm/stages.csv", "stage,days,min_mm,max_mm\ngrowing,100,40,80"),
    ("farm/forecast.csv", "date,rain_mm,evaporation_mm,canal_m3\n2027-06-01,10,4,100"),
  ]

  scenarios.run(main, autostart: false, files: files, scene)
}

test "prints a plan" with scenarios {
  with_farm(() => {
    result = run_command("farm")
    expect (result.exit_code, result.stderr) == (0, "")
    expect result.stdout.contains("  a      growing   40-80   60.0  10.0   -    -   6.0  64.0\n")
    expect result.stdout.ends_with("\nEvery target is met, and no bund is overtopped.\n")
  })
}

test "a mistake in a file prints no plan, and exits with 1" with scenarios {
  with_farm(() => {
    write_file("farm/connections.csv", "from,to\ncanal,b")
    expect run_command("farm") == CommandResult {
      exit_code: 1,
      stderr: "paddy: connections.csv: water goes to a field or the ditch, not b, on line 2\n",
    }
  })
}

test "a missing file or a wrong command line exits with 2" with scenarios {
  with_farm(() => {
    expect run_command("other") == CommandResult {
      exit_code: 2,
      stderr: "paddy: \"other/fields.csv\": no such file or folder\n",
    }

    expect run_command("").exit_code == 2
    expect run_command("--help").stdout.contains("date,rain_mm,evaporation_mm,canal_m3")
  })
}
