// These tests run the real main on a simulated machine that holds the example's files. Here are the
// command line and the saving of a table, and the helpers for the rest, which are in command/.
import server/scenarios { CommandResult, check_all_or_nothing, read_file, run_command, write_file }
import ./samples { Description }

const sources = "--lamp lamp.json --cool cool.csv --hot hot.csv --observer observer.csv"

pub fn with_example(scene: fn()) {
  scenarios.run(main, autostart: false, () => {
    write_file("lamp.json", samples.lamp_json)
    write_file("cool.csv", samples.cool_csv)
    write_file("hot.csv", samples.hot_csv)
    write_file("observer.csv", samples.observer_csv)
    scene()
  })
}

pub fn use_lamp(description: Description) { write_file("lamp.json", description.json()) }

pub fn lampmix(options: Str) -> CommandResult { run_command("{sources} {options}") }

// The table's lines, without its headings.
pub fn rows(options: Str) -> List<Text> {
  result = lampmix(options)
  expect result.exit_code == 0
  result.stdout.lines()[1..].map(line => "{line}")
}

pub fn refused(message: Str) -> CommandResult {
  CommandResult { exit_code: 2, stderr: "lampmix: {message}\n" }
}

// The request is refused with this message, whether it's printed or saved.
pub fn expect_refusal(options: Str, message: Str) {
  write_file("table.csv", "old")
  expect lampmix(options) == refused(message)
  expect lampmix("{options} --out table.csv") == refused(message)
  expect read_file("table.csv") == "old"
}

test "a wrong command line exits with 2, and prints no table" with scenarios {
  with_example(() => {
    for options in ["--lumens 5", "--white 4000K", "--white 4000K --lumens 5 --max-jump 0"] {
      result = lampmix(options)
      expect result.exit_code == 2 and result.stdout == ""
    }
  })
}

test "--foldback has to be a number above 0, and needs --housing" with scenarios {
  with_example(() => {
    command = "--white 2700K --lumens 800"
    for foldback in ["0", "-5", "nan", "inf", "wide"] {
      result = lampmix("{command} --housing 60 --foldback {foldback}")
      expect result.exit_code == 2 and result.stdout == ""
    }

    alone = lampmix("{command} --foldback 5")
    expect alone.exit_code == 2 and alone.stdout == ""
    expect alone.stderr.contains("--foldback needs --housing")
    expect lampmix("{command} --housing 84 --foldback 0.5").stdout.contains(",ok,")
  })
}

test "a mistake in a file is reported with the file's name" with scenarios {
  with_example(() => {
    command = "--white 4000K --lumens 500"
    expect run_command("{sources} {command}".replace("hot.csv", "x.csv"))
      == refused("x.csv: no such file or folder")
    write_file("hot.csv", "nm,red\n400,1\n410,x\n")
    expect lampmix(command) == refused(`hot.csv: line 3: "x" isn't a number`)
  })
}

test "--out saves the table, but never over an input" with scenarios {
  with_example(() => {
    command = "--white 4000K --lumens 500"
    expect lampmix("{command} --out table.csv").stdout == ""
    expect read_file("table.csv") == lampmix(command).stdout
    expect lampmix("{command} --out ./hot.csv") == refused("--out is one of the input files")
    expect read_file("hot.csv") == samples.hot_csv.utf8_lossy()
  })
}

test "a table that can't be saved exits with 3, and leaves no file" with scenarios {
  with_example(() => {
    result = lampmix("--white 2700K --lumens 800 --out missing/table.csv")
    expect result.exit_code == 3 and result.stdout == ""
    expect result.stderr.starts_with("lampmix: the table wasn't written")
    expect read_file("missing/table.csv") is none
  })
}

test "a crash leaves the old table or the new one" with scenarios {
  with_example(() => {
    write_file("table.csv", "old")
    check_all_or_nothing("{sources} --white 4000K --lumens 500 --out table.csv")
  })
}
