// These tests run the real main, and the real C code, on a simulated machine. This file has
// the options and the mistakes, and commands/ has a file for each command's reports.
import server/scenarios { CommandResult, run_command }
import ./helpers

pub fn with_tool(scene: fn()) { scenarios.run(main, autostart: false, scene) }

// The steps are the command's input, with semicolons between its lines.
pub fn expect_output(command: Str, steps: Str, stdout: Str) {
  with_tool(() => {
    expect run_command(command, input: helpers.as_lines(steps)) == CommandResult { stdout }
  })
}

// ---- Options

expect cli.parse<Command>("rooftop", ["simulate", "--days", "3660"])
  == :simulate(SimulateOptions { days: 3660 })

test "a number of days that can't be simulated is refused" with scenarios {
  (command, days) = (each("simulate", "trial"), each("0", "-1", "9223372036854775807"))
  with_tool(() => {
    outcome = run_command("{command} --days={days}")
    expect outcome.exit_code == 2 and outcome.stderr.contains("has to be at least 1")
  })
}

test "more than 3660 days are refused before anything is simulated" with scenarios {
  (command, days) = (each("simulate", "trial"), each("3661", "100000", "99999999999999999999"))
  stderr = "rooftop: --days: has to be at least 1, and at most 3660 (see --help)\n"
  with_tool(() => {
    expect run_command("{command} --days {days}") == CommandResult { exit_code: 2, stderr }
  })
}

test "a diary takes no days or seed, even the default ones" with scenarios {
  options = each("--diary --days 3", "--seed 1 --diary")
  stderr = "rooftop: --diary can't be used with --days or --seed (see --help)\n"
  with_tool(() => {
    expect run_command("trial {options}", input: "wait 1m\n")
      == CommandResult { exit_code: 2, stderr }
  })
}

// ---- Mistakes in a history or a diary

fn expect_mistake(command: Str, input: Str, line: Int, message: Str) {
  stderr = "rooftop: line {line}: {message}\n"
  with_tool(() => {
    expect run_command(command, input: input) == CommandResult { exit_code: 1, stderr }
  })
}

const no_time = "this change would last no time, so put a wait after it"

test "a mistake in a history is reported with its line" with scenarios {
  expect_mistake("replay", "wait 1s\nroof low\n", 2, no_time)
}

test "a cut that lasts no time is refused, and not left out" with scenarios {
  expect_mistake("replay", "roof low\nwait 5m\npower off\npower on\nwait 10m\n", 3, no_time)
}

test "a mistyped length is refused before anything is played" with scenarios {
  (input, line) =
    each(("wait 9999999d\n", 1), ("wait 3660d\nroof low\nwait 1s\nwait 9999999d\n", 3))
  expect_mistake("replay", input, line, "this wait takes the history over the limit of 3660 days")
}

test "a mistake in a diary is reported with its line, and no report" with scenarios {
  (input, line, message) = each(
    (
      "taps 150\nwait 1m\nroof low\nwait 1m\n",
      3,
      "a diary can't set a switch, since the water in each house moves its floats",
    ),
    (
      "roof holds 1000\nborewell holds 701\nwait 1m\n",
      2,
      "a tank holds a whole number of litres, from 0 to its capacity",
    ),
  )
  expect_mistake("trial --diary", input, line, message)
}

test "a mistake's line number counts comments and blank lines" with scenarios {
  cut = "roof low\nwait 5m\n# a cut with no length\npower off\npower on\nwait 10m\n"
  expect_mistake("replay", cut, 4, no_time)

  late_level = "what a tank holds can only be given before the first wait"
  expect_mistake("trial --diary", "taps 150\nwait 1m\n\nroof holds 500\nwait 1m\n", 4, late_level)
}
