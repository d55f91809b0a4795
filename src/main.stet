import cli
import io
import ./diary
import ./history { max_days }
import ./notation
import ./reader
import ./report
import ./simulation { DayCount }
import ./trial
import ./trial_report

// Shadows an older pump controller with its replacement, and shows where they disagree.
type Command =
  | simulate(SimulateOptions)  // give both the same simulated days
  | replay                     // give both a history from standard input
  | trial(TrialOptions)        // let each run a house of its own, and compare the water

data SimulateOptions {
  days: DayCount = 3,  // how many days to simulate
  seed: Int = 1,       // the same seed gives the same days
}

data TrialOptions {
  days: DayCount?,  // how many days to simulate, as for simulate
  seed: Int?,       // the same seed gives the same days as simulate
  diary: Bool,      // read the days from standard input instead
} where not diary or (days is none and seed is none), "--diary can't be used with --days or --seed"

Command is cli.Cli
SimulateOptions is cli.Cli
TrialOptions is cli.Cli

fn report_trial(options: TrialOptions) -> Text {
  if options.diary {
    return trial_report.write(trial.from_diary(diary.parse(io.read_stdin().utf8_lossy())))
  }

  // The first line keeps someone who forgot --diary from taking these days for their own.
  defaults = SimulateOptions {}
  (days, seed) = (options.days else defaults.days, options.seed else defaults.seed)
  "Simulated days: {days}, seed: {seed}\n" + trial_report.write(trial.simulated(seed, days))
}

fn report_for(command: Command) -> Text {
  match command {
    :simulate(options) => report.write(simulation.record(options.seed, options.days))
    :replay => report.write(notation.parse(io.read_stdin().utf8_lossy()))
    :trial(options) => report_trial(options)
  }
}

// A message on DayCount wouldn't be shown for a number that's too large for an Int.
fn report_usage(e: cli.Error) -> u8 {
  if e.reason != :invalid or e.name.unquoted() != "--days" { return cli.report(e) }
  cli.report(cli.invalid("rooftop", "--days: has to be at least 1, and at most {max_days}"))
}

fn main() -> u8 {
  command = cli.read<Command>("rooftop") catch e { return report_usage(e) }
  text = report_for(command) catch e {
    return match e {
      reader.BadLine(line) => io.report(1, "rooftop: line {line.number}: {line.message}")
      io.Error(reason) => io.report(2, "rooftop: {reason}")
    }
  }

  io.write_stdout(text) catch e {
    return io.report(3, "rooftop: the output is incomplete: {e}")
  }

  0
}
