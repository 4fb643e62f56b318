import cli
import io
import command/commands
import command/crash
import command/selection { NumberRange, Selection }

// So a new command can't print rows, or write to the log, without the claims that these have.
claim never uses Stdout except [commands.run, commands.print_report, cli.read, cli.report]

claim never uses files except [files.read, commands.run]

// Records the override knob during a simulated job, and rebuilds each block's feed from the log.
type Command =
  | run(job: cli.File, RunOptions)  // run a job, and print its report as it's logged
  | report(ReportOptions)           // print the report from the log alone
  | blocks(BlocksOptions)           // print a line for each block, from the log alone

data RunOptions {
  log: cli.File,                  // the folder to keep the log in
  crash_at: crash.RecordNumber?,  // crash while logging this record
  crash_point: crash.Point?,      // where in that record; the default is after
}

data ReportOptions {
  log: cli.File,  // the folder that the log is in
}

data BlocksOptions {
  log: cli.File,        // the folder that the log is in
  block: NumberRange?,  // keep just this block number, or a range such as 20-50
  changed: Bool,        // keep just the blocks whose feed wasn't always the programmed one
}

Command is cli.Cli

RunOptions is cli.Cli {
  log as "--log FOLDER", crash_at as "--crash-at RECORD", crash_point as "--crash-point"
}

ReportOptions is cli.Cli { log as "--log FOLDER" }
BlocksOptions is cli.Cli { log as "--log FOLDER", block as "--block NUMBERS" }

fn planned_crash(record: crash.RecordNumber?, point: crash.Point?) -> crash.Crash? {
  if record is none and point is not none {
    fail cli.invalid("knobrec", "--crash-point needs --crash-at")
  }

  crash.Crash { record: try record, point: point else :after }
}

// Returns the exit code.
fn perform(command: Command) -> u8 {
  match command {
    :run(job, options) => {
      planned = planned_crash(options.crash_at, options.crash_point)
      commands.run(job.path(), options.log.path(), planned)
      0
    }
    :report(options) => commands.print_report(options.log.path(), :by_record)
    :blocks(options) => {
      selected = Selection { numbers: options.block, only_changed: options.changed }
      commands.print_report(options.log.path(), :by_block(selected))
    }
  }
}

fn main() -> u8 {
  command = cli.read<Command>("knobrec", reject_repeats: true) catch e { return cli.report(e) }
  perform(command) catch e {
    match e {
      cli.Error(mistake) => cli.report(mistake)
      else => io.report(1, "knobrec: {e}")
    }
  }
}
