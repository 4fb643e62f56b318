import cli
import io
import command/commands

// Records the override knob during a simulated job, and rebuilds each block's feed from the log.
type Command =
  | run(job: cli.File, RunOptions)  // run a job, and print its report as it's logged
  | report(ReportOptions)           // print the report from the log alone

data RunOptions {
  log: cli.File,  // the folder to keep the log in
}

data ReportOptions {
  log: cli.File,  // the folder that the log is in
}

Command is cli.Cli
RunOptions is cli.Cli { log as "--log FOLDER" }
ReportOptions is cli.Cli { log as "--log FOLDER" }

fn perform(command: Command) {
  match command {
    :run(job, options) => commands.run(job.path(), options.log.path())
    :report(options) => commands.print_report(options.log.path())
  }
}

fn main() -> u8 {
  command = cli.read<Command>("knobrec") catch e { return cli.report(e) }
  perform(command) catch e { return io.report(1, "knobrec: {e}") }
  0
}
