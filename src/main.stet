// The command line. This is the only module that reads or prints anything.
import cli
import io
import system
import ./absences { Outlook }
import ./hub { Hub }
import ./hub_file
import ./plan_report
import ./planner
import ./risk_report

// Plans training for a support hub, so that every kind of call has cover when someone is away.
data Options { command: Command }

type Command =
  | plan(hub: cli.File)   // print a training calendar, and what each course achieves
  | risks(hub: cli.File)  // list the demand that depends on too few people

Options is cli.Cli { command as "COMMAND" }

fn read_hub(file: cli.File) -> Hub {
  hub_file.parse(io.read_text(file.path())) catch hub_file.Invalid(e) {
    fail hub_file.Invalid { message: "{file.text()}: {e.message}" }
  }
}

fn run(command: Command) -> Text {
  match command {
    :plan(file) => {
      hub = read_hub(file)
      plan_report.report(hub, planner.plan(hub))
    }
    :risks(file) => {
      hub = read_hub(file)
      risk_report.report(hub, Outlook(hub, []))
    }
  }
}

fn main() -> u8 {
  options = cli.read<Options>("cover") catch e { return cli.report(e) }
  output = run(options.command) catch e {
    return match e {
      hub_file.Invalid(invalid) => io.report(1, "cover: {system.unquoted_line(invalid.message)}")
      io.Error(reason) => io.report(2, "cover: {reason}")
    }
  }

  io.with_stdout(add => add(output)) catch e { return io.report(3, "cover: output was lost: {e}") }
  0
}
