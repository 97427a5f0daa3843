// The command line. This is the only module that reads or prints anything.
import cli
import io
import system
import ./absences { Outlook }
import ./hub { Hub }
import ./hub_file
import ./plan_report
import ./planner
import ./risk_report
import ./volunteers

// Plans training for a support hub, so that every kind of call has cover when someone is away.
data Options { command: Command }

type Command =
  | plan(hub: cli.File, Plan)  // print a training calendar, and what each course achieves
  | risks(hub: cli.File)       // list the demand that depends on too few people

data Plan {
  ordinary: Bool,  // train only for an ordinary week, and not for booked leave or peaks
}

Options is cli.Cli { command as "COMMAND" }
Plan is cli.Cli

fn read_hub(file: cli.File) -> Hub {
  hub_file.parse(io.read_text(file.path())) catch hub_file.Invalid(e) {
    fail hub_file.Invalid { message: "{file.text()}: {e.message}" }
  }
}

fn run(command: Command) -> Text {
  match command {
    :plan(file, options) => {
      hub = read_hub(file)
      plan = if options.ordinary { planner.plan_ordinary(hub) } else { planner.plan(hub) }
      plan_report.report(hub, plan, volunteers.fill_seats(hub, plan))
    }
    :risks(file) => {
      hub = read_hub(file)
      risk_report.report(hub, Outlook(hub, []))
    }
  }
}

fn main() -> u8 {
  options = cli.read<Options>("cover") catch e { return cli.report(e) }
  output = run(options.command) catch e {
    return match e {
      hub_file.Invalid(invalid) => io.report(1, "cover: {system.unquoted_line(invalid.message)}")
      io.Error(reason) => io.report(2, "cover: {reason}")
    }
  }

  io.with_stdout(add => add(output)) catch e { return io.report(3, "cover: output was lost: {e}") }
  0
}
