// divide plan DRIVE CLAIMS TEAMS
import cli
import io
import system
import ./claims
import ./names
import ./plan
import ./report
import ./settlement
import ./site { Site }
import ./tree

// Divides a shared drive among the teams that claim parts of it.
data Options { command: Command }

type Command =
  | plan(Folders)  // show what would happen, and change nothing

data Folders {
  drive: cli.File,   // the old shared drive
  claims: cli.File,  // a folder with a file TEAM.claims for each team
  teams: cli.File,   // the folder that gets a folder for each team
}

Options is cli.Cli { command as "COMMAND" }
Folders is cli.Cli { drive as "DRIVE", claims as "CLAIMS", teams as "TEAMS" }

fn show_plan(folders: Folders) -> u8 {
  opened = Site.open_to_read(folders.drive.path(), folders.teams.path())
  submitted = claims.read_folder(folders.claims.path())
  drive = tree.scan(opened.drive, opened.drive_root)
  teams = tree.scan(opened.teams, opened.teams_root)
  survey = plan.Survey { settled: settlement.settle(drive, submitted), drive, teams, submitted }
  planned = plan.make(survey)
  io.write_stdout(report.describe(survey, planned))
  if planned.obstacles.is_empty() { 0 } else { complain(1, "the split is blocked") }
}

fn explain(unreadable: claims.Unreadable) -> Text {
  match unreadable {
    :bad_line(team, line_number, mistake) => "{claims.source(team, line_number)}: {mistake.message}"
    :stray_file(name) => "{names.show(name)} is among the claims, but isn't named TEAM.claims"
  }
}

fn complain(exit_code: u8, message: Str) -> u8 {
  io.report(exit_code, "divide: {system.unquoted_line(message)}")
}

fn main() -> u8 {
  options = cli.read<Options>("divide") catch e { return cli.report(e) }
  :plan(folders) = options.command
  show_plan(folders) catch failure {
    return match failure {
      claims.Unreadable(unreadable) => complain(2, explain(unreadable))
      site.Refusal(refusal) => complain(2, refusal.message)
      io.Error(e) => complain(2, "{e}")
    }
  }
}
