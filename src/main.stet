// divide plan DRIVE CLAIMS TEAMS [--late] [--index]
// divide apply DRIVE CLAIMS TEAMS [--late] [--index]
import cli
import io
import system
import ./access
import ./claims
import ./forecast
import ./index
import ./journal
import ./late { Late }
import ./names
import ./plan { Plan }
import ./privacy
import ./report
import ./site { Site }
import ./steps { Step }
import ./survey { Survey }
import ./tree
import ./whereabouts

// Divides a shared drive among the teams that claim parts of it.
data Options { command: Command }

type Command =
  | plan(Folders)   // show what would happen, and change nothing
  | apply(Folders)  // show it and do it, after finishing any split that was interrupted

data Folders {
  drive: cli.File,   // the old shared drive
  claims: cli.File,  // a folder with a file TEAM.claims for each team
  teams: cli.File,   // the folder that gets a folder for each team
  late: Bool,        // also settle claims on what has already moved
  index: Bool,       // also list who has what in TEAMS/index.txt
}

Options is cli.Cli { command as "COMMAND" }
Folders is cli.Cli { drive as "DRIVE", claims as "CLAIMS", teams as "TEAMS" }

data Blocked {}

fn preview(folders: Folders) {
  // Looking at the plan changes nothing.
  claim never uses files except [files.read, io.Folder.lock]

  opened = Site.open_to_read(folders.drive.path(), folders.teams.path())
  if journal.is_pending(opened) { fail site.Refusal.pending }
  _ = show_plan(opened, folders)
}

fn apply(folders: Folders) {
  // What's carried out is what the planner made, with no step added or left out.
  claim before journal.carry_out(_, carried_out, _, _) {
    last plan.make returned made and made.steps == carried_out
  }

  opened = Site.open_to_edit(folders.drive.path(), folders.teams.path())
  if journal.recover(opened) {
    io.print_error("divide: finished the split that was interrupted")
  }

  planned = show_plan(opened, folders)
  journal.carry_out(opened, planned.steps, planned.shortcuts, planned.new_index)
}

// Prints the plan, and returns it unless something blocks it.
fn show_plan(opened: Site, folders: Folders) -> Plan {
  claim if succeeds { result.obstacles.is_empty() }
  claim if succeeds and not folders.index { result.new_index is none }

  submitted = claims.read_folder(folders.claims.path())
  drive = tree.scan(opened.drive, opened.drive_root)
  teams = tree.scan(opened.teams, opened.teams_root, leaving_out: journal.work_folder)
  survey = Survey(drive, teams, submitted, folders.late)
  var planned = plan.make(survey)
  for asked in whereabouts.find_dangling(survey) {
    io.print_error("divide: {report.explain_dangling(asked)}")
  }

  if folders.index {
    foreseen = index.foresee(opened, survey, planned.steps)
    if foreseen.withheld > 0 {
      io.print_error("divide: {report.explain_withheld(foreseen)}")
    }

    planned.add_index(foreseen)
  }

  planned.obstacles.append(
    access.find_obstacles(opened, survey, planned.steps, planned.writes_index())
  )
  for exposure in privacy.find_told_names(opened, planned.shortcuts) {
    planned.obstacles.push(:too_open(exposure))
  }

  io.write_stdout(report.describe(survey, planned, find_late(survey, planned.steps)))
  if not planned.obstacles.is_empty() { fail Blocked {} }
  planned
}

// A split that settles late claims only reports those that it will leave unsettled.
fn find_late(survey: Survey, planned: [Step]) -> List<Late> {
  if survey.settles_late_claims() and not planned.is_empty() {
    late.find(forecast.survey_after(survey, planned))
  } else {
    late.find(survey)
  }
}

fn run(command: Command) {
  match command {
    :plan(folders) => preview(folders)
    :apply(folders) => apply(folders)
  }
}

fn explain(unreadable: claims.Unreadable) -> Text {
  match unreadable {
    :bad_line(team, line_number, mistake) => "{claims.source(team, line_number)}: {mistake.message}"
    :stray_file(name) => "{names.show(name)} is among the claims, but isn't named TEAM.claims"
  }
}

fn complain(exit_code: u8, message: Str) -> u8 {
  io.report(exit_code, "divide: {system.unquoted_line(message)}")
}

fn complain_unfinished(cause: Str) -> u8 {
  complain(3, "{cause}; mend that, and apply again to finish")
}

fn main() -> u8 {
  options = cli.read<Options>("divide") catch e { return cli.report(e) }
  run(options.command) catch failure {
    return match failure {
      Blocked(_) => complain(1, "the split is blocked")
      claims.Unreadable(unreadable) => complain(2, explain(unreadable))
      site.Refusal(refusal) => complain(2, refusal.message)
      io.Error(e) => complain(2, "{e}")
      journal.Unfinished(e) => complain_unfinished("{e.cause}")
      journal.Exposed(e) => complain_unfinished(report.explain_exposure(e.exposure))
    }
  }

  0
}
