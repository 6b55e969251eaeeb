// divide plan DRIVE CLAIMS TEAMS [--late] [--index]
// divide apply DRIVE CLAIMS TEAMS [--late] [--index]
import cli
import io
import system
import ./claims
import ./index { Index }
import ./journal
import ./names
import ./plan
import ./proposal { Proposal }
import ./report
import ./site { Site }
import ./steps { Step }
import ./survey { Survey }
import ./tree
import ./whereabouts

// Divides a shared drive among the teams that claim parts of it.
data Options { command: Command }

type Command =
  | plan(Folders)   // show what would happen, and change nothing
  | apply(Folders)  // show it and do it, after finishing any split that was interrupted

data Folders {
  drive: cli.File,   // the old shared drive
  claims: cli.File,  // a folder with a file TEAM.claims for each team
  teams: cli.File,   // the folder that gets a folder for each team
  late: Bool,        // also settle claims on what has already moved
  index: Bool,       // also list who has what in TEAMS/index.txt
}

Options is cli.Cli { command as "COMMAND" }
Folders is cli.Cli { drive as "DRIVE", claims as "CLAIMS", teams as "TEAMS" }

data Blocked {}

fn preview(folders: Folders) {
  // Looking at the plan changes nothing.
  claim never uses files except [files.read, io.Folder.lock]

  opened = Site.open_to_read(folders.drive.path(), folders.teams.path())
  if journal.is_pending(opened) { fail site.Refusal.pending }
  _ = show_plan(opened, folders)
}

fn apply(folders: Folders) {
  // What's carried out is what the planner made, with no step added or left out.
  claim before journal.carry_out(_, carried_out, _, _) {
    last plan.make returned made and made.steps == carried_out
  }

  opened = Site.open_to_edit(folders.drive.path(), folders.teams.path())
  if journal.recover(opened) { warn("finished the split that was interrupted") }
  proposed = show_plan(opened, folders)
  journal.carry_out(opened, proposed.plan.steps, proposed.plan.shortcuts, proposed.new_index)
}

// Prints the plan, and returns it unless something blocks it.
fn show_plan(opened: Site, folders: Folders) -> Proposal {
  claim if succeeds { result.obstacles.is_empty() }
  claim if succeeds and not folders.index { result.new_index is none }

  submitted = claims.read_folder(folders.claims.path())
  drive = tree.scan(opened.drive, opened.drive_root)
  teams = tree.scan(opened.teams, opened.teams_root, leaving_out: journal.work_folder)
  survey = Survey(drive, teams, submitted, folders.late)
  for asked in whereabouts.find_dangling(survey) { warn(report.explain_dangling(asked)) }

  planned = plan.make(survey)
  new_index = if folders.index { foresee_index(opened, survey, planned.steps) } else { none }
  proposed = Proposal(opened, survey, planned, new_index)
  io.write_stdout(report.describe(survey, proposed))
  if not proposed.obstacles.is_empty() { fail Blocked {} }
  proposed
}

// Returns none if the index wouldn't change.
fn foresee_index(opened: Site, survey: Survey, planned: [Step]) -> Index? {
  foreseen = index.foresee(opened, survey, planned)
  if foreseen.withheld > 0 { warn(report.explain_withheld(foreseen)) }
  if foreseen.standing is :up_to_date { none } else { foreseen }
}

fn warn(message: Str) { io.print_error("divide: {message}") }

fn run(command: Command) {
  match command {
    :plan(folders) => preview(folders)
    :apply(folders) => apply(folders)
  }
}

fn explain(unreadable: claims.Unreadable) -> Text {
  match unreadable {
    :bad_line(team, line_number, mistake) => "{claims.source(team, line_number)}: {mistake.message}"
    :stray_file(name) => "{names.show(name)} is among the claims, but isn't named TEAM.claims"
  }
}

fn complain(exit_code: u8, message: Str) -> u8 {
  io.report(exit_code, "divide: {system.unquoted_line(message)}")
}

fn complain_unfinished(cause: Str) -> u8 {
  complain(3, "{cause}; mend that, and apply again to finish")
}

fn main() -> u8 {
  options = cli.read<Options>("divide") catch e { return cli.report(e) }
  run(options.command) catch failure {
    return match failure {
      Blocked(_) => complain(1, "the split is blocked")
      claims.Unreadable(unreadable) => complain(2, explain(unreadable))
      site.Refusal(refusal) => complain(2, refusal.message)
      io.Error(e) => complain(2, "{e}")
      journal.Unfinished(e) => complain_unfinished("{e.cause}")
      journal.Exposed(e) => complain_unfinished(report.explain_exposure(e.exposure))
    }
  }

  0
}
