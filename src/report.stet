// Describes a split, with a line for each thing that happens or is left.
import ./claims { Claim }
import ./names
import ./plan { Obstacle, Plan, Survey }
import ./settlement { Settlement }
import ./tree { Tree }

pub fn describe(survey: Survey, planned: Plan) -> Text {
  var text = ""
  for step in planned.steps {
    if step is :move(path, team) {
      text.add(line("move", "{show_path(survey.drive, path)} to {names.show(team)}"))
    }
  }

  text.add(describe_leftovers(survey.drive, survey.settled))
  for (late, owner) in planned.late {
    text.add(line("late", "{show_claim(late)} has already moved to {names.show(owner)}"))
  }

  for obstacle in planned.obstacles { text.add(line("blocked", explain(obstacle))) }
  text
}

fn explain(obstacle: Obstacle) -> Text {
  match obstacle {
    :matches_nothing(submitted) => "{show_claim(submitted)} isn't in the drive"
    :taken(at) => "{names.show(at)} is in the way, in the teams' folder"
  }
}

fn show_claim(submitted: Claim) -> Text {
  "{claims.source(submitted.team, submitted.line_number)}: {names.show(submitted.path)}"
}

fn describe_leftovers(drive: Tree, settled: Settlement) -> Text {
  var disputed = "", unclaimed = ""
  for top in settled.leftovers(drive) {
    if settled.verdict(top) is :disputed(teams) {
      rivals = teams.keys().sorted().map(team => names.show(team)).join(", ")
      disputed.add(line("disputed", "{show_entry(drive, top)} between {rivals}"))
    } else {
      unclaimed.add(line("unclaimed", show_entry(drive, top)))
    }
  }

  disputed + unclaimed
}

fn line(label: Str, details: Str) -> Text { "{label.pad_end(10)}{details}\n" }

// A folder is shown with a slash after it.
fn show_entry(drive: Tree, at: Size) -> Text {
  entry = drive.entries[at]
  names.show(if entry.kind is :folder and at > 0 { "{entry.path}/" } else { entry.path })
}

fn show_path(drive: Tree, path: Str) -> Text {
  show_entry(drive, drive.find(path) else panic("the plan names only what's in the drive"))
}
