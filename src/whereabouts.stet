// Looks for the path that each claim names, which may have left the drive or never been in it.
import ./claims { Claim, Team }
import ./steps { Home }
import ./survey { Survey }
import ./tree { Tree }

pub type Whereabouts =
  | at_hand        // The path is still in the drive, or the claim's team has something for it.
  | held_by(Team)  // This is the first team by name that has it in its owned folder.
  | nowhere

// Returns the whereabouts of each claim's path.
pub fn find(drive: Tree, teams: Tree, submitted: [Claim]) -> List<Whereabouts> {
  holders = teams.top_names()
  submitted.map(asked => {
    if drive.find(asked.path) is not none or has_something_for(teams, asked) { return :at_hand }
    Whereabouts.held_by(first_holder(teams, holders, asked.path) else return :nowhere)
  })
}

pub fn find_mistyped(survey: Survey) -> List<Claim> {
  var mistyped = List<Claim>()
  for at, asked in survey.submitted {
    if survey.whereabouts[at] is :nowhere { mistyped.push(asked) }
  }

  mistyped
}

// Returns the claims to refer to something that has gone, leaving only a reference or a copy.
pub fn find_dangling(survey: Survey) -> List<Claim> {
  holders = survey.teams.top_names()
  survey.submitted.filter(asked => {
    asked.ask is :to_refer
      and survey.drive.find(asked.path) is none
      and has_something_for(survey.teams, asked)
      and first_holder(survey.teams, holders, asked.path) is none
  })
}

// A copy or a reference doesn't count for a claim to own.
fn has_something_for(teams: Tree, asked: Claim) -> Bool {
  shares = [Home.copies(asked.team), :references(asked.team)]
  has(teams, :owned(asked.team), asked.path)
    or (asked.ask is not :to_own and shares.any(home => has(teams, home, asked.path)))
}

fn first_holder(teams: Tree, holders: [Team], path: Str) -> Team? {
  holders.first_where(holder => has(teams, :owned(holder), path))
}

fn has(teams: Tree, home: Home, path: Str) -> Bool { teams.find(home.spot(path).path) is not none }
