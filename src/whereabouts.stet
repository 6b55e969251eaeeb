// Looks for the path that each claim names, which may have left the drive or never been in it.
import ./claims { Claim, Team }
import ./steps { Home }
import ./survey { Survey }

// Returns the claims whose paths are nowhere to be found.
pub fn find_mistyped(survey: Survey) -> List<Claim> {
  teams = survey.teams.top_names()
  survey.submitted.filter(asked => {
    not is_at_hand(survey, asked) and first_holder(survey, teams, asked.path) is none
  })
}

// Returns the claims to refer to something that has gone, leaving only a reference or a copy.
pub fn find_dangling(survey: Survey) -> List<Claim> {
  teams = survey.teams.top_names()
  survey.submitted.filter(asked => {
    asked.ask is :to_refer
      and survey.drive.find(asked.path) is none
      and is_at_hand(survey, asked)
      and first_holder(survey, teams, asked.path) is none
  })
}

// Whether the claim's path is still in the drive, or its team has something for that path.
pub fn is_at_hand(survey: Survey, asked: Claim) -> Bool {
  survey.drive.find(asked.path) is not none
    or survey.has(:owned(asked.team), asked.path)
    or (asked.ask is not :to_own and has_share(survey, asked))
}

fn has_share(survey: Survey, asked: Claim) -> Bool {
  [Home.copies(asked.team), :references(asked.team)].any(home => survey.has(home, asked.path))
}

// Returns the first of the teams that has the path in its owned folder.
pub fn first_holder(survey: Survey, teams: [Team], path: Str) -> Team? {
  teams.first_where(team => survey.has(:owned(team), path))
}
