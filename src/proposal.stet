// A plan, together with all else that the user is shown before it's carried out.
import ./forecast
import ./index { Index }
import ./late { Late }
import ./obstacles { Obstacle }
import ./plan { Plan }
import ./site { Site }
import ./steps { Step }
import ./survey { Survey }

pub type Proposal {
  pub readonly plan: Plan,
  pub readonly new_index: Index?,  // There's none unless it's asked for, and would change.
  pub readonly late: List<Late>,
  pub readonly obstacles: List<Obstacle>,
}

pub fn Proposal.new(
  site: Site,
  survey: Survey,
  take planned: Plan,
  take new_index: Index?,
) -> Proposal {
  Proposal {
    obstacles: obstacles.find(site, survey, planned, new_index),
    late: find_late(survey, planned.steps),
    plan: planned,
    new_index,
  }
}

// A split that settles late claims only reports those that it will leave unsettled.
fn find_late(survey: Survey, planned: [Step]) -> List<Late> {
  if survey.settles_late_claims() and not planned.is_empty() {
    late.find(forecast.survey_after(survey, planned))
  } else {
    late.find(survey)
  }
}
