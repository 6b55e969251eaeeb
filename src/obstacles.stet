// Gathers all that stands in the way of a plan.
import ./access
import ./claims { Claim }
import ./index { Index }
import ./plan { Plan }
import ./privacy { Exposure }
import ./shortcuts
import ./site { Site }
import ./steps { Spot, Step }
import ./survey { Survey }
import ./whereabouts

// Any one of these stops the whole split before it begins.
pub type Obstacle =
  | matches_nothing(Claim)  // If it's mistyped, a broader claim would get its files.
  | taken(at: Text)
  | unfollowable(link: Spot)
  | read_only(folder: Spot)
  | other_volume(folder: Spot)
  | sticky(entry: Spot)
  | immutable(file: Spot)
  | too_open(Exposure)

// Returns the obstacles in the order that the report gives them.
pub fn find(site: Site, survey: Survey, planned: Plan, new_index: Index?) -> List<Obstacle> {
  writes_index = new_index?.standing is some(:missing | :outdated)
  whereabouts.find_mistyped(survey).map(asked => Obstacle.matches_nothing(asked))
    + find_taken(planned, new_index).map(at => Obstacle.taken(at))
    + find_unfollowable(survey, planned.steps).map(link => Obstacle.unfollowable(link))
    + access.find_obstacles(site, survey, planned.steps, writes_index)
    + shortcuts.find_told_names(site, planned.shortcuts).map(told => Obstacle.too_open(told))
}

// A new team could have the index's name.
fn find_taken(planned: Plan, new_index: Index?) -> List<Text> {
  var taken = planned.taken
  if new_index?.standing is some(standing)
      and (standing is :in_the_way or planned.steps.has(:make_team_folder(index.file_name))) {
    taken.push_unique(index.file_name)
  }

  taken
}

// Whatever leaves its place could cut a link that this user can't follow.
fn find_unfollowable(survey: Survey, planned: [Step]) -> List<Spot> {
  if not planned.any(step => step is :move(..) | :remove_folder(_)) { return [] }
  survey.links.filter_map((spot, link) => if link.outcome.is_refused { some(spot) } else { none })
}
