// Plans the folders of a split: those that have to be made before anything goes into them, and the
// tidying afterwards. It notes each place in the teams' folder that turns out to be taken.
import ./claims { Team }
import ./names
import ./referrals
import ./steps { Home, Spot, Step, has_no_moves }
import ./survey { Survey }
import ./tree { Entry }

pub type Groundwork {
  pub readonly folders: List<Step> = [],
  pub readonly tidying: List<Step> = [],  // A folder comes before those inside it.
  pub readonly taken: List<Text> = [],
  pub readonly replaced_links: Set<Text> = Set(),
  seen_folders: Set<Text> = Set(),
  carried: Set<Text> = Set(),      // The folders that aren't there until a branch has moved.
  inner_folders: List<Step> = [],  // These go in carried ones, before the next holder's handovers.
}
  claim has_no_moves(@folders) and has_no_moves(@tidying) and has_no_moves(@inner_folders)

pub fn Groundwork.new() -> Groundwork { Groundwork {} }

pub fn Groundwork.note_taken(edit self, spot: Spot) { @taken.push(spot.path) }

pub fn Groundwork.remove_emptied(edit self, folder: Spot) { @tidying.push(:remove_folder(folder)) }

// Returns those that have been needed since the last call.
pub fn Groundwork.take_inner_folders(edit self) -> List<Step> {
  claim has_no_moves(result)

  replace(edit @inner_folders, [])
}

// Provides the folder that a branch moves into.
pub fn Groundwork.make_room(edit self, survey: Survey, source: Home, branch: [Entry], team: Team) {
  home = Home.owned(team)
  @provide_folder(survey, home, source, names.parent(branch[0].path))
  if survey.has(home, branch[0].path) { @note_taken(home.spot(branch[0].path)) }
  for entry in branch {
    if entry.kind is :folder { @carried.add(home.spot(entry.path).path) }
  }
}

// Sees that a team's home has a folder that mirrors this one of the source's, and those above it.
pub fn Groundwork.provide_folder(edit self, survey: Survey, home: Home, source: Home, path: Str) {
  at = home.spot(path).path
  if @provides(at) { return }
  if not path.is_empty() {
    @provide_folder(survey, home, source, names.parent(path))
  } else if @needs_folder(survey, names.parent(at)) {
    @folders.push(:make_team_folder(names.parent(at)))
  }

  if home is :references(team) { @replace_reference(survey, team, path) }
  if not @needs_folder(survey, at) { return }
  if @carried.has(names.parent(at)) {
    @inner_folders.push(:mirror_folder(source, path, at))
    @carried.add(at)
  } else {
    @folders.push(:mirror_folder(source, path, at))
  }

  // A read-only folder has to be filled first.
  mode = survey.entry(source.spot(path)).mode
  if (mode & 0o700) != 0o700 { @tidying.push(:set_mode(at, mode)) }
}

pub fn Groundwork.provides(self, at: Str) -> Bool { @seen_folders.has(at) or @carried.has(at) }

// An earlier split's link to a branch makes way for a folder, if the branch is now to be divided.
fn Groundwork.replace_reference(edit self, survey: Survey, team: Team, path: Str) {
  spot = Home.references(team).spot(path)
  if survey.links.get(spot) is some(link) and referrals.home_behind(survey, link) is not none {
    @folders.push(:remove_link(spot.path, link.text))
    @replaced_links.add(survey.absolute(spot))
  }
}

// Returns true the first time that it's asked about a folder that doesn't exist.
fn Groundwork.needs_folder(edit self, survey: Survey, at: Str) -> Bool {
  if @seen_folders.has(at) { return false }
  @seen_folders.add(at)
  kind = survey.teams.kind_of(at) else return true
  if @replaced_links.has(survey.absolute(Spot.in_teams(at))) { return true }
  if kind is not :folder { @taken.push(at) }
  false
}
