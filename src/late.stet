// Finds what each claim misses, among the files and links that have already moved to other teams.
import ./claims { Ask, Claim, Team }
import ./names
import ./rules { Bid }
import ./settlement { bid_for }
import ./steps { Home, path_in_home }
import ./survey { Survey }

// A claim on something that an earlier split gave to `holder`.
pub data Late { asked: Claim, holder: Team, is_in_part: Bool }

type Misses {
  referred: Map<Team, Set<Size>>,        // Where each team's references lead, in the teams' folder.
  holders: Map<(Text, Bid), Set<Team>>,  // Who has what a claim misses, by its path and its bid.
}

// The files and links in one owned folder that have the same bids, from claims on `path` and above.
// They're given by their positions in the teams' folder.
data Group { path: Text, bids: List<Bid>, files: List<Size> = [] }

// Returns the late claims in the order that they were submitted.
pub fn find(survey: Survey) -> List<Late> {
  misses = Misses(survey)
  var found = List<Late>()
  for at, asked in survey.submitted {
    match survey.whereabouts[at] {
      :nowhere => {}
      :held_by(holder) if not misses.is_met_from(survey, asked, holder) =>
        found.push(Late { asked, holder, is_in_part: false })
      else => for holder in misses.holders_for(asked) {
        found.push(Late { asked, holder, is_in_part: true })
      }
    }
  }

  found
}

fn Misses.new(survey: Survey) -> Misses {
  var misses = Misses { referred: find_referred(survey), holders: Map() }
  bids_by_path = find_bids(survey.submitted)
  for holder in survey.teams.top_names() {
    for group in group_owned_files(survey, holder, bids_by_path) {
      for bid in rules.successful(group.bids) {
        if bid.team != holder and group.files.any(at => misses.is_missed(survey, bid, at)) {
          claimed = names.parts(group.path)[..bid.depth].join("/")
          misses.holders.get_or_insert((claimed, bid), Set()).add(holder)
        }
      }
    }
  }

  misses
}

// Returns the teams that have something which the claim misses, in the order of their names.
fn Misses.holders_for(self, asked: Claim) -> List<Team> {
  found = @holders.get((asked.path, bid_for(asked))) else return []
  found.keys().sorted()
}

// Whether the claim's team has what it asks for of the holder's entry at the claimed path, as it
// may through a reference to a folder above that.
fn Misses.is_met_from(self, survey: Survey, asked: Claim, holder: Team) -> Bool {
  survey.teams.find(Home.owned(holder).spot(asked.path).path) is some(at)
    and @has_share(survey, asked.team, asked.ask, at)
}

fn Misses.is_missed(self, survey: Survey, bid: Bid, at: Size) -> Bool {
  survey.drive.find(path_in_home(survey.teams.entries[at].path)) is none
    and not @has_share(survey, bid.team, bid.ask, at)
}

// Whether the team has the copy or the reference that it asks for, of another team's entry.
fn Misses.has_share(self, survey: Survey, team: Team, ask: Ask, at: Size) -> Bool {
  entry = survey.teams.entries[at]
  match ask {
    :to_own => false
    :to_release => true  // It asks for nothing.
    :to_copy if entry.kind is not :special => survey.has(:copies(team), path_in_home(entry.path))
    :to_copy | :to_refer => @has_reference(survey, team, at)
  }
}

// A reference to a folder leads to all that's in it.
fn Misses.has_reference(self, survey: Survey, team: Team, at: Size) -> Bool {
  targets = @referred.get(team) else return false
  var reached = at
  while reached > 0 and not targets.has(reached) { reached = survey.teams.entries[reached].parent }
  targets.has(reached)
}

fn find_referred(survey: Survey) -> Map<Team, Set<Size>> {
  var referred = Map<Team, Set<Size>>()
  for _, link in survey.links {
    (team, _) = link.as_reference() else continue
    if survey.target_in_teams(link) is some(at) { referred.get_or_insert(team, Set()).add(at) }
  }

  referred
}

// Repeats are dropped, since every bid is compared with every other.
fn find_bids(submitted: [Claim]) -> Map<Text, Set<Bid>> {
  var bids = Map<Text, Set<Bid>>()
  for each in submitted { bids.get_or_insert(each.path, Set()).add(bid_for(each)) }
  bids
}

fn group_owned_files(survey: Survey, holder: Team, bids: Map<Text, Set<Bid>>) -> List<Group> {
  entries = survey.teams.entries
  top = survey.teams.find(Home.owned(holder).spot("").path) else return []
  var groups: List<Group> = [Group { path: "", bids: [] }]
  var group_of = List<Size>()  // This is indexed from `top`.
  for at in top..entries[top].end {
    entry = entries[at]
    path = path_in_home(entry.path)
    var group: Size = if at == top { 0 } else { group_of[entry.parent - top] }
    if bids.get(path) is some(here) {
      groups.push(Group { path, bids: groups[group].bids + here.keys() })
      group = groups.size - 1
    }

    group_of.push(group)
    if entry.kind is not :folder { groups[group].files.push(at) }
  }

  groups.retain(group => not group.files.is_empty())
  groups
}
