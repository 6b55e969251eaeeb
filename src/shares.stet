// Plans the references and the copies that teams get.
import ./branches
import ./claims { Team }
import ./estate { Origin }
import ./groundwork { Groundwork }
import ./links { View }
import ./referrals { Reference, Referrals }
import ./steps { Home, Spot, Step, has_no_moves }
import ./survey { Survey }

pub type Shares {
  pub readonly steps: List<Step> = [],
  pub readonly copied: List<(Size, Team)> = [],
  pub readonly partial_references: Map<Spot, Size> = Map(),
}
  claim has_no_moves(@steps)

// A folder of the survey's scope that's needed to hold something from `origin`, or else is bare,
// and wanted for itself.
data Need { folder: Size, origin: Origin, is_bare: Bool }

// References come first, as a copied link can't go through one that makes way for a folder.
pub fn Shares.new(survey: Survey, edit ground: Groundwork) -> Shares {
  copiers = survey.teams_asking(:to_copy)
  earlier = referrals.find_earlier(survey)
  referrers = survey.teams_asking(:to_refer).union(copiers).union(Set.of(earlier.keys()))

  var shares = Shares {}
  for team in referrers {
    shares.add_references(survey, edit ground, team, earlier.get(team) else [])
  }

  for team in copiers { shares.add_copies(survey, edit ground, team) }
  shares
}

// A branch that ends up in one place gets one link. Any other gets a folder of links to its parts.
fn Shares.add_references(
  edit self,
  survey: Survey,
  edit ground: Groundwork,
  team: Team,
  earlier: [Reference],
) {
  home = Home.references(team)
  entries = survey.scope().entries
  var found = Referrals(survey, team, earlier)
  for top in found.partial { @partial_references[home.spot(entries[top].path)] = top }
  var destinations = take found.destinations
  wanted = destinations.map(destination => destination is not none)
  for at, entry in entries {
    if wanted[at] and entry.kind is :folder and (at == 0 or survey.has_folder(home, entry.path)) {
      destinations[at] = none
    }
  }

  tops = Set.of(branches.largest_uniform(survey.scope().ends(), destinations))
  var needs = List<Need>(), at = 0
  while at < entries.size {
    path = entries[at].path
    if tops.has(at) and destinations[at] is some(destination) {
      if not survey.has(home, path) {
        origins = survey.origins(at)
        origin = origins.first_where(each => survey.home(each) == destination) else origins[0]
        needs.push(Need { folder: entries[at].parent, origin, is_bare: false })
        text = links.reference_text(survey, team, path, destination)
        @steps.push(:refer(survey.source(origin), path, team, text))
      } else if not referrals.leads_to_drive(survey, team, path) {
        ground.note_taken(home.spot(path))
      }
    } else if wanted[at] {
      needs.push(Need { folder: at, origin: survey.origins(at)[0], is_bare: true })
    }

    at = if tops.has(at) { entries[at].end } else { at + 1 }
  }

  provide_folders(survey, edit ground, home, needs)
}

// A copy that's already there is the team's to change, so it's never made again.
fn Shares.add_copies(edit self, survey: Survey, edit ground: Groundwork, team: Team) {
  home = Home.copies(team)
  scope = survey.scope()
  var new_copies: List<Bool?> = List.filled(scope.entries.size, none)
  var needs = List<Need>()
  for at, entry in scope.entries {
    if at == 0 or not survey.is_copied(at, team) or survey.has(home, entry.path) { continue }
    new_copies[at] = true
    origin = survey.origins(at)[0]
    is_bare = entry.kind is :folder
    needs.push(Need { folder: if is_bare { at } else { entry.parent }, origin, is_bare })
    source = survey.source(origin)
    place = home.spot(entry.path).path
    if entry.kind is :file { @steps.push(:copy_file(source, entry.path, place)) }

    if survey.links.get(source.spot(entry.path)) is some(link) {
      text = View { survey, home, replaced_links: ground.replaced_links }.text_for(link)
      @steps.push(:copy_link(source, entry.path, place, text))
    }
  }

  provide_folders(survey, edit ground, home, needs)
  for top in branches.largest_uniform(scope.ends(), new_copies) { @copied.push((top, team)) }
}

// Each folder mirrors the first place that it gets anything from. The needs are in the scope's
// order.
fn provide_folders(survey: Survey, edit ground: Groundwork, home: Home, needs: [Need]) {
  entries = survey.scope().entries
  var innermost = List<Need>()
  for need in needs {
    is_filled = innermost.last() is some(outer)
      and outer.is_bare
      and outer.folder <= need.folder < entries[outer.folder].end
    if is_filled { _ = innermost.pop() }
    innermost.push(need)
  }

  innermost.sort_by_int(need => need.origin.holding else -1)
  for need in innermost {
    ground.provide_folder(survey, home, survey.source(need.origin), entries[need.folder].path)
  }
}
