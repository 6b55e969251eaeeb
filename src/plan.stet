// Works out the steps of a split. It touches no disk.
import ./branches
import ./claims { Team }
import ./entitlement
import ./estate { Origin }
import ./groundwork { Groundwork }
import ./handover { Holding }
import ./links { View }
import ./names
import ./referrals { Reference, Referrals }
import ./shortcuts { Shortcut }
import ./steps { Home, Repointing, Spot, Step, has_no_moves }
import ./survey { Link, Survey }
import ./tree { Entry }

part proofs/plan

pub type Plan {
  pub readonly steps: List<Step> = [],
  pub taken: List<Text> = [],  // The paths in the teams' folder where something is in the way.
  pub copied: List<(Size, Team)> = [],  // The largest branches that are copied in full.
  pub shortcuts: List<Shortcut> = [],
  pub replaced_links: Set<Text> = Set(),  // The absolute paths of references that become folders.
  // References to moved branches, each with the drive's entry that it leaves out some of.
  pub partial_references: Map<Spot, Size> = Map(),
  ground: Groundwork = Groundwork(),
  moves: List<Step> = [],
  handovers: List<Step> = [],
  links_and_copies: List<Step> = [],
}
  claim has_no_moves(@links_and_copies)

// A folder of the survey's scope that's needed to hold something from `origin`, or else is bare,
// and wanted for itself.
data Need { folder: Size, origin: Origin, is_bare: Bool }

pub fn make(survey: Survey) -> Plan {
  claim moves_only_what_is_settled(result.steps, survey)
  claim moves_every_settled_file(result.steps, survey)
  claim hands_over_only_what_is_given_up(result.steps, survey)

  var plan = Plan {}
  plan.add_moves(survey)
  for holding in survey.holdings { plan.add_handovers(survey, holding) }
  copiers = survey.teams_asking(:to_copy)
  earlier = referrals.find_earlier(survey)
  referrers = survey.teams_asking(:to_refer).union(copiers).union(Set.of(earlier.keys()))
  for team in referrers { plan.add_references(survey, team, earlier.get(team) else []) }
  for team in copiers { plan.add_copies(survey, team) }
  plan.add_repointing(survey)
  plan.order_steps()
  plan.taken = plan.ground.taken
  plan.replaced_links = plan.ground.replaced_links
  plan.shortcuts = shortcuts.find(survey, plan.steps)
  plan
}

// A move takes along everything below its path, so all of that has to be its team's alone.
spec fn moves_only_what_is_settled(planned: [Step], survey: Survey) -> Bool {
  every step in planned {
    if step is :move(:old_drive, path, team) {
      every entry in survey.drive.entries {
        if names.covers(path, entry.path) { survey.entitles(team, entry) }
      }
    }
  }
}

spec fn moves_every_settled_file(planned: [Step], survey: Survey) -> Bool {
  every entry in survey.drive.entries {
    every owner: Team {
      if entry.kind is not :folder and survey.entitles(owner, entry) {
        any step in planned {
          step is :move(:old_drive, path, team) and team == owner and names.covers(path, entry.path)
        }
      }
    }
  }
}

// Nothing leaves a team's folder unless that team gives it up, and then only for the one that wins.
spec fn hands_over_only_what_is_given_up(planned: [Step], survey: Survey) -> Bool {
  every step in planned {
    if step is :move(source, path, team) and source is not :old_drive {
      is_agreed(source, path, team, survey)
    }
  }
}

spec fn is_agreed(source: Home, path: Str, team: Team, survey: Survey) -> Bool {
  opaque
  any holding in survey.holdings {
    source == :owned(holding.holder) and every entry in holding.tree.entries {
      if names.covers(path, entry.path) {
        entitlement.may_take_over(team, holding.holder, entry.path, survey.submitted)
      }
    }
  }
}

fn Plan.add_moves(edit self, survey: Survey) {
  claim moves_only_what_is_settled(@moves, survey) and moves_every_settled_file(@moves, survey)

  tops = choose_branches(survey)
  @moves = tops.map(top => {
    owner = survey.settled.owner(top) else panic("what moves has an owner")
    Step.move(:old_drive, survey.drive.entries[top].path, owner)
  })

  proof moves_are_right(@moves, tops, survey)
  @add_folder_changes(survey, Set.of(tops))
}

fn choose_branches(survey: Survey) -> List<Size> {
  claim are_settled_branches(result, survey)

  // The drive itself never moves, and a folder is merged into one that its owner already has.
  entries = survey.drive.entries
  fixed = List.filled_by(entries.size, at => {
    team = survey.settled.owner(at) else return true
    at == 0 or (entries[at].kind is :folder and survey.has(:owned(team), entries[at].path))
  })

  survey.settled.movable(survey.drive.ends(), fixed)
}

// Provides the folders that the branches at `tops` move into, and removes those that they empty.
fn Plan.add_folder_changes(edit self, survey: Survey, tops: Set<Size>) {
  entries = survey.drive.entries
  var at = 0
  while at < entries.size {
    entry = entries[at]
    owner = survey.settled.owner(at)
    if tops.has(at) {
      @ground.make_room(
        survey,
        :old_drive,
        entries[at..entry.end],
        owner else panic("what moves has an owner"),
      )
      at = entry.end
    } else {
      // A folder that only gets a holder's material mirrors the holder's.
      if owner is some(team) and not survey.has_held_part_in(entry.path, :owned(team)) {
        @ground.provide_folder(survey, :owned(team), :old_drive, entry.path)
      }

      if not survey.settled.has_part_in(at, :old_drive) {
        @ground.remove_emptied(Home.old_drive.spot(entry.path))
      }

      at += 1
    }
  }
}

// A folder is merged into one that its receiver has, or gets from the drive or an earlier holder.
fn Plan.add_handovers(edit self, survey: Survey, holding: Holding) {
  proved require any each in survey.holdings { identical(each, holding) }
  claim if are_handovers(old @handovers, survey) { are_handovers(@handovers, survey) }

  entries = holding.tree.entries
  tops = holding.movable(List.filled_by(entries.size, at => {
    home = Home.owned(holding.receivers[at] else return true)
    path = entries[at].path
    entries[at].kind is :folder
      and (survey.stays(holding, at)
        or survey.has(home, path)
        or @ground.provides(home.spot(path).path))
  }))

  moves = tops.map(top => Step.move(holding.source(), entries[top].path, holding.receiver(top)))
  prove every top in tops {
    holding.receivers[top] is some(team)
      and is_agreed(holding.source(), entries[top].path, team, survey)
  } by {
    branch_is_agreed(survey, holding, top)
  }

  @add_held_folder_changes(survey, holding, Set.of(tops))
  @handovers = followed_by(@handovers, followed_by(@ground.take_inner_folders(), moves))
}

// Provides the folders that the holder's material goes into, and removes those that it empties.
fn Plan.add_held_folder_changes(edit self, survey: Survey, holding: Holding, tops: Set<Size>) {
  source = holding.source()
  entries = holding.tree.entries
  var at = 0
  while at < entries.size {
    entry = entries[at]
    if tops.has(at) {
      @ground.make_room(survey, source, entries[at..entry.end], holding.receiver(at))
      at = entry.end
    } else {
      if holding.tree.is_material(at) and holding.receivers[at] is some(team) {
        @ground.provide_folder(survey, :owned(team), source, entry.path)
      }

      if not survey.stays(holding, at) { @ground.remove_emptied(source.spot(entry.path)) }
      at += 1
    }
  }
}

fn Plan.add_repointing(edit self, survey: Survey) {
  for _, link in survey.links {
    place = survey.absolute(link.spot)
    if @ground.replaced_links.has(place) { continue }
    home = links.destination(survey, place)
    text = @link_text(survey, link, home)
    if text != link.text {
      spot = link.spot_in(home)
      @links_and_copies.push(:repoint(Repointing {
        original: link.spot,
        spot,
        from: link.text,
        to: text,
      }))
    }
  }
}

fn Plan.link_text(self, survey: Survey, link: Link, home: Home) -> Text {
  View { survey, home, replaced_links: @ground.replaced_links }.text_for(link)
}

// A branch that ends up in one place gets one link. Any other gets a folder of links to its parts.
fn Plan.add_references(edit self, survey: Survey, team: Team, earlier: [Reference]) {
  home = Home.references(team)
  entries = survey.scope().entries
  var found = Referrals(survey, team, earlier)
  for top in found.partial { @partial_references[home.spot(entries[top].path)] = top }
  var destinations = take found.destinations
  wanted = destinations.map(destination => destination is not none)
  for at, entry in entries {
    if wanted[at] and entry.kind is :folder and (at == 0 or survey.has_folder(home, entry.path)) {
      destinations[at] = none
    }
  }

  tops = Set.of(branches.largest_uniform(survey.scope().ends(), destinations))
  var needs = List<Need>(), at = 0
  while at < entries.size {
    path = entries[at].path
    if tops.has(at) and destinations[at] is some(destination) {
      if not survey.has(home, path) {
        origins = survey.origins(at)
        origin = origins.first_where(each => survey.home(each) == destination) else origins[0]
        needs.push(Need { folder: entries[at].parent, origin, is_bare: false })
        text = links.reference_text(survey, team, path, destination)
        @links_and_copies.push(:refer(survey.source(origin), path, team, text))
      } else if not referrals.leads_to_drive(survey, team, path) {
        @ground.note_taken(home.spot(path))
      }
    } else if wanted[at] {
      needs.push(Need { folder: at, origin: survey.origins(at)[0], is_bare: true })
    }

    at = if tops.has(at) { entries[at].end } else { at + 1 }
  }

  @provide_folders(survey, home, needs)
}

// A copy that's already there is the team's to change, so it's never made again.
fn Plan.add_copies(edit self, survey: Survey, team: Team) {
  home = Home.copies(team)
  scope = survey.scope()
  var new_copies: List<Bool?> = List.filled(scope.entries.size, none)
  var needs = List<Need>()
  for at, entry in scope.entries {
    if at == 0 or not survey.is_copied(at, team) or survey.has(home, entry.path) { continue }
    new_copies[at] = true
    origin = survey.origins(at)[0]
    is_bare = entry.kind is :folder
    needs.push(Need { folder: if is_bare { at } else { entry.parent }, origin, is_bare })
    source = survey.source(origin)
    place = home.spot(entry.path).path
    if entry.kind is :file {
      @links_and_copies.push(:copy_file(source, entry.path, place))
    }

    if survey.links.get(source.spot(entry.path)) is some(link) {
      @links_and_copies.push(:copy_link(source, entry.path, place, @link_text(survey, link, home)))
    }
  }

  @provide_folders(survey, home, needs)
  for top in branches.largest_uniform(scope.ends(), new_copies) { @copied.push((top, team)) }
}

// Each folder mirrors the first place that it gets anything from. The needs are in the scope's
// order.
fn Plan.provide_folders(edit self, survey: Survey, home: Home, needs: [Need]) {
  entries = survey.scope().entries
  var innermost = List<Need>()
  for need in needs {
    is_filled = innermost.last() is some(outer)
      and outer.is_bare
      and outer.folder <= need.folder < entries[outer.folder].end
    if is_filled { _ = innermost.pop() }
    innermost.push(need)
  }

  innermost.sort_by_int(need => need.origin.holding else -1)
  for need in innermost {
    @ground.provide_folder(survey, home, survey.source(need.origin), entries[need.folder].path)
  }
}

// New folders are durable before anything goes into them, or a power cut could leave a file in one
// that has no place yet. Folders are removed, or made read-only, last and from the inside out.
fn Plan.order_steps(edit self) {
  claim every step in @moves { @steps.has(step) }
  claim every step in @steps {
    if step is :move(..) { @moves.has(step) or @handovers.has(step) }
  }

  filling = followed_by(@moves, @handovers) + @links_and_copies
  @steps = followed_by(followed_by(@ground.folders, filling), @ground.tidying.reversed())
}

fn followed_by(take earlier: List<Step>, take later: List<Step>) -> List<Step> {
  claim every step: Step {
    step is :sync or result.has(step) == ((old earlier).has(step) or (old later).has(step))
  }

  if not earlier.is_empty() and not later.is_empty() { earlier.push(:sync) }
  earlier.append(later)
  earlier
}
