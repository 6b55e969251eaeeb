// Works out the steps of a split. It touches no disk.
import ./claims { Team }
import ./entitlement
import ./groundwork { Groundwork }
import ./handover { Holding }
import ./links { View }
import ./names
import ./shares { Shares }
import ./shortcuts { Shortcut }
import ./steps { Home, Repointing, Spot, Step, has_no_moves }
import ./survey { Survey }

part proofs/plan

pub type Plan {
  pub readonly steps: List<Step>,
  pub readonly shortcuts: List<Shortcut>,
  pub readonly taken: List<Text>,  // The paths in the teams' folder where something is in the way.
  pub readonly copied: List<(Size, Team)>,  // The largest branches that are copied in full.
  pub readonly replaced_links: Set<Text>,  // The absolute paths of references that become folders.
  // References to moved branches, each with the drive's entry that it leaves out some of.
  pub readonly partial_references: Map<Spot, Size>,
}

pub fn make(survey: Survey) -> Plan {
  claim moves_only_what_is_settled(result.steps, survey)
  claim moves_every_settled_file(result.steps, survey)
  claim hands_over_only_what_is_given_up(result.steps, survey)

  // A new folder mirrors the first source that needs it, so the order of these matters.
  var ground = Groundwork()
  moves = plan_moves(survey, edit ground)
  handovers = plan_handovers(survey, edit ground)
  given = Shares(survey, edit ground)

  links_and_copies = given.steps + plan_repointing(survey, ground.replaced_links)
  ordered = put_in_order(ground, followed_by(moves, handovers), links_and_copies)
  Plan {
    shortcuts: shortcuts.find(survey, ordered),
    steps: ordered,
    taken: ground.taken,
    copied: given.copied,
    replaced_links: ground.replaced_links,
    partial_references: given.partial_references,
  }
}

// A move takes along everything below its path, so all of that has to be its team's alone.
spec fn moves_only_what_is_settled(planned: [Step], survey: Survey) -> Bool {
  every step in planned {
    if step is :move(:old_drive, path, team) {
      every entry in survey.drive.entries {
        if names.covers(path, entry.path) { survey.entitles(team, entry) }
      }
    }
  }
}

spec fn moves_every_settled_file(planned: [Step], survey: Survey) -> Bool {
  every entry in survey.drive.entries {
    every owner: Team {
      if entry.kind is not :folder and survey.entitles(owner, entry) {
        any step in planned {
          step is :move(:old_drive, path, team) and team == owner and names.covers(path, entry.path)
        }
      }
    }
  }
}

// Nothing leaves a team's folder unless that team gives it up, and then only for the one that wins.
spec fn hands_over_only_what_is_given_up(planned: [Step], survey: Survey) -> Bool {
  every step in planned {
    if step is :move(source, path, team) and source is not :old_drive {
      is_agreed(source, path, team, survey)
    }
  }
}

spec fn is_agreed(source: Home, path: Str, team: Team, survey: Survey) -> Bool {
  opaque
  any holding in survey.holdings {
    source == :owned(holding.holder) and every entry in holding.tree.entries {
      if names.covers(path, entry.path) {
        entitlement.may_take_over(team, holding.holder, entry.path, survey.submitted)
      }
    }
  }
}

fn plan_moves(survey: Survey, edit ground: Groundwork) -> List<Step> {
  claim moves_only_what_is_settled(result, survey) and moves_every_settled_file(result, survey)

  tops = choose_branches(survey)
  moves = tops.map(top => {
    owner = survey.settled.owner(top) else panic("what moves has an owner")
    Step.move(:old_drive, survey.drive.entries[top].path, owner)
  })

  proof moves_are_right(moves, tops, survey)
  plan_folders(survey, edit ground, Set.of(tops))
  moves
}

fn choose_branches(survey: Survey) -> List<Size> {
  claim are_settled_branches(result, survey)

  // The drive itself never moves, and a folder is merged into one that its owner already has.
  entries = survey.drive.entries
  fixed = List.filled_by(entries.size, at => {
    team = survey.settled.owner(at) else return true
    at == 0 or (entries[at].kind is :folder and survey.has(:owned(team), entries[at].path))
  })

  survey.settled.movable(survey.drive.ends(), fixed)
}

// Provides the folders that the branches at `tops` move into, and removes those that they empty.
fn plan_folders(survey: Survey, edit ground: Groundwork, tops: Set<Size>) {
  entries = survey.drive.entries
  var at = 0
  while at < entries.size {
    entry = entries[at]
    owner = survey.settled.owner(at)
    if tops.has(at) {
      team = owner else panic("what moves has an owner")
      ground.make_room(survey, :old_drive, entries[at..entry.end], team)
      at = entry.end
    } else {
      // A folder that only gets a holder's material mirrors the holder's.
      if owner is some(team) and not survey.has_held_part_in(entry.path, :owned(team)) {
        ground.provide_folder(survey, :owned(team), :old_drive, entry.path)
      }

      if not survey.settled.has_part_in(at, :old_drive) {
        ground.remove_emptied(Home.old_drive.spot(entry.path))
      }

      at += 1
    }
  }
}

fn plan_handovers(survey: Survey, edit ground: Groundwork) -> List<Step> {
  claim are_handovers(result, survey)

  var handovers = List<Step>()
  for holding in survey.holdings {
    handovers = followed_by(handovers, plan_handovers_from(survey, edit ground, holding))
  }

  handovers
}

// A folder is merged into one that its receiver has, or gets from the drive or an earlier holder.
fn plan_handovers_from(survey: Survey, edit ground: Groundwork, holding: Holding) -> List<Step> {
  proved require any each in survey.holdings { identical(each, holding) }
  claim are_handovers(result, survey)

  entries = holding.tree.entries
  tops = holding.movable(List.filled_by(entries.size, at => {
    home = Home.owned(holding.receivers[at] else return true)
    path = entries[at].path
    entries[at].kind is :folder
      and (survey.stays(holding, at)
        or survey.has(home, path)
        or ground.provides(home.spot(path).path))
  }))

  moves = tops.map(top => Step.move(holding.source(), entries[top].path, holding.receiver(top)))
  prove every top in tops {
    holding.receivers[top] is some(team)
      and is_agreed(holding.source(), entries[top].path, team, survey)
  } by {
    branch_is_agreed(survey, holding, top)
  }

  plan_held_folders(survey, edit ground, holding, Set.of(tops))
  followed_by(ground.take_inner_folders(), moves)
}

// Provides the folders that the holder's material goes into, and removes those that it empties.
fn plan_held_folders(survey: Survey, edit ground: Groundwork, holding: Holding, tops: Set<Size>) {
  source = holding.source()
  entries = holding.tree.entries
  var at = 0
  while at < entries.size {
    entry = entries[at]
    if tops.has(at) {
      ground.make_room(survey, source, entries[at..entry.end], holding.receiver(at))
      at = entry.end
    } else {
      if holding.tree.is_material(at) and holding.receivers[at] is some(team) {
        ground.provide_folder(survey, :owned(team), source, entry.path)
      }

      if not survey.stays(holding, at) { ground.remove_emptied(source.spot(entry.path)) }
      at += 1
    }
  }
}

fn plan_repointing(survey: Survey, replaced_links: Set<Text>) -> List<Step> {
  claim has_no_moves(result)

  var repointing = List<Step>()
  for original, link in survey.links {
    place = survey.absolute(original)
    if replaced_links.has(place) { continue }
    home = links.destination(survey, place)
    to = View { survey, home, replaced_links }.text_for(link)
    if to == link.text { continue }
    repointing.push(:repoint(Repointing {
      original,
      spot: link.spot_in(home),
      from: link.text,
      to,
    }))
  }

  repointing
}

// New folders are durable before anything goes into them, or a power cut could leave a file in one
// that has no place yet. Folders are removed, or made read-only, last and from the inside out.
fn put_in_order(
  ground: Groundwork,
  take moves: List<Step>,
  take links_and_copies: List<Step>,
) -> List<Step> {
  proved require has_no_moves(links_and_copies)
  claim every step: Step {
    if step is :move(..) { result.has(step) == (old moves).has(step) }
  }

  followed_by(followed_by(ground.folders, moves + links_and_copies), ground.tidying.reversed())
}

fn followed_by(take earlier: List<Step>, take later: List<Step>) -> List<Step> {
  claim every step: Step {
    step is :sync or result.has(step) == ((old earlier).has(step) or (old later).has(step))
  }

  if not earlier.is_empty() and not later.is_empty() { earlier.push(:sync) }
  earlier.append(later)
  earlier
}
