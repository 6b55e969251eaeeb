// Checks that a team's folder guards what a split puts into it as well as the drive's folder does.
// It began with the same permissions, but either may have been changed since. The folders above the
// drive guard its files too, and those aren't mirrored at all. A holder's folders guard its files
// in the same way, with TEAMS/HOLDER above them.
import ./arrivals { Arrivals }
import ./audience { Audience }
import ./names
import ./permissions { ForeignAcls, Permissions, exempt_users }
import ./site { Site }
import ./steps { Spot, Step, Transfer }

pub type Exposure =
  | open_part(original: Spot, part: Text)
  | open_way(gate: Text)  // This folder above the drive keeps out someone who can enter the teams'.
  | told_name(link: Spot)  // Its new text would have a name that a folder guards.

pub fn find_exposures(site: Site, planned: [Step], arrivals: Arrivals) -> List<Exposure> {
  folders = find_receiving_folders(planned)
  var exposures = List<Exposure>()
  if folders.any(folder => folder.source is :old_drive) {
    for gate in find_bypassed_gates(site) { exposures.push(:open_way(gate)) }
  }

  for folder in folders {
    spot = Spot.in_teams(folder.at)
    part =
      (Permissions.at(site, spot) else Permissions.at(site, arrivals.model_for(spot))) else continue
    if folder.path.is_empty()
        and folder.source is :owned(_)
        and bypasses_holder(site, folder, part) {
      exposures.push_unique(:open_part(folder.original().parent(), spot.parent().path))
    }

    if Permissions.at(site, folder.original()) is some(original)
        and not is_as_private(part, original) {
      exposures.push(:open_part(folder.original(), folder.at))
    }
  }

  exposures
}

// Whether TEAMS/HOLDER is stricter than anything from TEAMS down to the top of the receiver's home.
// A TEAMS/RECEIVER that isn't there yet will let everyone in.
fn bypasses_holder(site: Site, home: Transfer, top: Permissions) -> Bool {
  gate = Permissions.at(site, home.original().parent()) else return false
  receiver = Spot.in_teams(home.at).parent()
  guards = [receiver.parent(), receiver].filter_map(spot => Permissions.at(site, spot))
  not is_kept_by(gate, guards, top)
}

// Returns the folders above the drive that are stricter than anything on the way to a team's files.
// That way ends with a mirror of the drive's top, which has to hide the names in it as well.
fn find_bypassed_gates(site: Site) -> List<Text> {
  gates = site.folders_above(:drive).filter(above => names.below(site.teams_root, above.0) is none)
  if gates.is_empty() { return [] }
  guards = site.folders_above(:teams).map(above => Permissions.on_the_way(above.1))
    + [Permissions.of(site.teams)]
  top = Permissions.of(site.drive)
  gates.filter_map(((name, path)) => {
    if is_kept_by(Permissions.on_the_way(path), guards, top) { none } else { name }
  })
}

// Whether one of the guards, or else the top, keeps out everyone that the gate does.
fn is_kept_by(gate: Permissions, guards: [Permissions], top: Permissions) -> Bool {
  guards.any(guard => lets_through(gate, guard.entering, guard.foreign))
    or (lets_through(gate, top.listing, top.foreign)
      and lets_through(gate, top.entering, top.foreign))
}

fn lets_through(gate: Permissions, audience: Audience, foreign: ForeignAcls) -> Bool {
  is_open_to_all = gate.entering.admits_everyone() and gate.foreign.is_empty()
  is_open_to_all or (audience.is_within(gate.entering, exempt_users()) and foreign == gate.foreign)
}

// Returns the folders that the steps put something into or below.
fn find_receiving_folders(planned: [Step]) -> List<Transfer> {
  var folders = Set<Transfer>()
  for step in planned {
    var transfer = step.transfer() else continue
    while not transfer.path.is_empty() {
      transfer = Transfer {
        ..transfer,
        path: names.parent(transfer.path),
        at: names.parent(transfer.at),
      }

      if folders.has(transfer) { break }
      folders.add(transfer)
    }
  }

  folders.keys()
}

fn is_as_private(part: Permissions, original: Permissions) -> Bool {
  exempt = exempt_users()
  part.listing.is_within(original.listing, exempt)
    and part.entering.is_within(original.entering, exempt)
    and part.foreign == original.foreign
}
