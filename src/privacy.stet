// Checks that a team's folder guards what a split puts into it as well as the drive's folder does.
// It began with the same permissions, but either may have been changed since. The folders above the
// drive guard its files too, and those aren't mirrored at all. A holder's folders guard its files
// in the same way, with TEAMS/HOLDER above them.
import file_details
import io
import unix
import ./arrivals { Arrivals }
import ./audience { Audience }
import ./names
import ./permissions { ForeignAcls, Permissions, audience_by_mode, exempt_users, read_bit }
import ./shortcuts { Shortcut }
import ./site { Site }
import ./steps { Spot, Step, Transfer }

pub type Exposure =
  | open_part(original: Spot, part: Text)
  | open_way(gate: Text)  // This folder above the drive keeps out someone who can enter the teams'.
  | told_name(link: Spot)  // Its new text would have a name that a folder guards.

// Who can read the index. It belongs to this user, and has the read permissions of the drive's top.
pub type Readership { audience: Audience, foreign: ForeignAcls }

pub data Rights { may_list: Bool, may_enter: Bool }

pub fn find_exposures(site: Site, planned: [Step], arrivals: Arrivals) -> List<Exposure> {
  folders = find_receiving_folders(planned)
  var exposures = List<Exposure>()
  if folders.any(folder => folder.source is :old_drive) {
    for gate in find_bypassed_gates(site) { exposures.push(:open_way(gate)) }
  }

  for folder in folders {
    spot = Spot { side: :teams, path: folder.at }
    part =
      (Permissions.at(site, spot) else Permissions.at(site, arrivals.model_for(spot))) else continue
    if folder.path.is_empty()
        and folder.source is :owned(_)
        and bypasses_holder(site, folder, part) {
      exposures.push_unique(:open_part(folder.original().parent(), spot.parent().path))
    }

    if Permissions.at(site, folder.original()) is some(original)
        and not is_as_private(part, original) {
      exposures.push(:open_part(folder.original(), folder.at))
    }
  }

  exposures
}

pub fn find_told_names(site: Site, planned: [Shortcut]) -> List<Exposure> {
  var folders = Set<Text>()
  for shortcut in planned { folders.extend(shortcut.folders) }
  folders.retain(folder => guards_names(site, folder))
  telling = planned.filter(shortcut => shortcut.folders.any(folder => folders.has(folder)))
  Set.of(telling.map(shortcut => shortcut.link)).map(link => Exposure.told_name(link))
}

// Whether someone can enter the folder at an absolute path who can't list it. That's assumed if its
// ACLs can't be read, or it has a foreign one that isn't the drive's.
fn guards_names(site: Site, place: Str) -> Bool {
  folder = Permissions.at_absolute(site, place) catch e {
    if e.reason is not (:denied | :missing | :not_folder | :invalid) { fail e }
    return e.reason is :denied
  }

  not folder.entering.is_within(folder.listing, exempt_users())
    or (not folder.foreign.is_empty() and folder.foreign != Permissions.of(site.drive).foreign)
}

// Whether TEAMS/HOLDER is stricter than anything from TEAMS down to the top of the receiver's home.
// A TEAMS/RECEIVER that isn't there yet will let everyone in.
fn bypasses_holder(site: Site, home: Transfer, top: Permissions) -> Bool {
  gate = Permissions.at(site, home.original().parent()) else return false
  receiver = Spot { side: :teams, path: home.at }.parent()
  guards = [receiver.parent(), receiver].filter_map(spot => Permissions.at(site, spot))
  not is_kept_by(gate, guards, top)
}

// Returns the folders above the drive that are stricter than anything on the way to a team's files.
// That way ends with a mirror of the drive's top, which has to hide the names in it as well.
fn find_bypassed_gates(site: Site) -> List<Text> {
  gates = site.folders_above(:drive).filter(above => names.below(site.teams_root, above.0) is none)
  if gates.is_empty() { return [] }
  guards = site.folders_above(:teams).map(above => Permissions.on_the_way(above.1))
    + [Permissions.of(site.teams)]
  top = Permissions.of(site.drive)
  gates.filter_map(((name, path)) => {
    if is_kept_by(Permissions.on_the_way(path), guards, top) { none } else { name }
  })
}

// Whether one of the guards, or else the top, keeps out everyone that the gate does.
fn is_kept_by(gate: Permissions, guards: [Permissions], top: Permissions) -> Bool {
  guards.any(guard => lets_through(gate, guard.entering, guard.foreign))
    or (lets_through(gate, top.listing, top.foreign)
      and lets_through(gate, top.entering, top.foreign))
}

fn lets_through(gate: Permissions, audience: Audience, foreign: ForeignAcls) -> Bool {
  is_open_to_all = gate.entering.admits_everyone() and gate.foreign.is_empty()
  is_open_to_all or (audience.is_within(gate.entering, exempt_users()) and foreign == gate.foreign)
}

// Returns the folders that the steps put something into or below.
fn find_receiving_folders(planned: [Step]) -> List<Transfer> {
  var folders = Set<Transfer>()
  for step in planned {
    var transfer = step.transfer() else continue
    while not transfer.path.is_empty() {
      transfer = Transfer {
        ..transfer,
        path: names.parent(transfer.path),
        at: names.parent(transfer.at),
      }

      if folders.has(transfer) { break }
      folders.add(transfer)
    }
  }

  folders.keys()
}

pub fn Readership.new(site: Site) -> Readership {
  top = Permissions.of(site.drive)
  metadata = file_details.metadata_of(site.drive)

  // A mask without the right to read is empty on the index, where the ACL is then ignored.
  is_acl_heeded = ((metadata.mode >> 3) & read_bit) != 0
  audience = if is_acl_heeded { top.listing } else { audience_by_mode(metadata, read_bit) }
  Readership { audience: Audience { ..audience, owner: Process.user() }, foreign: top.foreign }
}

// Whether everyone who can read an earlier index is among them. Its NFSv4 ACL isn't compared, as
// the server fits that to a file's mode, so that not even a new index has the same as the drive.
pub fn Readership.covers(self, index: io.File) -> Bool {
  earlier = Permissions.of_file(index)
  nobody = Audience { owner: Process.user(), users: Map(), groups: Map(), others: false }
  is_comparable = earlier.foreign.samba == @foreign.samba
    or (@audience.admits_everyone() and @foreign.samba is none)
  earlier.listing.is_within(if is_comparable { @audience } else { nobody }, exempt_users())
}

// Returns what every one of the readers may do, or none if there's no folder there.
pub fn Readership.rights_at(self, site: Site, spot: Spot) -> Rights? {
  folder = try Permissions.at(site, spot)
  is_comparable = folder.foreign == @foreign or folder.foreign.is_empty()
  Rights {
    may_list: is_comparable and @audience.is_within(folder.listing, exempt_users()),
    may_enter: is_comparable and @audience.is_within(folder.entering, exempt_users()),
  }
}

fn is_as_private(part: Permissions, original: Permissions) -> Bool {
  exempt = exempt_users()
  part.listing.is_within(original.listing, exempt)
    and part.entering.is_within(original.entering, exempt)
    and part.foreign == original.foreign
}
