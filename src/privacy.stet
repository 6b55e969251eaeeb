// Checks that a team's folder guards what a split puts into it as well as the drive's folder does.
// It began with the same permissions, but either may have been changed since. The folders above the
// drive guard its files too, and those aren't mirrored at all. A holder's folders guard its files
// in the same way, with TEAMS/HOLDER above them.
import file_details
import io
import system
import unix
import ./arrivals { Arrivals }
import ./audience { Audience }
import ./names
import ./routes
import ./shortcuts { Shortcut }
import ./site { Site }
import ./steps { Spot, Step, Transfer }

pub type Exposure =
  | open_part(original: Spot, part: Text)
  | open_way(gate: Text)  // This folder above the drive keeps out someone who can enter the teams'.
  | told_name(link: Spot)  // Its new text would have a name that a folder guards.

data Permissions { listing: Audience, entering: Audience, foreign: List<List<u8>?> }

// Who can read the index. It belongs to this user, and has the read permissions of the drive's top.
pub type Readership { audience: Audience, foreign: List<List<u8>?> }

pub data Rights { may_list: Bool, may_enter: Bool }

const read_bit = 4
const execute_bit = 1

// These aren't interpreted, so they have to be the same on both folders.
pub const foreign_acls: List<Text> = ["system.nfs4_acl", "security.NTACL"]
const samba_acl = 1  // This is its position among those.

// A POSIX ACL is a header, and then a tag, rights and an ID for each entry.
const acl_header_size = 4
const acl_entry_size = 8
const named_user_tag = 2
const owning_group_tag = 4
const named_group_tag = 8

pub fn find_exposures(site: Site, planned: [Step], arrivals: Arrivals) -> List<Exposure> {
  folders = find_receiving_folders(planned)
  var exposures = List<Exposure>()
  if folders.any(folder => folder.source is :old_drive) {
    for gate in find_bypassed_gates(site) { exposures.push(:open_way(gate)) }
  }

  for folder in folders {
    spot = Spot { side: :teams, path: folder.at }
    part =
      (permissions_at(site, spot) else permissions_at(site, arrivals.model_for(spot))) else continue
    if folder.path.is_empty()
        and folder.source is :owned(_)
        and bypasses_holder(site, folder, part) {
      exposures.push_unique(:open_part(folder.original().parent(), spot.parent().path))
    }

    if permissions_at(site, folder.original()) is some(original) and not part.is_within(original) {
      exposures.push(:open_part(folder.original(), folder.at))
    }
  }

  exposures
}

pub fn find_told_names(site: Site, planned: [Shortcut]) -> List<Exposure> {
  var folders = Set<Text>()
  for shortcut in planned { folders.extend(shortcut.folders) }
  folders.retain(folder => guards_names(site, folder))
  telling = planned.filter(shortcut => shortcut.folders.any(folder => folders.has(folder)))
  Set.of(telling.map(shortcut => shortcut.link)).map(link => Exposure.told_name(link))
}

// Whether someone can enter the folder at an absolute path who can't list it. That's assumed if its
// ACLs can't be read, or it has a foreign one that isn't the drive's.
fn guards_names(site: Site, place: Str) -> Bool {
  folder = permissions_anywhere(site, place) catch e {
    if e.reason is not (:denied | :missing | :not_folder | :invalid) { fail e }
    return e.reason is :denied
  }

  not folder.entering.is_within(folder.listing, exempt_users())
    or (folder.has_foreign_acl() and folder.foreign != permissions_of(site.drive).foreign)
}

fn Permissions.has_foreign_acl(self) -> Bool { @foreign.any(acl => acl is not none) }

// Whether TEAMS/HOLDER is stricter than anything from TEAMS down to the top of the receiver's home.
// A TEAMS/RECEIVER that isn't there yet will let everyone in.
fn bypasses_holder(site: Site, home: Transfer, top: Permissions) -> Bool {
  gate = permissions_at(site, home.original().parent()) else return false
  receiver = Spot { side: :teams, path: home.at }.parent()
  guards = [receiver.parent(), receiver].filter_map(spot => permissions_at(site, spot))
  not gate.is_kept_by(guards, top)
}

// Returns the folders above the drive that are stricter than anything on the way to a team's files.
// That way ends with a mirror of the drive's top, which has to hide the names in it as well.
fn find_bypassed_gates(site: Site) -> List<Text> {
  gates = site.folders_above(:drive).filter(above => names.below(site.teams_root, above.0) is none)
  if gates.is_empty() { return [] }
  guards = site.folders_above(:teams).map(above => permissions_above(above.1))
    + [permissions_of(site.teams)]
  top = permissions_of(site.drive)
  gates.filter_map(((name, path)) => {
    if permissions_above(path).is_kept_by(guards, top) { none } else { name }
  })
}

fn Permissions.is_kept_by(self, guards: [Permissions], top: Permissions) -> Bool {
  guards.any(guard => @lets_through(guard.entering, guard.foreign))
    or (@lets_through(top.listing, top.foreign) and @lets_through(top.entering, top.foreign))
}

fn Permissions.lets_through(self, audience: Audience, foreign: [List<u8>?]) -> Bool {
  is_open_to_all = @entering.admits_everyone() and not @has_foreign_acl()
  is_open_to_all or (audience.is_within(@entering, exempt_users()) and foreign == @foreign)
}

// Returns the folders that the steps put something into or below.
fn find_receiving_folders(planned: [Step]) -> List<Transfer> {
  var folders = Set<Transfer>()
  for step in planned {
    var transfer = step.transfer() else continue
    while not transfer.path.is_empty() {
      transfer = Transfer {
        ..transfer,
        path: names.parent(transfer.path),
        at: names.parent(transfer.at),
      }

      if folders.has(transfer) { break }
      folders.add(transfer)
    }
  }

  folders.keys()
}

pub fn Readership.new(site: Site) -> Readership {
  top = permissions_of(site.drive)
  metadata = file_details.metadata_of(site.drive)

  // A mask without the right to read is empty on the index, where the ACL is then ignored.
  is_acl_heeded = ((metadata.mode >> 3) & read_bit) != 0
  audience = if is_acl_heeded { top.listing } else { audience_by_mode(metadata, read_bit) }
  Readership { audience: Audience { ..audience, owner: Process.user() }, foreign: top.foreign }
}

// Whether everyone who can read an earlier index is among them. Its NFSv4 ACL isn't compared, as
// the server fits that to a file's mode, so that not even a new index has the same as the drive.
pub fn Readership.covers(self, index: io.File) -> Bool {
  metadata = file_details.metadata_of(index)
  earlier = read_permissions(index.handle, metadata) catch reason { fail index.error(reason) }
  nobody = Audience { owner: Process.user(), users: Map(), groups: Map(), others: false }
  is_comparable = earlier.foreign[samba_acl] == @foreign[samba_acl]
    or (@audience.admits_everyone() and @foreign[samba_acl] is none)
  earlier.listing.is_within(if is_comparable { @audience } else { nobody }, exempt_users())
}

// Returns what every one of the readers may do, or none if there's no folder there.
pub fn Readership.rights_at(self, site: Site, spot: Spot) -> Rights? {
  folder = try permissions_at(site, spot)
  is_comparable = folder.foreign == @foreign or not folder.has_foreign_acl()
  Rights {
    may_list: is_comparable and @audience.is_within(folder.listing, exempt_users()),
    may_enter: is_comparable and @audience.is_within(folder.entering, exempt_users()),
  }
}

// Root can read anything, and this user has already listed the original.
fn exempt_users() -> List<Int> { [0, Process.user()] }

fn Permissions.is_within(self, wider: Permissions) -> Bool {
  exempt = exempt_users()
  @listing.is_within(wider.listing, exempt)
    and @entering.is_within(wider.entering, exempt)
    and @foreign == wider.foreign
}

// Returns none if there's no folder there.
fn permissions_at(site: Site, spot: Spot) -> Permissions? {
  if spot.path.is_empty() { return permissions_of(site.folder(spot.side)) }
  folder = site.subfolder(spot) catch io.Error { reason: :missing | :not_folder | :link, .. } {
    return none
  }

  permissions_of(folder)
}

fn permissions_anywhere(site: Site, place: Str) -> Permissions {
  spot = site.spot_at(place) else return permissions_of(routes.open_folder(place))
  permissions_at(site, spot) else fail site.folder(spot.side).error(spot.path, :missing)
}

// A user may pass through a folder that they can't open, and then only its mode can be read.
fn permissions_above(path: Path) -> Permissions {
  folder = io.Folder.open_to_read(path) catch io.Error { reason: :denied, .. } {
    metadata = file_details.metadata(path, true) else fail io.error(path, :missing)
    return Permissions {
      listing: audience_by_mode(metadata, read_bit),
      entering: audience_by_mode(metadata, execute_bit),
      foreign: foreign_acls.map(_ => none),
    }
  }

  permissions_of(folder)
}

fn permissions_of(folder: io.Folder) -> Permissions {
  metadata = file_details.metadata_of(folder)
  read_permissions(folder.handle, metadata) catch reason { fail folder.error("", reason) }
}

fn read_permissions(opened: system.OpenFile, metadata: unix.Metadata) -> Permissions {
  Permissions {
    listing: audience_of(opened, metadata, read_bit),
    entering: audience_of(opened, metadata, execute_bit),
    foreign: foreign_acls.map(name => attribute(opened, name)),
  }
}

fn audience_by_mode(metadata: unix.Metadata, right: Int) -> Audience {
  Audience {
    owner: metadata.user,
    users: Map(),
    groups: Map.of_pairs([(metadata.group, ((metadata.mode >> 3) & right) != 0)]),
    others: (metadata.mode & right) != 0,
  }
}

fn audience_of(opened: system.OpenFile, metadata: unix.Metadata, right: Int) -> Audience {
  group_bits = (metadata.mode >> 3) & 7
  var found = audience_by_mode(metadata, right)

  // With an ACL, the group's bits are its mask. Linux ignores an ACL whose mask is empty.
  if group_bits == 0 { return found }
  acl = attribute(opened, "system.posix_acl_access") else return found
  for at in acl_header_size..acl.size by acl_entry_size {
    (some(tag), some(rights), some(id)) =
      (acl.le16(at), acl.le16(at + 2), acl.le32(at + 4)) else fail system.FsError.invalid

    is_granted = (Int(rights) & group_bits & right) != 0
    if tag == named_user_tag { found.users[id] = is_granted }
    if tag == owning_group_tag { found.groups[metadata.group] = is_granted }
    if tag == named_group_tag {
      found.groups[id] = is_granted or found.groups.get(id) == true
    }
  }

  found
}

fn attribute(opened: system.OpenFile, name: Str) -> List<u8>? {
  match FileInfo.get_attribute(opened, name) {
    :ok(value) => value
    :failed(:missing | :unsupported) => none
    :failed(reason) => fail reason
  }
}
