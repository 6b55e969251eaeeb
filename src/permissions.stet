// Reads who can list and enter a folder, from its mode and its ACLs.
import file_details
import io
import system
import unix
import ./audience { Audience }
import ./routes
import ./site { Site }
import ./steps { Spot }

// For a file, `listing` is those who can read it.
pub data Permissions { listing: Audience, entering: Audience, foreign: ForeignAcls }

// These aren't interpreted, so they can only be found the same or different.
pub data ForeignAcls { nfs4: List<u8>?, samba: List<u8>? }

pub fn ForeignAcls.is_empty(self) -> Bool { @nfs4 is none and @samba is none }

// The extended attributes that hold the ACLs.
pub const access_acl = "system.posix_acl_access"
pub const default_acl = "system.posix_acl_default"
pub const nfs4_acl = "system.nfs4_acl"
pub const samba_acl = "security.NTACL"

pub const read_bit = 4
const execute_bit = 1

// A POSIX ACL is a header, and then a tag, rights and an ID for each entry.
const acl_header_size = 4
const acl_entry_size = 8
const named_user_tag = 2
const owning_group_tag = 4
const named_group_tag = 8

// Root can read anything, and this user has already listed the original.
pub fn exempt_users() -> List<Int> { [0, Process.user()] }

// Returns none if there's no folder there.
pub fn Permissions.at(site: Site, spot: Spot) -> Permissions? {
  if spot.path.is_empty() { return Permissions.of(site.folder(spot.side)) }
  folder = site.subfolder(spot) catch io.Error { reason: :missing | :not_folder | :link, .. } {
    return none
  }

  Permissions.of(folder)
}

pub fn Permissions.at_absolute(site: Site, place: Str) -> Permissions {
  spot = site.spot_at(place) else return Permissions.of(routes.open_folder(place))
  Permissions.at(site, spot) else fail site.folder(spot.side).error(spot.path, :missing)
}

// A user may pass through a folder that they can't open, and then only its mode can be read.
pub fn Permissions.on_the_way(path: Path) -> Permissions {
  folder = io.Folder.open_to_read(path) catch io.Error { reason: :denied, .. } {
    metadata = file_details.metadata(path, true) else fail io.error(path, :missing)
    return Permissions {
      listing: audience_by_mode(metadata, read_bit),
      entering: audience_by_mode(metadata, execute_bit),
      foreign: ForeignAcls { nfs4: none, samba: none },
    }
  }

  Permissions.of(folder)
}

pub fn Permissions.of(folder: io.Folder) -> Permissions {
  metadata = file_details.metadata_of(folder)
  read_permissions(folder.handle, metadata) catch reason { fail folder.error("", reason) }
}

pub fn Permissions.of_file(file: io.File) -> Permissions {
  metadata = file_details.metadata_of(file)
  read_permissions(file.handle, metadata) catch reason { fail file.error(reason) }
}

fn read_permissions(opened: system.OpenFile, metadata: unix.Metadata) -> Permissions {
  Permissions {
    listing: audience_of(opened, metadata, read_bit),
    entering: audience_of(opened, metadata, execute_bit),
    foreign: ForeignAcls { nfs4: attribute(opened, nfs4_acl), samba: attribute(opened, samba_acl) },
  }
}

pub fn audience_by_mode(metadata: unix.Metadata, right: Int) -> Audience {
  Audience {
    owner: metadata.user,
    users: Map(),
    groups: Map.of_pairs([(metadata.group, ((metadata.mode >> 3) & right) != 0)]),
    others: (metadata.mode & right) != 0,
  }
}

fn audience_of(opened: system.OpenFile, metadata: unix.Metadata, right: Int) -> Audience {
  group_bits = (metadata.mode >> 3) & 7
  var found = audience_by_mode(metadata, right)

  // With an ACL, the group's bits are its mask. Linux ignores an ACL whose mask is empty.
  if group_bits == 0 { return found }
  acl = attribute(opened, access_acl) else return found
  for at in acl_header_size..acl.size by acl_entry_size {
    (some(tag), some(rights), some(id)) =
      (acl.le16(at), acl.le16(at + 2), acl.le32(at + 4)) else fail system.FsError.invalid

    is_granted = (Int(rights) & group_bits & right) != 0
    if tag == named_user_tag { found.users[id] = is_granted }
    if tag == owning_group_tag { found.groups[metadata.group] = is_granted }
    if tag == named_group_tag {
      found.groups[id] = is_granted or found.groups.get(id) == true
    }
  }

  found
}

fn attribute(opened: system.OpenFile, name: Str) -> List<u8>? {
  match FileInfo.get_attribute(opened, name) {
    :ok(value) => value
    :failed(:missing | :unsupported) => none
    :failed(reason) => fail reason
  }
}
