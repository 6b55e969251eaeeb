// Checks that a team's folder guards what a split puts into it as well as the drive's folder does.
// It began with the same permissions, but either may have been changed since.
import file_details
import io
import unix
import ./audience { Audience }
import ./names
import ./site { Site }
import ./steps { Step, Transfer }

data Permissions { listing: Audience, entering: Audience, foreign: List<List<u8>?> }

const read_bit = 4
const execute_bit = 1

// These aren't interpreted, so they have to be the same on both folders.
const foreign_acls: List<Text> = ["system.nfs4_acl", "security.NTACL"]

// A POSIX ACL is a header, and then a tag, rights and an ID for each entry.
const acl_header_size = 4
const acl_entry_size = 8
const named_user_tag = 2
const owning_group_tag = 4
const named_group_tag = 8

// Returns the folders that the steps put something into or below, and that let in someone whom the
// drive's folder keeps out. One that doesn't exist yet will be made with the right permissions.
pub fn find_exposures(site: Site, planned: [Step]) -> List<Transfer> {
  var folders = Set<Transfer>()
  for step in planned {
    var transfer = step.transfer() else continue
    while not transfer.path.is_empty() {
      transfer = Transfer { path: names.parent(transfer.path), at: names.parent(transfer.at) }
      if folders.has(transfer) { break }
      folders.add(transfer)
    }
  }

  folders.keys().filter(folder => {
    permissions_at(site.teams, folder.at) is some(part)
      and permissions_at(site.drive, folder.path) is some(original)
      and not part.is_within(original)
  })
}

// Root can read anything, and this user has already listed the original.
fn Permissions.is_within(self, wider: Permissions) -> Bool {
  exempt = [0, Process.user()]
  @listing.is_within(wider.listing, exempt)
    and @entering.is_within(wider.entering, exempt)
    and @foreign == wider.foreign
}

// Returns none if there's no folder there.
fn permissions_at(top: io.Folder, path: Str) -> Permissions? {
  if path.is_empty() { return permissions_of(top) }
  folder = top.subfolder(path) catch io.Error { reason: :missing | :not_folder | :link, .. } {
    return none
  }

  permissions_of(folder)
}

fn permissions_of(folder: io.Folder) -> Permissions {
  Permissions {
    listing: audience_of(folder, read_bit),
    entering: audience_of(folder, execute_bit),
    foreign: foreign_acls.map(name => attribute(folder, name)),
  }
}

fn audience_of(folder: io.Folder, right: Int) -> Audience {
  metadata = file_details.metadata_of(folder)
  group_bits = (metadata.mode >> 3) & 7
  var found = Audience {
    owner: metadata.user,
    users: Map(),
    groups: Map.of_pairs([(metadata.group, (group_bits & right) != 0)]),
    others: (metadata.mode & right) != 0,
  }

  // With an ACL, the group's bits are its mask. Linux ignores an ACL whose mask is empty.
  if group_bits == 0 { return found }
  acl = attribute(folder, "system.posix_acl_access") else return found
  for at in acl_header_size..acl.size by acl_entry_size {
    (some(tag), some(rights), some(id)) =
      (acl.le16(at), acl.le16(at + 2), acl.le32(at + 4)) else fail folder.error("", :invalid)

    is_granted = (Int(rights) & group_bits & right) != 0
    if tag == named_user_tag { found.users[id] = is_granted }
    if tag == owning_group_tag { found.groups[metadata.group] = is_granted }
    if tag == named_group_tag {
      found.groups[id] = is_granted or found.groups.get(id) == true
    }
  }

  found
}

fn attribute(folder: io.Folder, name: Str) -> List<u8>? {
  match FileInfo.get_attribute(folder.handle, name) {
    :ok(value) => value
    :failed(:missing | :unsupported) => none
    :failed(reason) => fail folder.error("", reason)
  }
}
