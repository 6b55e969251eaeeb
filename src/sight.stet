// Decides which names the index may show: those that each of its readers could find by looking
// through the owned folders. A folder guards the names in it as well as the files.
import file_details
import io
import unix
import ./arrivals { Arrivals }
import ./audience { Audience }
import ./permissions { ForeignAcls, Permissions, audience_by_mode, exempt_users, read_bit }
import ./site { Site }
import ./steps { Spot, Step }

// Who can read the index. It belongs to this user, and has the read permissions of the drive's top.
pub type Readership { audience: Audience, foreign: ForeignAcls }

data Rights { may_list: Bool, may_enter: Bool }

pub fn Readership.new(site: Site) -> Readership {
  top = Permissions.of(site.drive)
  metadata = file_details.metadata_of(site.drive)

  // A mask without the right to read is empty on the index, where the ACL is then ignored.
  is_acl_heeded = ((metadata.mode >> 3) & read_bit) != 0
  audience = if is_acl_heeded { top.listing } else { audience_by_mode(metadata, read_bit) }
  Readership { audience: Audience { ..audience, owner: Process.user() }, foreign: top.foreign }
}

// Whether everyone who can read an earlier index is among them. Its NFSv4 ACL isn't compared, as
// the server fits that to a file's mode, so that not even a new index has the same as the drive.
pub fn Readership.covers(self, index: io.File) -> Bool {
  earlier = Permissions.of_file(index)
  nobody = Audience { owner: Process.user(), users: Map(), groups: Map(), others: false }
  is_comparable = earlier.foreign.samba == @foreign.samba
    or (@audience.admits_everyone() and @foreign.samba is none)
  earlier.listing.is_within(if is_comparable { @audience } else { nobody }, exempt_users())
}

// Returns what every one of the readers may do, or none if there's no folder there.
fn Readership.rights_at(self, site: Site, spot: Spot) -> Rights? {
  folder = try Permissions.at(site, spot)
  is_comparable = folder.foreign == @foreign or folder.foreign.is_empty()
  Rights {
    may_list: is_comparable and @audience.is_within(folder.listing, exempt_users()),
    may_enter: is_comparable and @audience.is_within(folder.entering, exempt_users()),
  }
}

pub type Sight {
  readers: Readership,
  arrivals: Arrivals,
  is_forecast: Bool,
  known: Map<Spot, Rights> = Map(),
}

// It judges the folders as the steps will leave them.
pub fn Sight.new(site: Site, planned: [Step]) -> Sight {
  Sight {
    readers: Readership(site),
    arrivals: Arrivals(planned),
    is_forecast: not planned.is_empty(),
  }
}

pub fn Sight.can_find(edit self, site: Site, file: Spot) -> Bool {
  @rights_at(site, file.parent()).may_list
}

// The readers have no rights in a folder that they can't find or reach.
fn Sight.rights_at(edit self, site: Site, folder: Spot) -> Rights {
  if @known.get(folder) is some(found) { return found }
  var rights = @own_rights_at(site, folder)
  if folder.parent().path.is_empty() {
    rights.may_list = true  // Everyone knows that TEAMS/TEAM has a folder named "owned".
  } else if @rights_at(site, folder.parent()) != all_or_none(true) {
    rights = all_or_none(false)
  }

  @known[folder] = rights
  rights
}

// A TEAMS/TEAM that isn't there yet will be open. A folder that has gone may have been closed.
fn Sight.own_rights_at(self, site: Site, folder: Spot) -> Rights {
  @readers.rights_at(site, @arrivals.model_for(folder)) else all_or_none(@is_forecast)
}

fn all_or_none(is_open: Bool) -> Rights { Rights { may_list: is_open, may_enter: is_open } }
