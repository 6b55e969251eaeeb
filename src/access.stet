// Asks the system, before a split begins, whether it would refuse any of the steps, or one would
// expose something.
import file_details
import io
import unix
import ./arrivals { Arrivals }
import ./index
import ./obstacles { Obstacle }
import ./privacy
import ./site { Site }
import ./steps { Spot, Step }
import ./survey { Survey }

// A rename needs both: a bind mount shares its device, and a Btrfs subvolume shares its mount.
data Volume { device: Int, mount: Int? }

// A step takes the name at `spot` from the entry that's now at `original`.
data Removal { original: Spot, spot: Spot }

const sticky_bit = 0o1000
const cap_fowner = 1 << 3
const eperm = 1

pub fn find_obstacles(
  site: Site,
  survey: Survey,
  planned: [Step],
  writes_index: Bool,
) -> List<Obstacle> {
  arrivals = Arrivals.for_held_material(planned)
  var folders = Set<Spot>()
  if writes_index or not planned.is_empty() { folders.add(Spot.in_teams("")) }
  for step in planned {
    for folder in folders_to_write(step) { folders.add(arrivals.before_moves(folder)) }
  }

  destination = volume_of(site.teams)
  var found = List<Obstacle>()
  for spot in folders {
    if survey.tree(spot.side).kind_of(spot.path) is not some(:folder) { continue }
    top = site.folder(spot.side)
    volume = if spot.path.is_empty() { volume_of(top) } else { volume_of(top.subfolder(spot.path)) }
    if volume != destination {
      found.push(:other_volume(spot))
    } else if is_read_only(site, spot) {
      found.push(:read_only(spot))
    }
  }

  var removals = planned.flat_map(removals_by)
  if writes_index and survey.teams.kind_of(index.file_name) is some(:file) {
    earlier = Spot.in_teams(index.file_name)
    removals.push(Removal { original: earlier, spot: earlier })
    if is_immutable_file(site, survey, earlier) { found.push(:immutable(earlier)) }
  }

  for spot in find_sticky(site, survey, removals, arrivals) { found.push(:sticky(spot)) }
  for step in planned {
    :move(source, path, _) = step else continue
    spot = source.spot(path)
    if is_immutable_file(site, survey, spot) { found.push(:immutable(spot)) }
  }

  for exposure in privacy.find_exposures(site, planned, arrivals) {
    found.push(:too_open(exposure))
  }

  found
}

// These are where they are now. Moving a folder changes its own entry for "..".
fn folders_to_write(step: Step) -> List<Spot> {
  match step {
    :move(source, path, _) => step.changed_folders() + [source.spot(path)]
    :repoint(link) => [link.original.parent()]
    else => step.changed_folders()
  }
}

// In a sticky folder, an entry can only be moved, removed or replaced by its owner or the folder's.
fn find_sticky(site: Site, survey: Survey, removals: [Removal], arrivals: Arrivals) -> Set<Spot> {
  in_sticky_folders = removals.filter(removal => {
    folder = arrivals.before_moves(removal.spot.parent())
    is_repeat = removal.spot != removal.original and folder == removal.original.parent()
    within = survey.tree(folder.side)
    not is_repeat
      and within.find(folder.path) is some(at)
      and (within.entries[at].mode & sticky_bit) != 0
  })

  if in_sticky_folders.is_empty() or acts_as_any_owner() { return Set() }
  refused = in_sticky_folders.filter(removal => {
    not is_mine(site, removal.original)
      and not is_mine(site, arrivals.before_moves(removal.spot.parent()))
  })

  Set.of(refused.map(removal => removal.spot))
}

// A link is replaced in the folder that it moves with, or else in the one that it moves to.
fn removals_by(step: Step) -> List<Removal> {
  spot = match step {
    :move(source, path, _) => source.spot(path)
    :remove_folder(_) | :remove_link(..) => step.place()
    :repoint(link) => {
      return [link.original, link.spot].map(each => Removal { original: link.original, spot: each })
    }
    else => return []
  }

  [Removal { original: spot, spot }]
}

fn is_mine(site: Site, spot: Spot) -> Bool {
  file_details.metadata_in(site.folder(spot.side), spot.path)?.user == Process.user()
}

// That's root's privilege, but a container can withhold it and a service can be granted it.
pub fn acts_as_any_owner() -> Bool {
  status = io.read_text("/proc/self/status") catch io.Error { reason: :missing | :denied, .. } {
    ""
  }

  for line in status.lines() {
    if line.strip_prefix("CapEff:")?.trim().parse_digits(16) is some(capabilities) {
      return (capabilities & cap_fowner) != 0
    }
  }

  Process.user() == 0
}

fn volume_of(folder: io.Folder) -> Volume {
  mount = match FileInfo.id_of(folder.handle) {
    :ok(identity) => some(identity.mount)
    :unsupported => none
    :failed(reason) => fail folder.error("", reason)
  }

  Volume { device: file_details.metadata_of(folder).device, mount }
}

// If the system can't say, as for a very long path, the step itself finds out.
fn is_read_only(site: Site, spot: Spot) -> Bool {
  path = site.path_of(spot) else return false

  // The scan has entered any folder that holds something, but a team's may still be empty.
  is_refused(path, :write) or (spot.side is :teams and is_refused(path, :execute))
}

// The system answers EPERM for such a file, and EACCES for one that's only read-only. An immutable
// folder is found as one that can't be changed.
fn is_immutable_file(site: Site, survey: Survey, spot: Spot) -> Bool {
  if survey.tree(spot.side).kind_of(spot.path) is not some(:file | :special) { return false }
  place = site.path_of(spot) else return false
  FileInfo.forget_causes()
  FileInfo.check_access(place, :write) is :failed(reason)
    and FileInfo.take_cause(reason)?.number == eperm
}

fn is_refused(path: Path, wanted: unix.Access) -> Bool {
  FileInfo.check_access(path, wanted) is :failed(:denied | :read_only)
}
