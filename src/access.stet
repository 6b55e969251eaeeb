// Asks the system, before a split begins, whether it would refuse any of the steps, or one would
// expose something.
import file_details
import io
import unix
import ./plan { Obstacle }
import ./privacy
import ./site { Site }
import ./steps { Home, Spot, Step }
import ./survey { Survey }

// A rename needs both: a bind mount shares its device, and a Btrfs subvolume shares its mount.
data Volume { device: Int, mount: Int? }

pub fn find_obstacles(site: Site, survey: Survey, planned: [Step]) -> List<Obstacle> {
  var folders = Set<Spot>()
  if not planned.is_empty() { folders.add(Spot { side: :teams, path: "" }) }
  for step in planned { folders.extend(folders_to_write(step)) }

  destination = volume_of(site.teams)
  var obstacles = List<Obstacle>()
  for spot in folders {
    if survey.tree(spot.side).kind_of(spot.path) is not some(:folder) { continue }
    top = site.folder(spot.side)
    volume = if spot.path.is_empty() { volume_of(top) } else { volume_of(top.subfolder(spot.path)) }
    if volume != destination {
      obstacles.push(:other_volume(spot))
    } else if is_read_only(site, spot) {
      obstacles.push(:read_only(spot))
    }
  }

  for folder in privacy.find_exposures(site, planned) { obstacles.push(:too_open(folder)) }
  obstacles
}

// These are where they are now. Moving a folder changes its own entry for "..".
fn folders_to_write(step: Step) -> List<Spot> {
  match step {
    :move(path, _) => step.changed_folders() + [Home.old_drive.spot(path)]
    :repoint(link) => [link.original.parent()]
    else => step.changed_folders()
  }
}

fn volume_of(folder: io.Folder) -> Volume {
  mount = match FileInfo.id_of(folder.handle) {
    :ok(identity) => some(identity.mount)
    :unsupported => none
    :failed(reason) => fail folder.error("", reason)
  }

  Volume { device: file_details.metadata_of(folder).device, mount }
}

// If the system can't say, as for a very long path, the step itself finds out.
fn is_read_only(site: Site, spot: Spot) -> Bool {
  site.path_of(spot) is some(path)
    and FileInfo.check_access(path, :write) is :failed(:denied | :read_only)
}
