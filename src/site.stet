// Opens the old drive and the teams' folder, and keeps other runs out of them.
import io
import ./names
import ./steps { Side, Spot }

// Every change goes through these handles, so none follows a link or leaves the two folders.
pub type Site {
  pub readonly drive: io.Folder,
  pub readonly teams: io.Folder,
  pub readonly drive_root: Text,
  pub readonly teams_root: Text,
  paths: (Path, Path),
  locks: (io.Lock, io.Lock),
}

pub table Refusal | message: Str {
  nested          | "the drive and the teams' folder have to be apart, with neither inside the other"
  pending         | "a split was interrupted; apply it again to finish it"
  other_split     | "an interrupted split has to be finished first, with the folders it began with"
  other_user      | "another user began a split here; mend what stopped it, and have them apply again"
  open_journal    | ".divide, in the teams' folder, is open to others, who could have forged a split"
  damaged_journal | "the journal of an interrupted split is damaged"
}

// Runs that only read share the folders. One that edits waits until it has them to itself.
pub fn Site.open_to_read(drive: Path, teams: Path) -> Site {
  lock(
    io.Folder.open_to_read(drive),
    io.Folder.open_to_read(teams),
    (drive, teams),
    is_shared: true,
  )
}

pub fn Site.open_to_edit(drive: Path, teams: Path) -> Site {
  lock(
    io.Folder.open_to_edit(drive),
    io.Folder.open_to_edit(teams),
    (drive, teams),
    is_shared: false,
  )
}

fn lock(
  take drive: io.Folder,
  take teams: io.Folder,
  paths: (Path, Path),
  is_shared: Bool,
) -> Site {
  drive_root = io.real_path(paths.0)
  teams_root = io.real_path(paths.1)
  is_nested =
    (names.below(drive_root, teams_root) else names.below(teams_root, drive_root)) is not none
  if is_nested or drive.stat() == teams.stat() { fail Refusal.nested }

  locks = (drive.lock(shared: is_shared), teams.lock(shared: is_shared))
  Site { drive, teams, drive_root, teams_root, paths, locks }
}

pub fn Site.path_of(self, spot: Spot) -> Path? {
  top = if spot.side is :drive { @paths.0 } else { @paths.1 }
  if spot.path.is_empty() { top } else { top.inside(spot.path) }
}

// Returns none if the absolute path is outside both folders.
pub fn Site.spot_at(self, place: Str) -> Spot? {
  if names.below(place, @drive_root) is some(path) { return Spot { side: :drive, path } }
  Spot.in_teams(try names.below(place, @teams_root))
}

// Returns the absolute name and a path of each folder above the drive or the teams' folder.
pub fn Site.folders_above(self, side: Side) -> List<(Text, Path)> {
  var (name, path) = if side is :drive { (@drive_root, @paths.0) } else { (@teams_root, @paths.1) }
  var found = List<(Text, Path)>()
  while name != "/" {
    name = Text(names.parent(name))
    path = "{path}/.."
    found.push((name, path))
  }

  found
}

pub fn Site.open(self, file: Spot) -> io.File { @folder(file.side).open(file.path) }

pub fn Site.subfolder(self, folder: Spot) -> io.Folder {
  @folder(folder.side).subfolder(folder.path)
}

pub fn Site.folder(self, side: Side) -> read io.Folder {
  match side {
    :drive => @drive
    :teams => @teams
  }
}
