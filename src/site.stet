// Opens the old drive and the teams' folder, and keeps other runs out of them.
import io
import ./names
import ./steps { Side }

// Every change goes through these handles, so none follows a link or leaves the two folders.
pub type Site {
  pub readonly drive: io.Folder,
  pub readonly teams: io.Folder,
  pub readonly drive_root: Text,
  pub readonly teams_root: Text,
  locks: (io.Lock, io.Lock),
}

pub table Refusal | message: Str {
  nested          | "the drive and the teams' folder have to be apart, with neither inside the other"
  pending         | "a split was interrupted; apply it again to finish it"
  other_split     | "an interrupted split has to be finished first, with the folders it began with"
  other_user      | "another user began a split here, and has to finish it"
  damaged_journal | "the journal of an interrupted split is damaged"
}

pub fn Site.open_to_read(drive: Path, teams: Path) -> Site {
  lock(io.Folder.open_to_read(drive), io.Folder.open_to_read(teams), roots(drive, teams), true)
}

pub fn Site.open_to_edit(drive: Path, teams: Path) -> Site {
  lock(io.Folder.open_to_edit(drive), io.Folder.open_to_edit(teams), roots(drive, teams), false)
}

fn roots(drive: Path, teams: Path) -> (Text, Text) {
  drive_root = io.real_path(drive)
  teams_root = io.real_path(teams)
  if (names.below(drive_root, teams_root) else names.below(teams_root, drive_root)) is not none {
    fail Refusal.nested
  }

  (drive_root, teams_root)
}

fn lock(take drive: io.Folder, take teams: io.Folder, real: (Text, Text), is_shared: Bool) -> Site {
  locks = (drive.lock(shared: is_shared), teams.lock(shared: is_shared))
  Site { drive, teams, drive_root: real.0, teams_root: real.1, locks }
}

pub fn Site.folder(self, side: Side) -> read io.Folder {
  match side {
    :drive => @drive
    :teams => @teams
  }
}
