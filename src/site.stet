// Opens the old drive and the teams' folder.
import io
import ./names

// Every change goes through these handles, so none follows a link or leaves the two folders.
pub type Site {
  pub readonly drive: io.Folder,
  pub readonly teams: io.Folder,
  pub readonly drive_root: Text,
  pub readonly teams_root: Text,
}

pub table Refusal | message: Str {
  nested          | "the drive and the teams' folder have to be apart, with neither inside the other"
}

pub fn Site.open_to_read(drive: Path, teams: Path) -> Site {
  checked(io.Folder.open_to_read(drive), io.Folder.open_to_read(teams), drive, teams)
}

fn checked(
  take drive: io.Folder,
  take teams: io.Folder,
  drive_path: Path,
  teams_path: Path,
) -> Site {
  drive_root = io.real_path(drive_path)
  teams_root = io.real_path(teams_path)
  if (names.below(drive_root, teams_root) else names.below(teams_root, drive_root)) is not none {
    fail Refusal.nested
  }

  Site { drive, teams, drive_root, teams_root }
}
