// The journal as it was saved when every step's source was the old drive.
import bytes { Bytes }
import ./claims { Team }
import ./steps { Home, Repointing, Step }
import ./tree { Mode }

pub data JournalV1 { drive_root: Text, teams_root: Text, steps: List<StepV1> }
pub JournalV1 is Bytes

pub type StepV1 =
  | make_team_folder(at: Text)
  | mirror_folder(path: Text, at: Text)
  | move(path: Text, team: Team)
  | copy_file(path: Text, at: Text)
  | copy_link(path: Text, at: Text, text: Text)
  | refer(path: Text, team: Team, text: Text)
  | remove_link(at: Text, text: Text)
  | repoint(Repointing)
  | sync
  | remove_folder(path: Text)
  | set_mode(at: Text, mode: Mode)

pub fn StepV1.upgraded(self) -> Step {
  match self {
    :make_team_folder(at) => :make_team_folder(at)
    :mirror_folder(path, at) => :mirror_folder(:old_drive, path, at)
    :move(path, team) => :move(:old_drive, path, team)
    :copy_file(path, at) => :copy_file(:old_drive, path, at)
    :copy_link(path, at, text) => :copy_link(:old_drive, path, at, text)
    :refer(path, team, text) => :refer(:old_drive, path, team, text)
    :remove_link(at, text) => :remove_link(at, text)
    :repoint(link) => :repoint(link)
    :sync => :sync
    :remove_folder(path) => :remove_folder(Home.old_drive.spot(path))
    :set_mode(at, mode) => :set_mode(at, mode)
  }
}
