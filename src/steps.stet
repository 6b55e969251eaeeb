// The changes that a split makes on the disk.
import ./claims { Team }
import ./names
import ./tree { Mode }

// Where something lives after the split. Each team has a folder for each kind of claim, laid out
// like the old drive, so that a copy is never mistaken for the original.
pub type Home = old_drive | owned(Team) | copies(Team) | references(Team)

pub type Side = drive | teams
pub data Spot { side: Side, path: Text }

pub fn Spot.in_teams(take path: Text) -> Spot { Spot { side: :teams, path } }

pub fn Spot.parent(self) -> Spot { Spot { side: @side, path: names.parent(@path) } }

// Returns the place in this home for a path of the old drive.
pub fn Home.spot(self, path: Str) -> Spot {
  section = match self {
    :old_drive => return Spot { side: :drive, path }
    :owned(team) => "{team}/owned"
    :copies(team) => "{team}/copies"
    :references(team) => "{team}/references"
  }

  Spot.in_teams(names.join(section, path))
}

// Returns the team that owns what's at a path in the teams' folder, if it's among its owned files.
pub fn owner_of(at: Str) -> Team? {
  (team, some(rest)) = at.cut('/') else return none
  if rest.cut('/').0 == "owned" { team } else { none }
}

// Undoes `Home.spot`, for a path among a team's owned files, its copies or its references.
pub fn path_in_home(at: Str) -> Str {
  below_team = at.cut('/').1 else panic("it's below a team's folder")
  below_team.cut('/').1 else ""
}

// The link is at `original` before the moves, and at `spot` after them.
pub data Repointing { original: Spot, spot: Spot, from: Text, to: Text }

// `path` is in `source`, which is the old drive or an owned folder. `at` is in the teams' folder.
pub type Step =
  | make_team_folder(at: Text)
  | mirror_folder(source: Home, path: Text, at: Text)  // It gets the original's permissions.
  | move(source: Home, path: Text, team: Team)
  | copy_file(source: Home, path: Text, at: Text)
  | copy_link(source: Home, path: Text, at: Text, text: Text)
  | refer(source: Home, path: Text, team: Team, text: Text)
  | remove_link(at: Text, text: Text)
  | repoint(Repointing)
  | sync  // The steps before this are durable before any later one begins.
  | remove_folder(Spot)
  | set_mode(at: Text, mode: Mode)

pub spec fn has_no_moves(planned: [Step]) -> Bool {
  every step in planned { step is not :move(..) }
}

// A path in its source, and the place in the teams' folder that stands for it.
pub data Transfer { source: Home, path: Text, at: Text }

pub fn Transfer.original(self) -> Spot { @source.spot(@path) }

// Returns where the step puts something, or what it changes or removes.
pub fn Step.place(self) -> Spot {
  match self {
    :make_team_folder(at)
      | :mirror_folder(_, _, at)
      | :copy_file(_, _, at)
      | :copy_link(_, _, at, _)
      | :remove_link(at, _)
      | :set_mode(at, _) => Spot.in_teams(at)
    :move(_, path, team) => Home.owned(team).spot(path)
    :refer(_, path, team, _) => Home.references(team).spot(path)
    :repoint(link) => link.spot
    :remove_folder(folder) => folder
    :sync => panic("a sync has no place")
  }
}

// Returns what the step gives to a team, if anything.
pub fn Step.transfer(self) -> Transfer? {
  match self {
    :mirror_folder(source, path, _)
      | :move(source, path, _)
      | :copy_file(source, path, _)
      | :copy_link(source, path, _, _)
      | :refer(source, path, _, _) => Transfer { source, path, at: @place().path }
    :make_team_folder(_)
      | :remove_link(..)
      | :repoint(_)
      | :sync
      | :remove_folder(_)
      | :set_mode(..) => none
  }
}

// Returns the folders whose names or permissions the step changes.
pub fn Step.changed_folders(self) -> List<Spot> {
  match self {
    :sync => []
    :set_mode(..) => [@place()]
    :move(source, path, _) => [source.spot(path).parent(), @place().parent()]
    else => [@place().parent()]
  }
}
