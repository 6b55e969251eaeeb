// Works out what a scan would find once a split's steps had been taken.
import ./steps { Side, Spot, Step }
import ./survey { Survey }
import ./tree { Entry, Kind }

// The entries of each side, in no order. Only their paths and kinds are foreseen.
data Forecast { drive: List<Entry> = [], teams: List<Entry> = [] }

// Returns enough of the survey that a plain `plan` would then make to tell which claims are late.
pub fn survey_after(survey: Survey, planned: [Step]) -> Survey {
  var forecast = Forecast.of(survey, planned)
  drive = tree.assemble(survey.drive.root, take forecast.drive)
  teams = tree.assemble(survey.teams.root, take forecast.teams)
  Survey(drive, teams, survey.submitted, is_late: false)
}

pub fn teams_after(survey: Survey, planned: [Step]) -> List<Entry> {
  Forecast.of(survey, planned).teams
}

fn Forecast.of(survey: Survey, planned: [Step]) -> Forecast {
  var forecast = Forecast {}, moved = Map<Spot, Spot>(), removed = Set<Spot>()

  // What's made comes first, so that a repointed link takes the place of the one that was scanned.
  for step in planned {
    match step {
      :make_team_folder(_) | :mirror_folder(..) => forecast.add(step.place(), :folder)
      :move(source, path, _) => moved[source.spot(path)] = step.place()
      :copy_file(..) => forecast.add(step.place(), :file)
      :copy_link(_, _, _, text) | :refer(_, _, _, text) => forecast.add(step.place(), :link(text))
      :repoint(link) => forecast.add(step.place(), :link(link.to))
      :remove_link(..) | :remove_folder(_) => removed.add(step.place())
      :sync | :set_mode(..) => {}
    }
  }

  for side in Side.all {
    forecast.add_scanned(side, survey.tree(side).entries, moved, removed)
  }

  forecast
}

fn Forecast.add_scanned(
  edit self,
  side: Side,
  entries: [Entry],
  moved: Map<Spot, Spot>,
  removed: Set<Spot>,
) {
  var at = 0
  while at < entries.size {
    top = Spot { side, path: entries[at].path }
    if moved.get(top) is some(place) {
      for entry in entries[at..entries[at].end] {
        @add(Spot.in_teams(place.path + entry.path.trim_prefix(top.path)), entry.kind)
      }

      at = entries[at].end
    } else {
      if not removed.has(top) { @add(top, entries[at].kind) }
      at += 1
    }
  }
}

fn Forecast.add(edit self, spot: Spot, take kind: Kind) {
  edit entries = if spot.side is :drive { @drive } else { @teams }
  entries.push(Entry { path: spot.path, kind, mode: 0, shared_inode: none, parent: 0, end: 0 })
}
