// Decides which names the index may show: those that each of its readers could find by looking
// through the owned folders. A folder guards the names in it as well as the files.
import ./arrivals { Arrivals }
import ./privacy { Readership, Rights }
import ./site { Site }
import ./steps { Spot, Step }

pub type Sight {
  readers: Readership,
  arrivals: Arrivals,
  is_forecast: Bool,
  known: Map<Spot, Rights> = Map(),
}

// It judges the folders as the steps will leave them.
pub fn Sight.new(site: Site, planned: [Step]) -> Sight {
  Sight {
    readers: Readership(site),
    arrivals: Arrivals.of_all(planned),
    is_forecast: not planned.is_empty(),
  }
}

pub fn Sight.can_find(edit self, site: Site, file: Spot) -> Bool {
  @rights_at(site, file.parent()).may_list
}

// The readers have no rights in a folder that they can't find or reach.
fn Sight.rights_at(edit self, site: Site, folder: Spot) -> Rights {
  if @known.get(folder) is some(found) { return found }
  var rights = @own_rights_at(site, folder)
  if folder.parent().path.is_empty() {
    rights.may_list = true  // Everyone knows that TEAMS/TEAM has a folder named "owned".
  } else if @rights_at(site, folder.parent()) != all_or_none(true) {
    rights = all_or_none(false)
  }

  @known[folder] = rights
  rights
}

// A TEAMS/TEAM that isn't there yet will be open. A folder that has gone may have been closed.
fn Sight.own_rights_at(self, site: Site, folder: Spot) -> Rights {
  @readers.rights_at(site, @arrivals.model_for(folder)) else all_or_none(@is_forecast)
}

fn all_or_none(is_open: Bool) -> Rights { Rights { may_list: is_open, may_enter: is_open } }
