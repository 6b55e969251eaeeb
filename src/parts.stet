// The homes that get a part of each entry of a tree, which is the drive or a holder's folder.
import ./claims { Team }
import ./steps { Home }
import ./tree { Tree }

pub data Parts { homes: List<List<Home>> = [] }

// A folder has a part in the home that it has for its own sake, if any, and in those of its
// contents.
pub fn Parts.new(within: Tree, own_home: fn(Size) -> Home?) -> Parts {
  var homes = List.filled(within.entries.size, List<Home>())
  for at, entry in reverse within.entries {
    if own_home(at) is some(home) { homes[at].push_unique(home) }
    for home in copy homes[at] { homes[entry.parent].push_unique(home) }
  }

  Parts { homes }
}

pub fn Parts.has_one_in(self, at: Size, home: Home) -> Bool { @homes[at].has(home) }

pub fn Parts.has_one_outside(self, at: Size, home: Home) -> Bool {
  @homes[at].any(other => other != home)
}

// Returns where links to the entry lead. That's its owner's part, or else the part that remains
// where the entry is now, or else the part of the first team by name.
pub fn Parts.home_for_links(self, at: Size, take owner: Team?, take remainder: Home?) -> Home {
  if owner is some(team) and @has_one_in(at, :owned(team)) { return :owned(team) }
  remainder
    else @homes[at].min_by(home => home.spot("").path)
    else panic("everything goes somewhere")
}
