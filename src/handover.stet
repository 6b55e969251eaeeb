// Applies the claims to what's in the teams' owned folders, to decide what changes hands.
import ./branches
import ./claims { Claim, Team }
import ./entitlement
import ./names
import ./parts { Parts }
import ./settlement { Ruling }
import ./steps { Home }
import ./tree { Inode, Tree }

// A team's owned folder, with the paths that it stands for in the drive. Each list has an item for
// each of its entries.
pub type Holding {
  pub readonly holder: Team,
  pub readonly tree: Tree,
  pub readonly receivers: List<Team?>,
  pub readonly clashing: List<Bool>,  // Whether it's at or below one of `find_clashes`.
  rulings: List<Frozen<Ruling>>,
  parts: Parts = Parts {},  // These are found once the receivers are final.
}

// An entry only has a receiver if its holder gives it up, and that team alone wins it.
pub spec fn Holding.follows(self, submitted: [Claim]) -> Bool {
  @receivers.size == @tree.entries.size and every at, entry in @tree.entries {
    if @receivers[at] is some(team) {
      entitlement.may_take_over(team, @holder, entry.path, submitted)
    }
  }
}

// Returns the holdings in the order of their holders' names.
pub fn settle(drive: Tree, teams: Tree, submitted: [Claim]) -> List<Holding> {
  claim every holding in result { holding.follows(submitted) }

  holders = teams.top_names().filter(team => {
    teams.kind_of(Home.owned(team).spot("").path) is some(:folder)
  })

  folders = holders.map(holder => (holder, teams.branch(Home.owned(holder).spot("").path)))
  clashes = find_clashes(drive, folders)
  var holdings = List<Holding>()
  for (holder, folder) in take folders {
    holdings.push(Holding(holder, folder, clashes, submitted))
  }

  contenders = settlement.find_contenders(
    drive,
    settlement.rule_on_paths(drive, submitted),
    holdings.flat_map(holding => holding.would_be_keepers()),
  )
  for edit holding in holdings {
    holding.keep_hard_links_together(contenders)
    holding.parts = Parts(holding.tree, at => holding.own_home(at))
  }

  holdings
}

// Returns the paths that are in several places, and aren't folders in all of them.
fn find_clashes(drive: Tree, folders: [(Team, Tree)]) -> Set<Text> {
  var is_folder = Map.of(drive.entries, entry => (entry.path, entry.kind is :folder))
  var clashes = Set<Text>()
  for (_, folder) in folders {
    for entry in folder.entries {
      if not is_folder.has(entry.path) {
        is_folder[entry.path] = entry.kind is :folder
      } else if not (is_folder[entry.path] and entry.kind is :folder) {
        clashes.add(entry.path)
      }
    }
  }

  clashes
}

fn Holding.new(holder: Team, take folder: Tree, clashes: Set<Text>, submitted: [Claim]) -> Holding {
  claim result.follows(submitted)

  rulings = settlement.rule_on_paths(folder, submitted)
  clashing = folder.covered_by(clashes)
  receivers: List<Team?> = List.filled_by(rulings.size, at => {
    if clashing[at] or not rulings[at].yielders.has(holder) { none } else { rulings[at].winner() }
  })

  Holding { holder, tree: folder, receivers, clashing, rulings }
}

// Returns the file that each hard link names, and who would have that name if it were judged alone.
fn Holding.would_be_keepers(self) -> List<(Inode, Team)> {
  var keepers = List<(Inode, Team)>()
  for at, entry in @tree.entries {
    if entry.shared_inode is some(inode) { keepers.push((inode, @receivers[at] else @holder)) }
  }

  keepers
}

// A file can't have two owners under two names.
fn Holding.keep_hard_links_together(edit self, contenders: Map<Inode, Set<Team>>) {
  for at, entry in @tree.entries {
    if entry.shared_inode is some(inode) and contenders[inode].size > 1 { @receivers[at] = none }
  }
}

// Unlike the drive's folders, a holder's only go where their material does, whoever wins them.
fn Holding.own_home(self, at: Size) -> Home? {
  if @tree.is_material(at) { Home.owned(@receivers[at] else @holder) } else { none }
}

pub fn Holding.source(self) -> Home { :owned(@holder) }

pub fn Holding.receiver(self, at: Size) -> Team {
  @receivers[at] else panic("what's handed over has a receiver")
}

// `place` is a path in the teams' folder.
pub fn Holding.hands_over(self, place: Str) -> Bool {
  names.below(place, @source().spot("").path) is some(path)
    and @tree.find(path) is some(at)
    and @receivers[at] is not none
}

pub fn Holding.has_part_in(self, at: Size, home: Home) -> Bool { @parts.has_one_in(at, home) }

// While the entry `stays` with its holder, a winner only counts as its owner if it's given up.
pub fn Holding.home(self, at: Size, stays: Bool) -> Home {
  if stays {
    @parts.home_for_links(at, @receivers[at], remainder: @source())
  } else {
    @parts.home_for_links(at, @rulings[at].winner(), remainder: none)
  }
}

pub fn Holding.has_part_outside(self, at: Size, home: Home) -> Bool {
  @parts.has_one_outside(at, home)
}

// Returns the largest branches that have one receiver throughout. Those that are `fixed` in place
// don't count, though what's in them may.
pub fn Holding.movable(self, fixed: [Bool]) -> List<Size> {
  require fixed.size == @receivers.size, fixed.size == @tree.entries.size

  claim every top in result {
    top < fixed.size
      and @tree.entries[top].end <= fixed.size
      and @receivers[top] is some(team)
      and every inside in top..@tree.entries[top].end { @receivers[inside] == team }
  }

  receivers = List.filled_by(fixed.size, at => if fixed[at] { none } else { @receivers[at] })
  branches.largest_uniform(@tree.ends(), receivers)
}
