// Everything that's known before a split is planned.
import ./claims { Ask, Claim, Team }
import ./entitlement
import ./estate { Estate, Origin }
import ./handover { Holding }
import ./names
import ./routes { Outcome, Route, Trees }
import ./settlement { Ruling, Settlement }
import ./steps { Home, Side, Spot }
import ./tree { Entry, Tree }
import ./whereabouts { Whereabouts }

// A symbolic link. One that's broken only has a route if that ends at another link.
pub data Link { spot: Spot, text: Text, route: Route?, outcome: Outcome }

pub fn Link.is_absolute(self) -> Bool { @text.starts_with("/") }

// Returns where the link is once it has gone to `home`. The old drive stands for staying put.
pub fn Link.spot_in(self, home: Home) -> Spot {
  if home is :old_drive { return @spot }
  home.spot(if @spot.side is :drive { @spot.path[..] } else { steps.path_in_home(@spot.path) })
}

// If the link is among a team's references, returns that team and the path that it stands for.
pub fn Link.as_reference(self) -> (Team, Text)? {
  if @spot.side is :drive { return none }
  parts = names.parts(@spot.path)
  [team, "references", _, ..] = parts else return none
  (team, parts[2..].join("/"))
}

pub type Survey {
  pub readonly drive: Tree,
  pub readonly teams: Tree,
  pub readonly submitted: List<Claim>,
  pub readonly whereabouts: List<Whereabouts>,  // There's one for each claim.
  pub readonly settled: Settlement,
  pub readonly holdings: List<Holding>,  // There are none unless late claims are to be settled.
  estate: Estate?,  // Nor is there this.
  pub readonly kept: List<Entry>,  // The teams' hard links, but for those that are handed over.
  // The teams' links are here too, as they may lead to what moves now.
  pub readonly links: Map<Spot, Link>,
}
  claim @settled.follows(@drive, @kept, @submitted)
  claim every holding in @holdings { holding.follows(@submitted) }

pub spec fn Survey.entitles(self, team: Team, entry: Entry) -> Bool {
  opaque
  entitlement.is_entitled(team, entry, @drive, @kept, @submitted)
}

pub fn Survey.new(
  take drive: Tree,
  take teams: Tree,
  take submitted: List<Claim>,
  is_late: Bool,
) -> Survey {
  claim if succeeds {
    identical((result.drive, result.teams, result.submitted), old (drive, teams, submitted))
  }

  // Without --late, nothing can be handed over, so every hard link that a team has is kept.
  claim if succeeds and not is_late { result.holdings.is_empty() }
  claim if succeeds {
    every entry: Entry {
      result.kept.has(entry)
        == (result.teams.entries.has(entry)
          and entry.shared_inode is not none
          and not result.holdings.any(holding => holding.hands_over(entry.path)))
    }
  }

  trees = Trees { drive, teams }
  found = find_links(trees, :drive, drive) + find_links(trees, :teams, teams)
  links = Map.of(found, link => (link.spot, link))
  holdings: List<Holding> = if is_late { handover.settle(drive, teams, submitted) } else { [] }
  kept = teams.entries.filter(entry => {
    entry.shared_inode is not none and not holdings.any(holding => holding.hands_over(entry.path))
  })

  settled = settlement.settle(drive, kept, submitted)
  whole: Estate? = if is_late { Estate(drive, holdings, submitted) } else { none }
  located = whereabouts.find(drive, teams, submitted)
  Survey {
    drive,
    teams,
    submitted,
    whereabouts: located,
    settled,
    holdings,
    estate: whole,
    kept,
    links,
  }
}

fn find_links(trees: Trees, side: Side, within: Tree) -> List<Link> {
  within.entries.filter_map(entry => {
    :link(text) = entry.kind else return none
    folder = names.join(within.root, names.parent(entry.path))
    (route, outcome) = (trees.trace(folder, text), trees.follow(folder, text))
    Link { spot: Spot { side, path: entry.path }, text, route, outcome }
  })
}

pub fn Survey.settles_late_claims(self) -> Bool { @estate is not none }

pub fn Survey.teams_asking(self, ask: Ask) -> Set<Team> {
  Set.of(@submitted.filter(each => each.ask == ask).map(each => each.team))
}

// Returns all that can be copied or referred to. A lone `at`, below, is a position in it.
pub fn Survey.scope(self) -> read Tree {
  if @estate is some(whole) { whole.tree } else { @drive }
}

pub fn Survey.ruling(self, at: Size) -> read Ruling {
  if @estate is some(whole) { return whole.rulings[at] }
  @settled.ruling(at)
}

pub fn Survey.origins(self, at: Size) -> List<Origin> {
  if @estate is some(whole) { whole.origins[at] } else { [Origin { holding: none, at }] }
}

// Whether claims are settled on what has moved from this path.
pub fn Survey.is_settled_late(self, at: Size) -> Bool {
  @estate is some(whole) and not whole.clashing[at]
}

// A team gets no copy of what it holds and keeps, and no reference to it.
fn Survey.is_on_offer(self, at: Size, team: Str) -> Bool {
  whole = @estate else return true
  origins = whole.origins[at]
  if origins[0].holding is none { return true }
  not whole.clashing[at] and not origins.any(origin => {
    @source(origin) == :owned(team) and @home(origin) == :owned(team)
  })
}

// A pipe, a socket or a device has no contents to copy, so it's referred to instead.
pub fn Survey.is_copied(self, at: Size, team: Str) -> Bool {
  @ruling(at).copiers.has(team)
    and @scope().entries[at].kind is not :special
    and @is_on_offer(at, team)
}

pub fn Survey.is_referred_to(self, at: Size, team: Str) -> Bool {
  is_asked_for = @ruling(at).referrers.has(team)
    or (@ruling(at).copiers.has(team) and @scope().entries[at].kind is :special)
  is_asked_for and @is_on_offer(at, team)
}

// Whether a team's home already has something for this path of the drive's.
pub fn Survey.has(self, home: Home, path: Str) -> Bool {
  @teams.find(home.spot(path).path) is not none
}

pub fn Survey.has_folder(self, home: Home, path: Str) -> Bool {
  @teams.kind_of(home.spot(path).path) is some(:folder)
}

// Whether any holder's folder of this path, or a part of one, ends up in `home`.
pub fn Survey.has_held_part_in(self, path: Str, home: Home) -> Bool {
  @holdings.any(holding => {
    holding.tree.kind_of(path) is some(:folder)
      and holding.has_part_in(holding.tree.position(path), home)
  })
}

// Whether the holder still has its entry after the split. TEAM/owned stays even if it's emptied.
pub fn Survey.stays(self, holding: Holding, at: Size) -> Bool {
  entry = holding.tree.entries[at]
  if at == 0 or holding.has_part_in(at, holding.source()) { return true }
  entry.kind is :folder
    and (@has_held_part_in(entry.path, holding.source())
      or (@drive.find(entry.path) is some(twin) and @settled.has_part_in(twin, holding.source())))
}

pub fn Survey.entry(self, spot: Spot) -> read Entry {
  @tree(spot.side).entries[@tree(spot.side).position(spot.path)]
}

pub fn Survey.absolute(self, spot: Spot) -> Text { names.join(@tree(spot.side).root, spot.path) }

pub fn Survey.tree(self, side: Side) -> read Tree {
  if side is :drive { @drive } else { @teams }
}

// Returns the link at an absolute path, if there's one in either tree.
pub fn Survey.link_at(self, place: Str) -> read Link? {
  side: Side = if names.below(place, @drive.root) is none { :teams } else { :drive }
  @links.get(Spot { side, path: try names.below(place, @tree(side).root) })
}

// Returns the entry at an absolute path, if it's in the drive or a holding.
pub fn Survey.locate(self, place: Str) -> Origin? {
  for index, holding in @holdings {
    path = names.below(place, holding.tree.root) else continue
    return Origin { holding: index, at: try holding.tree.find(path) }
  }

  Origin { holding: none, at: try @drive.find(try names.below(place, @drive.root)) }
}

pub fn Survey.path_of(self, origin: Origin) -> Str {
  index = origin.holding else return @drive.entries[origin.at].path
  @holdings[index].tree.entries[origin.at].path
}

pub fn Survey.source(self, origin: Origin) -> Home {
  @holdings[origin.holding else return :old_drive].source()
}

// Returns where links to the entry lead after the split.
pub fn Survey.home(self, origin: Origin) -> Home {
  holding = @holdings[origin.holding else return @settled.home(origin.at)]
  holding.home(origin.at, @stays(holding, origin.at))
}

pub fn Survey.has_part_in(self, origin: Origin, home: Home) -> Bool {
  holding = @holdings[origin.holding else return @settled.has_part_in(origin.at, home)]
  if home == holding.source() { return @stays(holding, origin.at) }
  holding.has_part_in(origin.at, home)
}

pub fn Survey.is_divided(self, origin: Origin) -> Bool {
  holding = @holdings[origin.holding else return @settled.is_divided(origin.at)]
  holding.has_part_outside(origin.at, @home(origin))
}

// Returns the position of what a link leads to, if that's in the teams' folder.
pub fn Survey.target_in_teams(self, link: Link) -> Size? {
  @teams.find(try names.below((try link.route).target, @teams.root))
}
