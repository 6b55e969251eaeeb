// The list of who has what, which a split can leave in the teams' folder.
import io
import ./claims { Team }
import ./forecast
import ./names
import ./sight { Readership, Sight }
import ./site { Site }
import ./steps { Home, Step }
import ./survey { Survey }
import ./tree { Entry, Tree }

pub const file_name = "index.txt"
const heading = "# divide index\n"

// How what has the index's name in the teams' folder compares with it.
pub type Standing = missing | outdated | up_to_date | in_the_way

// Files and links are `withheld` if the index would show their names to someone new.
pub data Index { text: Text, listed: Size, withheld: Size, standing: Standing }

data Line { path: Text, team: Team }

// Returns the index of the owned folders as the steps will leave them.
pub fn foresee(site: Site, survey: Survey, planned: [Step]) -> Index {
  compile(site, forecast.teams_after(survey, planned), Sight(site, planned))
}

// Returns the index of the owned folders in a scan of the teams' folder.
pub fn of_scan(site: Site, teams: Tree) -> Index { compile(site, teams.entries, Sight(site, [])) }

fn compile(site: Site, entries: [Entry], take sight: Sight) -> Index {
  var lines = lines_for(entries)
  total = lines.size
  lines.retain(line => sight.can_find(site, Home.owned(line.team).spot(line.path)))
  text = describe(lines)
  standing = compare(site, text)
  Index { text, listed: lines.size, withheld: total - lines.size, standing }
}

// The entries are those of the teams' folder, in any order.
fn lines_for(entries: [Entry]) -> List<Line> {
  var lines = entries.filter_map(line_for)
  lines.sort_by(line => (names.sort_key(line.path), line.team[..]))
  lines.dedup()  // A split that's blocked may move a file onto another.
  lines
}

fn line_for(entry: Entry) -> Line? {
  team = try steps.owner_of(entry.path)
  path = steps.path_in_home(entry.path)
  if entry.kind is :folder or path.is_empty() { none } else { Line { path, team } }
}

fn describe(lines: [Line]) -> Text {
  var text = Text(heading)
  for line in lines {
    text.add("{names.show(line.path)}\t{names.show(line.team)}\n")
  }

  text
}

// A file that can't be read can't be known for an index.
fn compare(site: Site, text: Str) -> Standing {
  found = site.teams.stat(file_name) else return :missing
  if found.kind is not :file { return :in_the_way }
  file = site.teams.open(file_name) catch io.Error { reason: :denied, .. } { return :in_the_way }
  start = file.read_exact(0, min(found.size, heading.size)) else fail file.error(:changed)
  if start.cut('\n').0 != heading.trim_end().bytes { return :in_the_way }
  if not Readership(site).covers(file) { return :outdated }
  if found.size == text.size and file.read_all() == text.bytes { :up_to_date } else { :outdated }
}
