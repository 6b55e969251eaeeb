// Finds the names that a split would write into links, and that their readers may not know. A name
// is all that guards a file whose folder can be entered but not listed.
import ./names
import ./permissions { Permissions, exempt_users }
import ./privacy { Exposure }
import ./site { Site }
import ./steps { Spot, Step }
import ./survey { Link, Survey }

// The link's new text would tell a name in each of the folders, whose paths are absolute.
pub data Shortcut { link: Spot, folders: List<Text> }

pub fn find(survey: Survey, planned: [Step]) -> List<Shortcut> {
  planned.filter_map(step => match step {
    :repoint(link) => Shortcut.of(survey, survey.links[link.original], link.spot, link.to)
    :copy_link(source, path, _, text) =>
      Shortcut.of(survey, survey.links[source.spot(path)], step.place(), text)
    else => none
  })
}

// The link, or its copy, will be at `spot` and hold `text`.
fn Shortcut.of(survey: Survey, link: Link, spot: Spot, text: Str) -> Shortcut? {
  if text == link.text { return none }
  old_target = (try link.route).target
  folder = survey.absolute(spot.parent())
  var told = names.way_to(names.resolve(folder, text))
  if goes_straight(survey.absolute(link.spot.parent()), link.text, old_target) {
    // All that's new is where the drive or the teams' folder is.
    told.retain(place => count_tops_in(survey, place) > 0)
  } else {
    // A folder that isn't there yet will have the permissions of one of these.
    for source in sources_of(survey, old_target) { told.append(names.way_to(source)) }
  }

  told.retain(place => names.below(folder, place) is none and not is_at_the_fork(survey, place))
  if told.is_empty() { return none }
  Shortcut { link: link.spot, folders: told.map(place => Text(names.parent(place))) }
}

// Returns where the target is now. One that a team doesn't have yet may come with this very split.
fn sources_of(survey: Survey, target: Str) -> List<Text> {
  at = names.below(target, survey.teams.root) else return [target]
  if survey.teams.find(at) is not none or names.depth(at) <= 2 { return [target] }
  tops = [survey.drive.root] + survey.holdings.map(holding => holding.tree.root)
  tops.map(top => names.join(top, steps.path_in_home(at)))
}

// Whether the text goes through no link, and into no folder that it leaves again.
fn goes_straight(folder: Str, text: Str, target: Str) -> Bool {
  parts = names.parts(text)
  not parts[parts.count(name => name == "..")..].has("..") and names.resolve(folder, text) == target
}

// Whether this is where the way to the drive leaves the way to the teams' folder, or the reverse.
// Those who use the one are taken to know of the other beside it.
fn is_at_the_fork(survey: Survey, place: Str) -> Bool {
  count_tops_in(survey, place) == 1 and count_tops_in(survey, names.parent(place)) == 2
}

fn count_tops_in(survey: Survey, place: Str) -> Size {
  steps.Side.all.count(side => names.below(survey.tree(side).root, place) is not none)
}

// Returns the links that would tell a name which its folder guards, as the disk is now.
pub fn find_told_names(site: Site, planned: [Shortcut]) -> List<Exposure> {
  var folders = Set<Text>()
  for shortcut in planned { folders.extend(shortcut.folders) }
  folders.retain(folder => guards_names(site, folder))
  telling = planned.filter(shortcut => shortcut.folders.any(folder => folders.has(folder)))
  Set.of(telling.map(shortcut => shortcut.link)).map(link => Exposure.told_name(link))
}

// Whether someone can enter the folder at an absolute path who can't list it. That's assumed if its
// ACLs can't be read, or it has a foreign one that isn't the drive's.
fn guards_names(site: Site, place: Str) -> Bool {
  folder = Permissions.at_absolute(site, place) catch e {
    if e.reason is not (:denied | :missing | :not_folder | :invalid) { fail e }
    return e.reason is :denied
  }

  not folder.entering.is_within(folder.listing, exempt_users())
    or (not folder.foreign.is_empty() and folder.foreign != Permissions.of(site.drive).foreign)
}
