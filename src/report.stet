// Describes a split, with a line for each thing that happens or is left.
import ./claims { Claim }
import ./index { Index }
import ./late { Late }
import ./names
import ./obstacles { Obstacle }
import ./plan { Plan }
import ./privacy { Exposure }
import ./proposal { Proposal }
import ./settlement { Settlement }
import ./steps { Spot, Step }
import ./survey { Link, Survey }
import ./tree { Kind, Tree }

pub fn describe(survey: Survey, proposed: Proposal) -> Text {
  planned = proposed.plan
  var text = planned.steps.filter_map(step => describe_step(survey, step)).join("")
  for (top, team) in planned.copied {
    entry = survey.scope().entries[top]
    text.add(line("copy", "{show_path(entry.path, entry.kind)} to {names.show(team)}"))
  }

  text.add(describe_unmended_links(survey, planned))
  text.add(describe_leftovers(survey.drive, survey.settled))
  if proposed.new_index is some(foreseen) {
    text.add(line("index", "{foreseen.listed} listed in {index.file_name}"))
  }

  for missed in proposed.late { text.add(line("late", explain_late(missed))) }
  for obstacle in proposed.obstacles { text.add(line("blocked", explain(obstacle))) }
  text
}

fn describe_step(survey: Survey, step: Step) -> Text? {
  match step {
    :move(source, path, team) | :refer(source, path, team, _) => {
      given = show_path(path, survey.entry(source.spot(path)).kind)
      if step is :refer(..) { return line("refer", "{given} for {names.show(team)}") }
      :owned(holder) = source else return line("move", "{given} to {names.show(team)}")
      line("hand", "{given} from {names.show(holder)} to {names.show(team)}")
    }
    :repoint(link) => {
      change = "from {names.show(link.from)} to {names.show(link.to)}"
      line("repoint", "{show_spot(link.original)} {change}")
    }
    else => none
  }
}

fn describe_unmended_links(survey: Survey, planned: Plan) -> Text {
  var text = ""
  for _, link in survey.links {
    shown = show_spot(link.spot)
    if link.outcome.is_broken and link.spot.side is :drive {
      text.add(line("broken", "{shown} already leads nowhere"))
    }

    // A reference to a moved link can leave out a part of two different things.
    divided = [
      divided_folder_behind(survey, planned, link),
      planned.partial_references.get(link.spot).map(at => {
        entry = survey.scope().entries[at]
        show_path(entry.path, entry.kind)
      }),
    ]
    for folder in Set.of(divided.filter_map(each => each)) {
      text.add(line("partial", "{shown} leads to only a part of {folder}, which is divided"))
    }
  }

  text
}

// A link that isn't broken isn't in a loop. A reference that's replaced leads to every part.
fn divided_folder_behind(survey: Survey, planned: Plan, link: Link) -> Text? {
  if link.outcome.is_broken or planned.replaced_links.has(survey.absolute(link.spot)) {
    return none
  }

  route = try link.route
  if survey.link_at(route.target) is some(next) {
    return divided_folder_behind(survey, planned, next)
  }

  origin = try survey.locate(route.target)
  if not survey.is_divided(origin) { return none }
  path = survey.path_of(origin)
  show_path(path, survey.entry(survey.source(origin).spot(path)).kind)
}

fn explain_late(missed: Late) -> Text {
  claimed = show_claim(missed.asked, if missed.is_in_part { "part of " } else { "" })
  "{claimed} has already moved to {names.show(missed.holder)}"
}

fn explain(obstacle: Obstacle) -> Text {
  match obstacle {
    :matches_nothing(submitted) => "{show_claim(submitted)} isn't in the drive"
    :taken(at) => "{names.show(at)} is in the way, in the teams' folder"
    :unfollowable(link) => "{show_spot(link)} can't be followed by this user"
    :read_only(folder) => "{show_spot(folder)} has to be changed, and this user may not"
    :other_volume(folder) => "{show_spot(folder)} isn't on the same mount as the teams' folder"
    :sticky(entry) => "{show_spot(entry)} is another user's, in a sticky folder"
    :immutable(file) => "{show_spot(file)} is immutable, and can't be moved"
    :too_open(exposure) => explain_exposure(exposure)
  }
}

pub fn explain_exposure(exposure: Exposure) -> Text {
  match exposure {
    :open_part(folder, at) => {
      (part, original) = (names.show(at), show_spot(folder))
      "{part}, in the teams' folder, is open to more people than {original} is"
    }
    :open_way(gate) =>
      "the teams' folder lets in people whom {names.show(gate)}, above the drive, keeps out"
    :told_name(link) => "{show_spot(link)} would give away a private file"
  }
}

pub fn explain_withheld(foreseen: Index) -> Text {
  count = foreseen.withheld.with_noun("name", "names")
  "{index.file_name} leaves out {count}, in folders that are closed to some of its readers"
}

pub fn explain_dangling(asked: Claim) -> Text {
  "{show_claim(asked)} isn't in the drive or an owned folder, so there's nothing to refer to"
}

fn show_claim(submitted: Claim, extent: Str = "") -> Text {
  "{claims.source(submitted.team, submitted.line_number)}: {extent}{names.show(submitted.path)}"
}

fn describe_leftovers(drive: Tree, settled: Settlement) -> Text {
  var disputed = "", unclaimed = ""
  for top in settled.leftovers(drive) {
    entry = drive.entries[top]
    shown = show_path(entry.path, entry.kind)
    if settled.verdict(top) is :disputed(teams) {
      rivals = teams.keys().sorted().map(team => names.show(team)).join(", ")
      note = if entry.shared_inode is none { "" } else { " (it has hard links)" }
      disputed.add(line("disputed", "{shown} between {rivals}{note}"))
    } else {
      unclaimed.add(line("unclaimed", shown))
    }
  }

  disputed + unclaimed
}

fn line(label: Str, details: Str) -> Text { "{label.pad_end(10)}{details}\n" }

// A folder is shown with a slash after it.
fn show_path(path: Str, kind: Kind) -> Text {
  names.show(if kind is :folder and not path.is_empty() { "{path}/" } else { path })
}

fn show_spot(spot: Spot) -> Text {
  names.show(spot.path) + if spot.side is :teams { " (in the teams' folder)" } else { "" }
}
