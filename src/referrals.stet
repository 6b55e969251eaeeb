// Works out where a team's references have to lead, from its claims and the links that it has.
import ./claims { Team }
import ./estate { Origin }
import ./links
import ./steps { Home }
import ./survey { Link, Survey }

// A link from an earlier split. It stands for the scope's entry at `top`, and leads into `home`.
pub data Reference { top: Size, home: Home }

pub data Referrals {
  // Where each entry of the scope ends up, if it has to be reached by a new link.
  destinations: List<Home?>,
  // The tops of earlier references that leave out something of the drive's.
  partial: List<Size> = [],
}

// Returns each team's references from earlier splits, for paths that are in the scope.
pub fn find_earlier(survey: Survey) -> Map<Team, List<Reference>> {
  var found = Map<Team, List<Reference>>()
  for _, link in survey.links {
    (team, path) = link.as_reference() else continue
    top = survey.scope().find(path) else continue
    home = home_behind(survey, link) else continue
    found.get_or_insert(team, []).push(Reference { top, home })
  }

  found
}

// Returns the home that a reference leads into, if it leads to the path that it stands for.
pub fn home_behind(survey: Survey, link: Link) -> Home? {
  (team, path) = try link.as_reference()
  if link.text == links.reference_text(survey, team, path, :old_drive) {
    return survey.drive.find(path).map(_ => Home.old_drive)
  }

  target = survey.teams.entries[try survey.target_in_teams(link)].path
  home = Home.owned(try steps.owner_of(target))
  if target == home.spot(path).path { home } else { none }
}

pub fn Referrals.new(survey: Survey, team: Team, earlier: [Reference]) -> Referrals {
  destinations: List<Home?> = List.filled_by(survey.scope().entries.size, at => {
    if survey.is_referred_to(at, team) { destination(survey, at) } else { none }
  })

  var referrals = Referrals { destinations }
  for reference in earlier { referrals.allow_for(survey, team, reference) }
  referrals
}

// A folder counts as its owner's if that team has a part of it, and else goes with its contents.
fn destination(survey: Survey, top: Size) -> Home {
  var at = top
  loop {
    homes = survey.origins(at).map(origin => survey.home(origin))
    if not survey.is_settled_late(at) { return homes[0] }
    if survey.ruling(at).winner() is some(team) and homes.has(:owned(team)) { return :owned(team) }
    if survey.scope().entries[at].end == at + 1 { return homes[0] }
    at += 1
  }
}

// An earlier reference stays one link, with nothing made at or below it, unless its branch is
// divided, or it leaves out something that's settled late.
fn Referrals.allow_for(edit self, survey: Survey, team: Team, reference: Reference) {
  top = reference.top
  end = survey.scope().entries[top].end
  behind = origin_in(survey, top, reference.home)
  home = behind.map(origin => survey.home(origin)) else reference.home
  var is_replaced = behind is some(origin) and survey.is_divided(origin)
  for at in top..end {
    if survey.is_settled_late(at) and is_left_out(survey, team, at, home) { is_replaced = true }
  }

  if is_replaced {
    @keep_all_in_reach(survey, reference)
    @destinations[top] = none  // It becomes a folder, even if all that's in it ends up together.
  } else {
    for at in top..end { @destinations[at] = none }
  }

  for at in top..end {
    if is_left_out(survey, team, at, @destinations[at] else home) {
      @partial.push(top)
      return
    }
  }
}

// What a link led to counts whether or not it's still claimed, or a part could be cut off.
fn Referrals.keep_all_in_reach(edit self, survey: Survey, reference: Reference) {
  scope = survey.scope()
  for at in reference.top..scope.entries[reference.top].end {
    origin = origin_in(survey, at, reference.home) else continue
    if scope.is_material(at) or (origin.holding is not none and not survey.is_settled_late(at)) {
      for inside in at..scope.entries[at].end { @destinations[inside] = survey.home(origin) }
    } else {
      @destinations[at] = destination(survey, at)
    }
  }
}

fn origin_in(survey: Survey, at: Size, source: Home) -> Origin? {
  survey.origins(at).first_where(origin => survey.source(origin) == source)
}

// Whether this is material that the team asks to refer to, and that won't end up in `home`.
fn is_left_out(survey: Survey, team: Team, at: Size, home: Home) -> Bool {
  survey.scope().is_material(at)
    and survey.is_referred_to(at, team)
    and not survey.origins(at).any(origin => {
      survey.home(origin) == home and (origin.holding is none or survey.is_settled_late(at))
    })
}

// Whether the team has a link for this path that leads to the drive's, and so will follow it.
pub fn leads_to_drive(survey: Survey, team: Team, path: Str) -> Bool {
  link = survey.links.get(Home.references(team).spot(path))
  link?.route?.target == survey.absolute(Home.old_drive.spot(path))
}
