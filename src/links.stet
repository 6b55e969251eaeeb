// Works out what a link has to say after the split, to lead where it does now.
import ./claims { Team }
import ./names
import ./routes { Route }
import ./steps { Home }
import ./survey { Link, Survey }

// Returns the text of a team's reference to something in the drive that will be in `home`.
pub fn reference_text(survey: Survey, team: Team, path: Str, home: Home) -> Text {
  reference = survey.absolute(Home.references(team).spot(path))
  names.relative(names.parent(reference), survey.absolute(home.spot(path)))
}

// The split as it looks to a link that ends up in `home`. A copied link prefers its team's copies.
pub data View { survey: read Survey, home: Home, replaced_links: read Set<Text> }

// A link's text is only changed if something on its route goes another way.
pub fn View.text_for(self, link: Link) -> Text {
  route = link.route else return link.text
  if @is_intact(link, route) { link.text } else { @direct_text(link, route) }
}

// What's outside the drive doesn't move, so it stays together with what remains in the old drive.
fn View.is_intact(self, link: Link, route: Route) -> Bool {
  start = if link.is_absolute() { Home.old_drive } else { @home }
  route.passed.all(place => @has_part_in(place, start))
    and route.stops.all(place => @can_stop_at(place, start))
    and @home_of(route.target) == start
}

fn View.can_stop_at(self, place: Str, home: Home) -> Bool {
  if @home_of(place) != home or @replaced_links.has(place) { return false }
  if home is not :copies(_) { return true }

  // A copied link only leads to the team's copies if it's made now, as is each link behind it.
  link = @survey.link_at(place) else return true
  not @survey.has(home, link.spot.path)
    and link.route is some(route)
    and @can_stop_at(route.target, home)
}

// The link stays absolute or relative, as it was.
fn View.direct_text(self, link: Link, route: Route) -> Text {
  target = match @survey.locate(route.target) {
    some(at) => @survey.absolute(@home_of(route.target).spot(@survey.drive.entries[at].path))
    none => route.target
  }

  if link.is_absolute() { return target }
  names.relative(names.parent(@survey.absolute(link.spot_in(@home))), target)
}

fn View.has_part_in(self, place: Str, home: Home) -> Bool {
  at = @survey.locate(place) else return home is :old_drive
  if home is :copies(team) { return @survey.is_copied(at, team) }
  @survey.settled.has_part_in(at, home)
}

fn View.home_of(self, place: Str) -> Home {
  at = @survey.locate(place) else return :old_drive
  if @home is :copies(team) and @survey.is_copied(at, team) { return @home }
  @survey.settled.home(at)
}
