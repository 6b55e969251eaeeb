// Works out what a link has to say after the split, to lead where it does now.
import ./claims { Team }
import ./estate { Origin }
import ./names
import ./routes { Route }
import ./steps { Home }
import ./survey { Link, Survey }

// Returns the text of a team's reference to something in the drive that will be in `home`.
pub fn reference_text(survey: Survey, team: Team, path: Str, home: Home) -> Text {
  reference = survey.absolute(Home.references(team).spot(path))
  names.relative(names.parent(reference), survey.absolute(home.spot(path)))
}

// Returns the home that an absolute path moves to. Whatever doesn't move, in the drive or outside
// it, stays together with what remains in the old drive.
pub fn destination(survey: Survey, place: Str) -> Home {
  origin = survey.locate(place) else return :old_drive
  home = survey.home(origin)
  if home == survey.source(origin) { :old_drive } else { home }
}

// The split as it looks to a link that ends up in `home`. A copied link prefers its team's copies.
pub data View { survey: read Survey, home: Home, replaced_links: read Set<Text> }

// A link's text is only changed if something on its route goes another way.
pub fn View.text_for(self, link: Link) -> Text {
  route = link.route else return link.text
  if @is_intact(link, route) { link.text } else { @direct_text(link, route) }
}

fn View.is_intact(self, link: Link, route: Route) -> Bool {
  start = if link.is_absolute() { Home.old_drive } else { @home }
  route.passed.all(place => @has_part_in(place, start))
    and route.stops.all(place => @can_stop_at(place, start))
    and @home_of(route.target) == start
}

fn View.can_stop_at(self, place: Str, home: Home) -> Bool {
  if @home_of(place) != home or @replaced_links.has(place) { return false }
  if home is not :copies(_) { return true }

  // A copied link only leads to the team's copies if it's made now, as is each link behind it.
  link = @survey.link_at(place) else return true
  @survey.teams.find(link.spot_in(home).path) is none
    and link.route is some(route)
    and @can_stop_at(route.target, home)
}

// The link stays absolute or relative, as it was.
fn View.direct_text(self, link: Link, route: Route) -> Text {
  target = match @survey.locate(route.target) {
    some(origin) => {
      home = if @copies(origin) { @home } else { @survey.home(origin) }
      @survey.absolute(home.spot(@survey.path_of(origin)))
    }
    none => route.target
  }

  if link.is_absolute() { return target }
  names.relative(names.parent(@survey.absolute(link.spot_in(@home))), target)
}

fn View.has_part_in(self, place: Str, home: Home) -> Bool {
  origin = @survey.locate(place) else return home is :old_drive
  match home {
    :old_drive => @survey.has_part_in(origin, @survey.source(origin))
    :copies(_) => @copies(origin)
    else => @survey.has_part_in(origin, home)
  }
}

fn View.home_of(self, place: Str) -> Home {
  if @survey.locate(place) is some(origin) and @copies(origin) { return @home }
  destination(@survey, place)
}

// Whether this is the view from a team's copies, and the entry is among them.
fn View.copies(self, origin: Origin) -> Bool {
  :copies(team) = @home else return false
  at = @survey.scope().find(@survey.path_of(origin)) else return false
  @survey.is_copied(at, team) and (origin.holding is none or @survey.is_settled_late(at))
}
