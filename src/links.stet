// Works out what a link has to say after the split, to lead where it does now.
import ./names
import ./routes { Route }
import ./steps { Home }
import ./survey { Link, Survey }

// Returns the text for a link that ends up in `home`. It's only changed if something on its route
// goes another way, and it stays absolute or relative as it was.
pub fn text_after(survey: Survey, link: Link, home: Home) -> Text {
  route = link.route else return link.text
  is_absolute = link.text.starts_with("/")
  if stays_together(survey, route, if is_absolute { :old_drive } else { home }) { return link.text }

  target = place_after(survey, route.target)
  if is_absolute { return target }
  names.relative(names.parent(survey.absolute(link.spot_in(home))), target)
}

// What's outside the drive doesn't move, so it stays together with what remains in the old drive.
fn stays_together(survey: Survey, route: Route, home: Home) -> Bool {
  route.passed.all(place => has_part_in(survey, place, home))
    and route.stops.all(place => home_of(survey, place) == home)
    and home_of(survey, route.target) == home
}

fn has_part_in(survey: Survey, place: Str, home: Home) -> Bool {
  at = survey.locate(place) else return home is :old_drive
  survey.settled.has_part_in(at, home)
}

pub fn home_of(survey: Survey, place: Str) -> Home {
  survey.settled.home(survey.locate(place) else return :old_drive)
}

fn place_after(survey: Survey, place: Str) -> Text {
  at = survey.locate(place) else return place
  survey.absolute(home_of(survey, place).spot(survey.drive.entries[at].path))
}
