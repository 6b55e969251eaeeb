// Finds where a symbolic link leads, and what it goes through on the way, as the kernel would.
import file_details
import io
import system
import ./names
import ./tree { Kind, Tree }

const max_links_followed = 40  // This is Linux's limit.

// Every path here is absolute, and has no links before its last name.
pub data Route {
  passed: List<Text> = [],  // The folders that the link's text goes through.
  stops: List<Text> = [],   // The links that it goes through in the two trees, and where they lead.
  target: Text,
}

// What comes of following a link all the way. One that `is_refused` to this user may lead anywhere.
pub data Outcome { is_broken: Bool, is_refused: Bool }

// The links in these trees can be repointed, so a route can rely on them and may end at one. Other
// links can't be, so a route includes their routes.
pub data Trees { drive: read Tree, teams: read Tree }

// What's kept while one link is traced, over all the links that it goes through.
data Tracer { trees: Trees, began_in_drive: Bool, texts_read: Int = 0, is_refused: Bool = false }

// The way that a link's text leads, as far as `end`. If that's another link, `onward` is its text.
data Leg { route: Route, end: Text, onward: Text? }

fn Leg.new(take route: Route, take onward: Text? = none) -> Leg {
  Leg { end: route.target, route, onward }
}

// Where a link leads in the end. There's no kind if nothing is there.
data Destination { place: Text, kind: Kind? }

// Returns the route of a link in `folder` that holds `text`, or none if the link is broken.
pub fn Trees.trace(self, folder: Str, text: Str) -> Route? {
  var tracer = Tracer(self, folder)
  Leg { route, end, .. } = try tracer.walk_past_outside_links(folder, text)
  if @takes_file_for_folder(text, end) { none } else { route }
}

// A link at the end of the route is followed too.
pub fn Trees.follow(self, folder: Str, text: Str) -> Outcome {
  var tracer = Tracer(self, folder)
  is_broken = tracer.find_end(folder, text) is none
  Outcome { is_broken, is_refused: tracer.is_refused }
}

fn Tracer.new(trees: Trees, folder: Str) -> Tracer {
  Tracer { trees, began_in_drive: trees.is_in_drive(folder) }
}

// Returns where the text leads once every link has been followed.
fn Tracer.find_end(edit self, folder: Str, text: Str) -> Text? {
  leg = try @walk_past_outside_links(folder, text)
  end = if leg.onward is some(inner) { (try @go_through(leg.end, inner)).place } else { leg.end }
  if @trees.takes_file_for_folder(text, end) { none } else { end }
}

fn Tracer.go_through(edit self, link: Str, text: Str) -> Destination? {
  place = try @find_end(names.parent(link), text)
  Destination { kind: @trees.kind_at(place), place }
}

// Goes on from each outside link that the text ends at. The route's target stays at such a link,
// unless the way on from it leads back into the trees.
fn Tracer.walk_past_outside_links(edit self, folder: Str, text: Str) -> Leg? {
  var leg = try @walk(folder, text)
  while leg.onward is some(inner) and not @trees.holds(leg.end) {
    next = try @walk(names.parent(leg.end), inner)
    if next.route.passed.any(place => @trees.holds(place)) { leg.route.target = next.end }
    leg.route.passed.append(next.route.passed)
    leg.route.stops.append(next.route.stops)
    leg.end = next.end
    leg.onward = next.onward
  }

  leg
}

// Takes the text's names in turn. It follows the links on the way, but not one at the end.
fn Tracer.walk(edit self, folder: Str, text: Str) -> Leg? {
  var route = Route { target: folder }, pending = List<Text>()
  if not @read_text(text, edit route, edit pending) { return none }
  while pending.pop() is some(name) {
    kind = @step_to(name, edit route)
    match kind {
      some(:folder) => route.passed.push(route.target)
      some(:link(inner)) if pending.is_empty() => return Leg(route, onward: inner)
      some(:link(inner)) if @trees.holds(route.target) => {
        reached = try @go_through(route.target, inner)
        route.stops.append([route.target, reached.place])
        route.target = reached.place
        if reached.kind is not some(:folder) { return @stop_short(route, pending) }
      }
      some(:link(inner)) => {
        // An outside link's names take the place of its own.
        route.target = Text(names.parent(route.target))
        if not @read_text(inner, edit route, edit pending) { return none }
      }
      some(:file | :special) if pending.is_empty() => {}
      else => return @stop_short(route, pending)
    }
  }

  Leg(route)
}

// Puts the names in a link's text before those that are pending, whose next is last. Returns false
// if that's one link too many. The first text is that of the link being traced, and doesn't count.
fn Tracer.read_text(edit self, text: Str, edit route: Route, edit pending: List<Text>) -> Bool {
  if @texts_read > max_links_followed { return false }
  @texts_read += 1
  if text.starts_with("/") { route.target = "/" }
  for name in reverse names.parts(text) { pending.push(name) }
  true
}

// Moves the route's target on by one name, and returns what's there.
fn Tracer.step_to(edit self, name: Str, edit route: Route) -> Kind? {
  place = names.step(route.target, name)
  kind = @trees.kind_at(place)
  if (kind is none or name == "..") and @trees.is_refused(route.target, name) { @is_refused = true }
  route.target = place
  kind
}

// Ends a walk at something that's missing, or isn't the folder that the pending names need. Outside
// the two trees, it's taken to be there, as its disk may just be unmounted. For a link in the
// drive, so is something in the teams' folder, such as a first index. Otherwise the link is broken.
fn Tracer.stop_short(self, take route: Route, pending: [Text]) -> Leg? {
  is_broken = if @began_in_drive {
    @trees.is_in_drive(route.target)
  } else {
    @trees.holds(route.target)
  }

  if is_broken { return none }
  for name in reverse pending { route.target = names.join(route.target, name) }
  Leg(route)
}

fn Trees.takes_file_for_folder(self, text: Str, target: Str) -> Bool {
  (text.ends_with("/") or text.ends_with("/."))
    and @holds(target)
    and @kind_at(target) is some(:file | :special)
}

fn Trees.holds(self, place: Str) -> Bool {
  @is_in_drive(place) or names.below(place, @teams.root) is not none
}

fn Trees.is_in_drive(self, place: Str) -> Bool { names.below(place, @drive.root) is not none }

fn Trees.kind_at(self, place: Str) -> Kind? {
  if names.below(place, @drive.root) is some(path) { return @drive.kind_of(path) }
  if names.below(place, @teams.root) is some(path) { return @teams.kind_of(path) }
  kind_outside(place) catch io.Error { reason: :denied | :invalid, .. } { none }
}

// Whether the system won't let this user look the name up. The scan has entered each folder that
// holds something. Stet's own refusal of /proc/self doesn't count, or /dev/stdout would block root.
fn Trees.is_refused(self, folder: Str, name: Str) -> Bool {
  if has_contents(@drive, folder) or has_contents(@teams, folder) { return false }
  FileInfo.forget_causes()
  _ = kind_outside(names.join(folder, name)) catch e {
    if e.reason is not (:denied | :invalid) { fail e }
    return e.reason is :denied and FileInfo.take_cause(e.reason) is not none
  }

  false
}

fn has_contents(within: Tree, place: Str) -> Bool {
  names.below(place, within.root) is some(path)
    and within.find(path) is some(at)
    and within.entries[at].end > at + 1
}

// Opens a folder that a route goes through, to read its permissions.
pub fn open_folder(place: Str) -> io.Folder { io.Folder.open_to_read(system.any_path(place)) }

// A link can name any path. Only its kind is read, and never a file's contents.
fn kind_outside(place: Str) -> Kind? {
  path = system.any_path(place)
  match (try file_details.metadata(path, false)).kind {
    :folder => :folder
    :link => :link(system.decode_file_name(file_details.link_target(path)))
    else => :file
  }
}
