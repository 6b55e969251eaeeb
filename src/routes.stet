// Finds where a symbolic link leads, and what it goes through on the way, as the kernel would.
import file_details
import io
import system
import ./names
import ./tree { Kind, Tree }

const max_links_followed = 40  // This is Linux's limit.

// Every path here is absolute, and has no links before its last name.
pub data Route {
  passed: List<Text> = [],  // The folders that the link's text goes through.
  stops: List<Text> = [],   // The links that it goes through in the two trees, and where they lead.
  target: Text,
}

// What comes of following a link all the way. One that `is_refused` to this user may lead anywhere.
pub data Outcome { is_broken: Bool, is_refused: Bool }

data Progress { began_in_drive: Bool, links_followed: Int = 0, is_refused: Bool = false }

// The links in these trees can be repointed, so a route can rely on them and may end at one. Other
// links can't be, so a route includes their routes.
pub data Trees { drive: read Tree, teams: read Tree }

// Returns the route of a link in `folder` that holds `text`, or none if the link is broken. What
// can't be found outside the two trees is taken to be there, as its disk may just be unmounted.
// For a link in the drive, so is what can't be found in the teams' folder, such as a first index.
pub fn Trees.trace(self, folder: Str, text: Str) -> Route? {
  var progress = @begin(folder)
  @walk(folder, text, false, edit progress)
}

// A link at the end of the route is followed too.
pub fn Trees.follow(self, folder: Str, text: Str) -> Outcome {
  var progress = @begin(folder)
  is_broken = @walk(folder, text, true, edit progress) is none
  Outcome { is_broken, is_refused: progress.is_refused }
}

fn Trees.begin(self, folder: Str) -> Progress { Progress { began_in_drive: @is_in_drive(folder) } }

fn Trees.walk(self, folder: Str, text: Str, follows_last: Bool, edit progress: Progress) -> Route? {
  var route = Route { target: folder }, pending = List<Text>(), outside_link: Text? = none
  route.start(text, edit pending)
  while pending.pop() is some(name) {
    place = names.step(route.target, name)
    is_ours = @holds(place)
    if is_ours { outside_link = none }
    kind = @kind_at(place)
    if (kind is none or name == "..") and @is_refused(route.target, name) {
      progress.is_refused = true
    }

    if kind is some(:link(inner)) and (follows_last or not is_ours or not pending.is_empty()) {
      progress.links_followed += 1
      if progress.links_followed > max_links_followed { return none }
      if not is_ours {
        if pending.is_empty() and outside_link is none { outside_link = place }
        route.start(inner, edit pending)
        continue
      }

      route.target = (try @walk(route.target, inner, true, edit progress)).target
      route.stops.append([place, route.target])
    } else {
      route.target = place
      if kind is some(:folder) { route.passed.push(place) }
    }

    if @kind_at(route.target) is some(found) and (found is :folder or pending.is_empty()) {
      continue
    }

    is_broken = if progress.began_in_drive {
      @is_in_drive(route.target)
    } else {
      @holds(route.target)
    }

    if is_broken { return none }
    while pending.pop() is some(rest) { route.target = names.join(route.target, rest) }
  }

  names_a_folder = text.ends_with("/") or text.ends_with("/.")
  if names_a_folder and @holds(route.target) and @kind_at(route.target) is some(:file | :special) {
    return none
  }

  // A link that ends at someone else's link goes on doing so, unless that one leads back here.
  if outside_link is some(link) and not follows_last { route.target = link }
  route
}

// Puts the names in a link's text before those that are pending.
fn Route.start(edit self, text: Str, edit pending: List<Text>) {
  if text.starts_with("/") { @target = "/" }
  for name in reverse names.parts(text) { pending.push(name) }
}

fn Trees.holds(self, place: Str) -> Bool {
  @is_in_drive(place) or names.below(place, @teams.root) is not none
}

fn Trees.is_in_drive(self, place: Str) -> Bool { names.below(place, @drive.root) is not none }

fn Trees.kind_at(self, place: Str) -> Kind? {
  if names.below(place, @drive.root) is some(path) { return @drive.kind_of(path) }
  if names.below(place, @teams.root) is some(path) { return @teams.kind_of(path) }
  kind_outside(place) catch io.Error { reason: :denied | :invalid, .. } { none }
}

// Whether the system won't let this user look the name up. The scan has entered each folder that
// holds something. Stet's own refusal of /proc/self doesn't count, or /dev/stdout would block root.
fn Trees.is_refused(self, folder: Str, name: Str) -> Bool {
  if has_contents(@drive, folder) or has_contents(@teams, folder) { return false }
  FileInfo.forget_causes()
  _ = kind_outside(names.join(folder, name)) catch e {
    if e.reason is not (:denied | :invalid) { fail e }
    return e.reason is :denied and FileInfo.take_cause(e.reason) is not none
  }

  false
}

fn has_contents(within: Tree, place: Str) -> Bool {
  names.below(place, within.root) is some(path)
    and within.find(path) is some(at)
    and within.entries[at].end > at + 1
}

// Opens a folder that a route goes through, to read its permissions.
pub fn open_folder(place: Str) -> io.Folder { io.Folder.open_to_read(system.any_path(place)) }

// A link can name any path. Only its kind is read, and never a file's contents.
fn kind_outside(place: Str) -> Kind? {
  path = system.any_path(place)
  match (try file_details.metadata(path, false)).kind {
    :folder => :folder
    :link => :link(system.decode_file_name(file_details.link_target(path)))
    else => :file
  }
}
