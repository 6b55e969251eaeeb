// A slow model of who can read what, since the simulated disk only enforces an owner's permissions.
import file_details
import io
import random { Rng }
import system
import unix

data Person { user: Int, groups: List<Int> }

const users: List<Int> = [1, 2, 3]  // The last never owns anything.
const memberships: List<List<Int>> = [[], [1], [2], [1, 2]]
const modes: List<Int> = [0o755, 0o750, 0o700, 0o705, 0o711, 0o744, 0o550, 0o2770, 0o1777]
const side_by_side: List<Text> = ["drive", "teams"]

// Gives some of the files and folders other owners, groups and modes.
pub fn vary_permissions(edit rng: Rng, tops: [Text] = side_by_side) {
  here = io.Folder.open_to_edit(".")
  for path in [tops[0]] + files_and_folders(here, tops) {
    if rng.below(3) > 0 { continue }
    mode = modes[rng.below(modes.size)]
    user = rng.below(3)
    set_permissions(here, path, mode, user, rng.below(3))
  }
}

// Leaves a folder to root alone.
pub fn close(path: Str) {
  set_permissions(io.Folder.open_to_edit("."), path, 0o700, 0, 0)
}

// Lets everyone who can enter a folder list it.
pub fn unguard_names(tops: [Text] = side_by_side) {
  here = io.Folder.open_to_edit(".")
  for path in [tops[0]] + files_and_folders(here, tops) {
    found = file_details.metadata_in(here, path) else panic("it was listed")
    mode = found.mode | ((found.mode & 0o111) << 2)
    if found.kind is :folder and mode != found.mode {
      set_permissions(here, path, mode, found.user, found.group)
    }
  }
}

// Stet won't change another user's entry by its name in a folder that everyone can write.
fn set_permissions(here: io.Folder, path: Str, mode: Int, user: Int, group: Int) {
  here.rename(path, "aside", durable: false)
  file_details.set_metadata(here, "aside", mode: mode, user: user, group: group)
  here.rename("aside", path, durable: false)
}

// Files are known by their contents, so a copy counts as its original. Everyone knows every name,
// so links lead nobody further than a direct path does.
pub fn who_reads_what(tops: [Text] = side_by_side) -> Set<Text> {
  here = io.Folder.open_to_read(".")
  var found = Set<Text>()
  for path in files_and_folders(here, tops) {
    if here.stat(path)?.kind != :file { continue }
    names = path.split('/').list()
    way = List.filled_by(names.size, depth => {
      file_details.metadata_in(here, names[..depth + 1].join("/")) else panic("it was listed")
    })

    text = here.read_text(path)
    for user in users {
      for groups in memberships {
        person = Person { user, groups }
        if way.all(metadata => person.may_open(metadata)) { found.add("{person} reads {text}") }
      }
    }
  }

  found
}

// The same for people who can't guess a name. Beyond those that are `well_known`, they learn names
// by listing folders and reading links, and try each in every folder that they can enter.
pub fn who_finds_what(well_known: [Text]) -> Set<Text> {
  here = io.Folder.open_to_read(".")
  clues = here.walk("", name => name != "claims").map(entry => Clue(here, entry.name))
  var found = Set<Text>()
  for user in users {
    for groups in memberships {
      person = Person { user, groups }
      var known = Set.of(well_known), count = 0
      while count < known.size {
        count = known.size
        for text in person.explore(clues, edit known) { found.add("{person} reads {text}") }
      }
    }
  }

  found
}

// The text is a link's, or a file's contents.
data Clue { path: Text, metadata: unix.Metadata, text: Text }

fn Clue.new(here: io.Folder, path: Str) -> Clue {
  metadata = file_details.metadata_in(here, path) else panic("it was listed")
  text: Text = match metadata.kind {
    :link => system.decode_file_name(file_details.link_target_in(here, path))
    :file => here.read_text(path)
    else => ""
  }

  Clue { path, metadata, text }
}

// Returns the contents of the files that are found. Each folder comes before what's in it.
fn Person.explore(self, clues: [Clue], edit known: Set<Text>) -> List<Text> {
  var reached = Map<Text, unix.Metadata>(), texts = List<Text>()
  for clue in clues {
    if clue.path.cut_last('/') is (parent, some(name)) {
      folder = reached.get(parent) else continue
      if @has_right(folder, 4) { known.add(name) }
      if not (known.has(name) and @may_open(folder)) { continue }
    }

    reached[clue.path] = clue.metadata
    if clue.metadata.kind is :link { known.extend(clue.text.split('/').map(name => Text(name))) }
    if clue.metadata.kind is :file and @may_open(clue.metadata) { texts.push(clue.text) }
  }

  texts
}

// Whether everyone who can read such an index could find this file of a team's by listing folders.
pub fn is_plain_to_readers_of(index: unix.Metadata, team: Str, path: Str) -> Bool {
  teams = io.Folder.open_to_read("teams")
  names = "{team}/owned/{path}".split('/').map(name => Text(name))
  way = List.filled_by(names.size - 1, depth => {
    file_details.metadata_in(teams, names[..depth + 1].join("/")) else panic("it was listed")
  })

  readers_of(index).all(person => {
    way[..way.size - 1].all(folder => person.may_open(folder))
      and way[1..].all(folder => person.has_right(folder, 4))
  })
}

pub fn has_more_readers(file: unix.Metadata, other: unix.Metadata) -> Bool {
  not readers_of(file).all(person => person.may_open(other))
}

fn readers_of(file: unix.Metadata) -> List<Person> {
  any_groups = memberships + memberships.map(groups => groups + [0])
  people = users.flat_map(user => any_groups.map(groups => Person { user, groups }))
  people.filter(person => person.may_open(file))
}

fn Person.may_open(self, metadata: unix.Metadata) -> Bool {
  @has_right(metadata, if metadata.kind is :folder { 1 } else { 4 })
}

fn Person.has_right(self, metadata: unix.Metadata, right: Int) -> Bool {
  shift = if metadata.user == @user { 6 } else if @groups.has(metadata.group) { 3 } else { 0 }
  ((metadata.mode >> shift) & right) != 0
}

fn files_and_folders(here: io.Folder, tops: [Text]) -> List<Text> {
  var paths = List<Text>()
  for top in tops {
    for entry in here.subfolder(top).walk("", _ => true) {
      if entry.stat.kind is not :link { paths.push("{top}/{entry.name}") }
    }
  }

  paths
}
