// A snapshot of a folder and everything below it. No link is followed.
import file_details
import file_trees
import io
import system
import unix
import ./names

part proofs/tree

pub type Mode = Int where 0 <= it <= 0o7777
pub type Kind = folder | file | link(target: Text) | special

pub data Inode { device: Int, number: Int }

pub data Entry {
  path: Text,
  kind: Kind,
  mode: Mode,
  shared_inode: Inode?,  // Only set for a file that has other names, which are hard links.
  parent: Size,          // The top is its own parent.
  end: Size,             // The position after the last thing inside it.
}

// The top is at position 0, and each folder comes just before its contents.
pub type Tree {
  pub readonly root: Text,  // The top's absolute path, with no links in it.
  pub readonly entries: List<Entry>,
  positions: Map<Text, Size>,
}
  claim is_laid_out(@entries)

// Each entry fits with its neighbors, and no two have one path.
pub spec fn is_laid_out(entries: [Entry]) -> Bool {
  opaque
  0 < entries.size <= 1 << 48
    and every at in 0..entries.size { fits(entries, at) }
    and every at in 0..entries.size {
      every other in 0..at { entries[other].path != entries[at].path }
    }
}

// Returns none if the entries aren't laid out as a tree.
fn Tree.of(root: Str, take entries: List<Entry>) -> Tree? {
  if entries.is_empty() { return none }
  var positions = Map<Text, Size>()
  for at, entry in entries {
    invariant every done in 0..at {
      fits(entries, done) and positions.get(entries[done].path) == done
    }

    if not fits(entries, at) or positions.has(entry.path) { return none }
    positions[entry.path] = at
  }

  Tree { root, entries, positions }
}

fn fits(entries: [Entry], at: Size) -> Bool {
  require at < entries.size

  entry = entries[at]
  if not (at < entry.end <= entries.size) { return false }
  if entry.kind is not :folder and (at == 0 or entry.end > at + 1) { return false }
  if at + 1 < entry.end and entries[at + 1].parent != at { return false }
  if at == 0 {
    return entry.path.is_empty() and entry.parent == 0 and entry.end == entries.size
  }

  if entry.parent >= at { return false }

  folder = entries[entry.parent]
  names.is_directly_in(entry.path, folder.path)
    and entry.end <= folder.end <= entries.size
    and (entry.end == folder.end or entries[entry.end].parent == entry.parent)
}

pub fn Tree.find(self, path: Str) -> Size? { @positions.get(path) }

pub fn Tree.position(self, path: Str) -> Size { @find(path) else panic("the path is in the tree") }

pub fn Tree.kind_of(self, path: Str) -> Kind? { @entries[try @find(path)].kind }

pub fn Tree.ends(self) -> List<Size> { @entries.map(entry => entry.end) }

pub fn Tree.top_names(self) -> List<Text> {
  @entries[1..].filter(entry => entry.parent == 0).map(entry => entry.path)
}

// Files, links and empty folders are the material. Other folders only hold it.
pub fn Tree.is_material(self, at: Size) -> Bool { at > 0 and @entries[at].end == at + 1 }

// Returns whether each entry is at or below one of the paths.
pub fn Tree.covered_by(self, paths: Set<Text>) -> List<Bool> {
  var covered = List.filled(@entries.size, false)
  for at, entry in @entries { covered[at] = covered[entry.parent] or paths.has(entry.path) }
  covered
}

// Returns one of the folders as a tree of its own.
pub fn Tree.branch(self, folder: Str) -> Tree {
  top = @position(folder)
  entries = @entries[top..@entries[top].end].map(entry => Entry {
    ..entry,
    path: names.below(entry.path, folder) else panic("a folder covers its contents"),
    parent: if entry.path == folder { 0 } else { entry.parent - top },
    end: entry.end - top,
  })

  Tree.of(names.join(@root, folder), entries) else panic("a folder is laid out as its tree is")
}

// Lays entries out as a scan would. Of those with one path the first is kept, and one that has no
// folder to be in is left out. The top has to be among them.
pub fn assemble(root: Str, take loose: List<Entry>) -> Tree {
  loose.sort_by(entry => names.sort_key(entry.path))
  var entries = List<Entry>(), current: Size = 0
  for entry in take loose {
    if entries.last() is some(previous) {
      if previous.path == entry.path { continue }
      while current > 0 and names.below(entry.path, entries[current].path) is none {
        current = entries[current].parent
      }

      if not names.is_directly_in(entry.path, entries[current].path) { continue }
    }

    parent = current
    if entry.kind is :folder { current = entries.size }
    entries.push(Entry { ..entry, parent, end: entries.size + 1 })
  }

  for at in reverse 1..entries.size {
    parent = entries[at].parent
    entries[parent].end = max(entries[parent].end, entries[at].end)
  }

  Tree.of(root, entries) else panic("sorted paths are laid out as a tree")
}

// Fails if any folder can't be read, since what's in it could be anyone's.
pub fn scan(folder: io.Folder, root: Str, leaving_out: Str = "") -> Tree {
  var entries = List<Entry>(), current: Size = 0
  add(edit entries, "", :folder, file_details.metadata_of(folder), 0)
  file_trees.walk_in(folder, found => {
    if found.relative_path == leaving_out.bytes { return :skip }
    match found.event {
      :failed(reason) => fail file_trees.error_at(found, reason)
      :leaving(..) => {
        entries[current].end = entries.size
        current = entries[current].parent
      }
      :found(_) => {
        metadata = file_trees.metadata_of(found) else fail file_trees.error_at(found, :changed)
        kind = read_kind(found, metadata)
        add(edit entries, system.decode_file_name(found.relative_path), kind, metadata, current)
        if kind is :folder { current = entries.size - 1 }
      }
    }

    :enter
  })

  // The walk doesn't say that it has left a folder that was moved away meanwhile.
  if current != 0 { fail folder.error(entries[current].path, :changed) }
  entries[0].end = entries.size
  Tree.of(root, entries) else fail folder.error("", :changed)
}

fn add(
  edit entries: List<Entry>,
  path: Str,
  take kind: Kind,
  metadata: unix.Metadata,
  parent: Size,
) {
  // Each name of a symbolic link stands alone, since repointing it would part it from the others.
  has_other_names = kind is :file | :special and metadata.links > 1
  inode = Inode { device: metadata.device, number: metadata.inode }
  shared_inode = if has_other_names { some(inode) } else { none }
  entries.push(Entry {
    path,
    kind,
    mode: metadata.mode,
    shared_inode,
    parent,
    end: entries.size + 1,
  })
}

fn read_kind(found: file_trees.WalkEntry, metadata: unix.Metadata) -> Kind {
  if (metadata.kind is :folder) != (found.event is :found(:folder)) {
    fail file_trees.error_at(found, :changed)
  }

  match metadata.kind {
    :folder => :folder
    :file => :file
    :link => :link(system.decode_file_name(file_trees.link_target_of(found)))
    :pipe | :socket | :char_device | :block_device | :unknown => :special
  }
}
