// Paths as text, and how they're written in claims and reports.
//
// A path in a tree has its names joined by slashes, and the top of the tree is "". Names are
// spelled as `system.decode_file_name` gives them, so they needn't be UTF-8 on the disk.
import codec
import system

part proofs/names

// Whether `path` is `top` or below it.
pub spec fn covers(top: Str, path: Str) -> Bool {
  top.size == 0
    or top == path
    or (top.size < path.size and path.bytes[..top.size] == top.bytes and path[top.size] == '/')
}

// Whether `path` is `folder` and one more name.
pub fn is_directly_in(path: Str, folder: Str) -> Bool {
  match path.bytes.find_last('/') {
    none => folder.is_empty() and not path.is_empty()
    some(slash) => slash > 0 and path.bytes[..slash] == folder.bytes
  }
}

// Returns the number of names in a path.
pub fn depth(path: Str) -> Size {
  if path.is_empty() { 0 } else { path.bytes.count(byte => byte == '/') + 1 }
}

pub fn join(folder: Str, below: Str) -> Text {
  if folder.is_empty() or below.is_empty() or folder == "/" {
    "{folder}{below}"
  } else {
    "{folder}/{below}"
  }
}

pub fn parts(path: Str) -> List<Str> { path.split('/').filter(name => name != "" and name != ".") }

pub fn parent(path: Str) -> Str {
  (folder, some(_)) = path.cut_last('/') else return ""
  if folder.is_empty() { "/" } else { folder }
}

// Puts paths in the order of a scan, where a folder's contents come straight after it.
pub fn sort_key(path: Str) -> List<u8> { system.raw_name_bytes(path).replace("/", [0]) }

// Returns what follows `folder` in `path`, or none if `path` isn't that folder or below it.
pub fn below(path: Str, folder: Str) -> Text? {
  if path == folder { return "" }
  try path.strip_prefix(if folder == "/" { "/" } else { "{folder}/" })
}

// Returns the way from one absolute path, a folder with no links in it, to another.
pub fn relative(folder: Str, target: Str) -> Text {
  from = parts(folder)
  to = parts(target)
  var common = 0
  while common < min(from.size, to.size) and from[common] == to[common] { common += 1 }
  way = List<Str>.filled(from.size - common, "..") + to[common..]
  if way.is_empty() { "." } else { way.join("/") }
}

// Returns the absolute path that a link's text spells from `folder`, if no link is on the way.
pub fn resolve(folder: Str, text: Str) -> Text {
  var place = Text(if text.starts_with("/") { "/" } else { folder })
  for name in parts(text) { place = step(place, name) }
  place
}

// Returns the absolute path of one name in a folder. The name may be "..".
pub fn step(folder: Str, name: Str) -> Text {
  if name == ".." { parent(folder) } else { join(folder, name) }
}

// Returns each folder down to an absolute path, and that path, but not "/".
pub fn way_to(path: Str) -> List<Text> {
  var way = List<Text>()
  for name in parts(path) { way.push(join(way.last() else "/", name)) }
  way
}

// Returns a path as one line that's safe for a terminal, and that a claim can use as it is.
pub fn show(path: Str) -> Text {
  if path.is_empty() { return "." }
  if path == path.trim() and path.chars.all(is_plain) { return path }

  var quoted = "\""
  for char in path.chars {
    if is_plain(char) {
      quoted.push_char(char)
    } else if char is '"' | '\\' {
      quoted.add("\\{char}")
    } else {
      for byte in system.raw_name_bytes("{char}") { quoted.add("\\x{codec.hex([byte])}") }
    }
  }

  quoted + "\""
}

fn is_plain(char: Char) -> Bool {
  stands_for_byte = Int(char) >= 0x10fe00
  not (stands_for_byte or char.is_unsafe_to_print() or char is '"' | '\\')
}

// Undoes the quoting of `show`. Returns none if a quote isn't closed or an escape isn't known.
pub fn unquote(written: [u8]) -> Text? {
  opened = written.strip_prefix("\"") else return system.decode_file_name(written)
  var rest = try opened.strip_suffix("\""), bytes = List<u8>()
  while rest is [first, ..] {
    match rest {
      ['\\', 'x', _, _, ..] => {
        bytes.extend(try codec.from_hex(rest[2..4]))
        rest = rest[4..]
      }
      ['\\', '\\' | '"', ..] => {
        bytes.push(rest[1])
        rest = rest[2..]
      }
      ['\\' | '"', ..] => return none
      else => {
        bytes.push(first)
        rest = rest[1..]
      }
    }
  }

  system.decode_file_name(bytes)
}
