// Lemmas about which paths cover which.
part of names

// What covers a path is the path itself, and what covers its folder.
pub proof fn covered_through_folder(top: Str, folder: Str, path: Str) {
  require is_directly_in(path, folder)
  claim covers(top, path) == (top == path or covers(top, folder))
}

pub proof fn covering_is_transitive(top: Str, middle: Str, path: Str) {
  require covers(top, middle), covers(middle, path)
  claim covers(top, path)
}

// Of two paths that cover a third, the deeper is the one that's inside the other.
pub proof fn deeper_is_inside(one: Str, other: Str, path: Str) {
  require covers(one, path), covers(other, path)
  claim (depth(one) <= depth(other)) == covers(one, other)

  if one.size < other.size { inside_is_deeper(one, other) }
  if other.size < one.size { inside_is_deeper(other, one) }
}

proof fn inside_is_deeper(top: Str, path: Str) {
  require covers(top, path), top.size < path.size
  claim depth(top) < depth(path)

  prove path.bytes == top.bytes + path.bytes[top.size..]

  count_join(top.bytes, path.bytes[top.size..], byte => byte == '/')
  count_range(path.bytes[top.size..], byte => byte == '/')
}
