// Lemmas about which paths cover which.
part of names

// What covers a path is the path itself, and what covers its folder.
pub proof fn covered_through_folder(top: Str, folder: Str, path: Str) {
  require is_directly_in(path, folder)
  claim covers(top, path) == (top == path or covers(top, folder))
}

// Of two paths that cover a third, the deeper is the one that's inside the other.
pub proof fn deeper_is_inside(one: Str, other: Str, path: Str) {
  require covers(one, path), covers(other, path)
  claim (depth(one) <= depth(other)) == covers(one, other)
}
