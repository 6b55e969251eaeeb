// Lemmas about which paths cover which.
part of names

// What covers a path is the path itself, and what covers its folder.
pub proof fn covered_through_folder(top: Str, folder: Str, path: Str) {
  require is_directly_in(path, folder)
  claim covers(top, path) == (top == path or covers(top, folder))
}

pub proof fn covering_is_transitive(top: Str, middle: Str, path: Str) {
  require covers(top, middle), covers(middle, path)
  claim covers(top, path)
}
