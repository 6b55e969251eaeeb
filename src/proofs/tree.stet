// Lemmas that tie a tree's positions to its paths.
part of tree

// The positions from an entry to its end hold exactly the paths that it covers.
pub proof fn branch_is_range(entries: [Entry], top: Size, at: Size) {
  require is_laid_out(entries), top < entries.size, at < entries.size
  claim names.covers(entries[top].path, entries[at].path) == (top <= at < entries[top].end)

  if names.covers(entries[top].path, entries[at].path) { covered_is_in_range(entries, top, at) }
  if top < at < entries[top].end { rest_of_folder_is_covered(entries, top + 1, at) }
}

pub proof fn entry_is_in_its_parent(entries: [Entry], at: Size) {
  require is_laid_out(entries), at < entries.size
  claim if at == 0 {
    entries[at].path == "" and entries[at].parent == 0
  } else {
    entries[at].parent < at
      and names.is_directly_in(entries[at].path, entries[entries[at].parent].path)
  }
}

proof fn covered_is_in_range(entries: [Entry], top: Size, at: Size) {
  require is_laid_out(entries), top < entries.size, at < entries.size
  require names.covers(entries[top].path, entries[at].path)
  claim top <= at < entries[at].end <= entries[top].end
  decreases at

  if top == at { return }
  parent = entries[at].parent
  covered_is_in_range(entries, top, parent)
}

// This steps over each child that `at` isn't in, and into the one that it is.
proof fn rest_of_folder_is_covered(entries: [Entry], child: Size, at: Size) {
  require is_laid_out(entries), 0 < child <= at < entries.size, entries[child].parent < child
  require at < entries[entries[child].parent].end
  claim names.covers(entries[entries[child].parent].path, entries[at].path)
  decreases at - child

  if at >= entries[child].end {
    rest_of_folder_is_covered(entries, entries[child].end, at)
  } else if at > child {
    rest_of_folder_is_covered(entries, child + 1, at)
  }
}
