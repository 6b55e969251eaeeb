// Lemmas that tie a tree's positions to its paths.
part of tree

// The positions from an entry to its end hold exactly the paths that it covers.
pub proof fn branch_is_range(entries: [Entry], top: Size, at: Size) {
  require is_laid_out(entries), top < entries.size, at < entries.size
  claim names.covers(entries[top].path, entries[at].path) == (top <= at < entries[top].end)

  prove fits(entries, top)

  if names.covers(entries[top].path, entries[at].path) { covered_is_in_range(entries, top, at) }
  if top < at < entries[top].end { rest_of_folder_is_covered(entries, top + 1, at) }
}

pub proof fn entry_is_in_its_parent(entries: [Entry], at: Size) {
  require is_laid_out(entries), at < entries.size
  claim if at == 0 {
    entries[at].path == "" and entries[at].parent == 0
  } else {
    entries[at].parent < at
      and names.is_directly_in(entries[at].path, entries[entries[at].parent].path)
  }

  prove fits(entries, at)
}

pub proof fn files_are_leaves(entries: [Entry]) {
  require is_laid_out(entries)
  claim every at, entry in entries { entry.kind is :folder or (at > 0 and entry.end == at + 1) }
}

proof fn covered_is_in_range(entries: [Entry], top: Size, at: Size) {
  require is_laid_out(entries), top < entries.size, at < entries.size
  require names.covers(entries[top].path, entries[at].path)
  claim top <= at < entries[at].end <= entries[top].end
  decreases at

  prove fits(entries, at)

  if top == at { return }
  prove entries[top].path != entries[at].path
  prove at > 0
  parent = entries[at].parent
  names.covered_through_folder(entries[top].path, entries[parent].path, entries[at].path)
  covered_is_in_range(entries, top, parent)
}

// This steps over each child that `at` isn't in, and into the one that it is.
proof fn rest_of_folder_is_covered(entries: [Entry], child: Size, at: Size) {
  require is_laid_out(entries), 0 < child <= at < entries.size, entries[child].parent < child
  require at < entries[entries[child].parent].end
  claim names.covers(entries[entries[child].parent].path, entries[at].path)
  decreases at - child

  prove fits(entries, child)

  folder = entries[entries[child].parent].path
  names.covered_through_folder(folder, folder, entries[child].path)
  if at >= entries[child].end {
    rest_of_folder_is_covered(entries, entries[child].end, at)
  } else if at > child {
    rest_of_folder_is_covered(entries, child + 1, at)
    names.covering_is_transitive(folder, entries[child].path, entries[at].path)
  }
}
