import file_details
import io
import random
import system { FakeDisk }

with Fs, Disk, FileInfo, FileControl = FakeDisk.new()

test "a folder comes just before its contents, and links aren't followed" {
  io.make_folders("drive/a/empty")
  io.save("drive/a/f", "")
  io.save("drive/a.txt", "")
  file_details.make_symlink("a", "drive/link")
  tree = scan(io.Folder.open_to_read("drive"), "/here/drive")

  expect tree.entries.map(entry => (entry.path, entry.parent, entry.end))
    == [("", 0, 6), ("a", 0, 4), ("a/empty", 1, 3), ("a/f", 1, 4), ("a.txt", 0, 5), ("link", 0, 6)]
  expect tree.kind_of("link") == :link("a")
  expect tree.is_material(2) and not tree.is_material(1)
}

test "a folder that can't be read isn't taken to be empty" {
  io.make_folders("drive/locked/inner")
  file_details.chmod("drive/locked", 0)
  expect scan(io.Folder.open_to_read("drive"), "/here/drive") fails io.Error { reason: :denied, .. }
}

test "entries that aren't laid out as a tree are refused" {
  io.make_folders("drive/a/f")
  io.make_folders("drive/b")
  var entries = copy scan(io.Folder.open_to_read("drive"), "/here/drive").entries
  expect Tree.of("/here/drive", entries) is not none

  match each(0..4) {
    0 => entries[3].path = "a"
    1 => entries[2].path = "b/f"
    2 => entries[1].end = 2
    else => entries[1].end = 4
  }

  expect Tree.of("/here/drive", entries) is none
}

test "entries in any order are assembled as they were scanned" (seed: u32) {
  for name in ["a/b/c", "a/b.txt", "a b", "a-/f", "ab", "é", system.decode_file_name([0x80])] {
    io.Folder.open_or_create("drive").make_folders(name)
  }

  scanned = scan(io.Folder.open_to_read("drive"), "/here/drive").entries
  var rng = random.new(seed), loose = scanned + scanned + [Entry { ..scanned[1], path: "a/no/f" }]
  rng.shuffle(edit loose)
  expect assemble("/here/drive", loose).entries == scanned
}
